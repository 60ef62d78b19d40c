// The limits on a request that several groups of routes share.
import server/http

// These are for each route that follows findings, since one asset may lead to all the others. A
// plan does the most, and takes about 300 bytes and 2 µs for each finding.
pub const large_reads = http.Options { cpu: 30s, memory: 2_560 << 20 }
