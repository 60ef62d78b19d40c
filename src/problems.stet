// Why some of an archive couldn't be opened.
pub type Problem = encrypted | unsupported | damaged | too_large
