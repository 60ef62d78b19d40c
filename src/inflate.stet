// Unpacks DEFLATE (RFC 1951), which both ZIP and gzip use. It refuses the streams that zlib does,
// so that other tools can unpack whatever is searched.
import cursor
import cursor/low_bits { Reader }
import ./problems { Problem }

// Adds a stream's bytes to `out`, and returns how many of `packed` it took. If it fails, `out` has
// what came out before that.
pub fn unpack(packed: [u8], edit out: List<u8>, max_size: Size) -> Size {
  claim terminates
  claim never panics
  claim (old out).size <= out.size <= max(max_size, (old out).size)

  var bits = low_bits.reader(packed)
  read_blocks(packed, edit bits, edit out, max_size) catch cursor.Error(_) { fail Problem.damaged }
  bits.bytes_read().size
}

fn read_blocks(packed: [u8], edit bits: Reader, edit out: List<u8>, max_size: Size) {
  start = out.size
  loop {
    decreases bits.remaining()

    is_last = bits.unsigned(1) == 1
    match bits.unsigned(2) {
      0 => read_stored(packed, edit bits, edit out, max_size)
      1 => read_coded(edit bits, fixed_codes, edit out, start, max_size)
      2 => {
        codes = read_codes(edit bits)
        read_coded(edit bits, codes, edit out, start, max_size)
      }
      else => fail Problem.damaged
    }

    if is_last { return }
  }
}

fn read_stored(packed: [u8], edit bits: Reader, edit out: List<u8>, max_size: Size) {
  _ = bits.align()
  size = bits.unsigned(16)
  if bits.unsigned(16) != 0xffff - size { fail Problem.damaged }
  at = bits.position / 8
  bits.skip(size * 8)
  if out.size + size > max_size { fail Problem.too_large }
  out.extend(packed.slice(at, at + size) else fail Problem.damaged)
}

const end_of_block = 256

// A match can't reach back before `start`, where this stream's bytes begin.
fn read_coded(edit bits: Reader, codes: Codes, edit out: List<u8>, start: Size, max_size: Size) {
  claim bits.remaining() <= (old bits).remaining()

  loop {
    decreases bits.remaining()

    symbol = codes.literals.read(edit bits)
    if symbol == end_of_block { return }
    if symbol < end_of_block {
      if out.size >= max_size { fail Problem.too_large }
      out.push(u8(symbol))
      continue
    }

    length = read_length(edit bits, symbol)
    distance = read_distance(edit bits, codes.distances)
    if not (1 <= distance <= out.size - start) { fail Problem.damaged }
    if out.size + length > max_size { fail Problem.too_large }
    for from in out.size - distance..out.size - distance + length { out.push(out[from]) }
  }
}

// A later symbol stands for a range of lengths, and the bits after it say which.
fn read_length(edit bits: Reader, symbol: Int) -> u16 {
  match symbol {
    257..=264 => u16(symbol - 254)
    265..=284 => {
      extra_bits = (symbol - 261) / 4
      u16(3 + ((4 + (symbol - 261) % 4) << extra_bits) + bits.unsigned(extra_bits))
    }
    285 => 258
    else => fail Problem.damaged
  }
}

fn read_distance(edit bits: Reader, code: Code) -> u16 {
  match Int(code.read(edit bits)) {
    symbol if symbol < 4 => u16(1 + symbol)
    symbol if symbol < 30 => {
      extra_bits = symbol / 2 - 1
      u16(1 + ((2 + symbol % 2) << extra_bits) + bits.unsigned(extra_bits))
    }
    else => fail Problem.damaged
  }
}

type CodeLength = u8 where it <= 15

// A Huffman code: the symbols whose codes have each length, in the order of those codes.
type Code { by_length: [List<u16>; 16] }

// A symbol of length 0 isn't in the code.
fn Code.new(lengths: [CodeLength]) -> Code {
  require lengths.size <= 320

  var by_length = [List<u16>(); 16]
  for symbol, length in lengths {
    if length > 0 { by_length[length].push(u16(symbol)) }
  }

  Code { by_length }
}

// Whether every string of bits starts with just one of its codes.
fn Code.is_complete(self) -> Bool {
  var left = 1
  for length in 1..16 {
    left = left * 2 - @by_length[length].size
    if left < 0 { return false }
  }

  left == 0
}

// A block's code may also have no symbol, or just one that takes a single bit.
fn Code.is_usable(self) -> Bool {
  @is_complete() or (@by_length[1].size <= 1 and @by_length[2..].all(it => it.is_empty()))
}

fn Code.read(self, edit bits: Reader) -> u16 {
  claim bits.remaining() <= (old bits).remaining()
  claim if succeeds { bits.remaining() < (old bits).remaining() }

  // `rank` is where the bits so far come among the codes that have that length or more.
  var ahead = bits.peek(), rank = 0
  for length in 1..16 {
    invariant 0 <= rank < 1 << length

    rank = rank * 2 + Int(ahead & 1)
    symbols = @by_length[length]
    if rank < symbols.size {
      bits.skip(length)
      return symbols[rank]
    }

    rank -= symbols.size
    ahead >>= 1
  }

  fail Problem.damaged
}

// `literals` also has the end of the block, and the lengths of matches.
type Codes { literals: Code, distances: Code }

const fixed_codes: Codes = Codes {
  literals: Code(List.filled_by(288, symbol => fixed_length(symbol))),
  distances: Code(List<CodeLength>.filled(32, 5)),
}

table fixed_length(symbol: Int) -> CodeLength {
  144..=255 => 9
  256..=279 => 7
  else      => 8
}

// A block's header gives its codes' lengths in a third code, whose own come in this order.
const header_order: [u8; 19] = [16, 17, 18, 0, 8, 7, 9, 6, 10, 5, 11, 4, 12, 3, 13, 2, 14, 1, 15]

fn read_codes(edit bits: Reader) -> Codes {
  literal_count = 257 + bits.unsigned(5)
  distance_count = 1 + bits.unsigned(5)
  header_count = 4 + bits.unsigned(4)
  if literal_count > 286 or distance_count > 30 { fail Problem.damaged }

  var header_lengths = List<CodeLength>.filled(header_order.size, 0)
  for symbol in header_order[..header_count] { header_lengths[symbol] = u8(bits.unsigned(3)) }
  header_code = Code(header_lengths)
  if not header_code.is_complete() { fail Problem.damaged }

  lengths = read_lengths(edit bits, header_code, literal_count + distance_count)
  (literals, distances) = (Code(lengths[..literal_count]), Code(lengths[literal_count..]))
  if not literals.is_usable() or not distances.is_usable() { fail Problem.damaged }
  if lengths[end_of_block] == 0 { fail Problem.damaged }
  Codes { literals, distances }
}

fn read_lengths(edit bits: Reader, code: Code, count: Size) -> List<CodeLength> {
  var lengths = List<CodeLength>()
  while lengths.size < count {
    match code.read(edit bits) {
      16 => {
        previous = lengths.last() else fail Problem.damaged
        lengths.grow_by(3 + bits.unsigned(2), previous)
      }
      17 => lengths.grow_by(3 + bits.unsigned(3), 0)
      18 => lengths.grow_by(11 + bits.unsigned(7), 0)
      length if length < 16 => lengths.push(u8(length))
      else => fail Problem.damaged
    }
  }

  if lengths.size > count { fail Problem.damaged }
  lengths
}
