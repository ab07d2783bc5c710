// Compresses a stream in the zlib format (RFC 1950 and 1951). A mask is mostly long runs of one
// 16-bit value, so the only repeats that it looks for are two bytes back.
import cursor/low_bits
import ./huffman

const distance = 2
const min_repeat = 8
const max_repeat = 258
const end_of_block = 256
const symbol_count = 286

// A block ends once it has this many tokens, and the next one gets codes of its own.
const block_tokens = 1 << 16

// A literal byte or the length of a repeat, with the extra bits that follow its code.
data Token { symbol: u16, extra: u8 = 0, extra_bits: u8 = 0 }

pub type Compressor {
  tokens: List<Token> = [],
  output: low_bits.Writer = low_bits.Writer.append_to([0x78, 0x01]),
  checksum: u32 = 1,
}

pub fn Compressor.new() -> Compressor { Compressor {} }

pub fn Compressor.add(edit self, bytes: [u8]) {
  @checksum = adler32(@checksum, bytes)
  var at: Size = 0
  while at < bytes.size {
    length = repeat_at(bytes, at)
    if length >= min_repeat {
      @tokens.push(repeat_token(length))
      at += length
    } else {
      @tokens.push(Token { symbol: bytes[at] })
      at += 1
    }
  }

  if @tokens.size >= block_tokens { @write_block(is_last: false) }
}

pub fn Compressor.finish(take self) -> List<u8> {
  @write_block(is_last: true)
  var stream = (take @output).finish()
  stream.put_be32(@checksum)
  stream
}

// Returns how many bytes from `at` equal those two before. It compares eight at a time, and so may
// stop short in the last seven.
inline fn repeat_at(bytes: [u8], at: Size) -> Size {
  if at < distance { return 0 }
  var end = at
  while end - at < max_repeat and end + 8 <= bytes.size {
    difference = bytes.load_le64(end) ^ bytes.load_le64(end - distance)
    if difference != 0 {
      end += difference.trailing_zeros() / 8
      break
    }

    end += 8
  }

  min(end - at, max_repeat)
}

// The extra bits end with the code of the one distance that's used, which is a single 1.
fn repeat_token(length: Int) -> Token {
  require min_repeat <= length <= max_repeat

  if length == max_repeat { return Token { symbol: 285, extra: 1, extra_bits: 1 } }
  excess = length - 3
  bits = u64(excess).bit_width() - 3
  Token {
    symbol: u16(257 + 4 * bits + (excess >> bits)),
    extra: u8(excess % (1 << bits) + (1 << bits)),
    extra_bits: u8(bits + 1),
  }
}

fn Compressor.write_block(edit self, is_last: Bool) {
  @tokens.push(Token { symbol: end_of_block })
  var counts = [u32(0); symbol_count]
  for token in @tokens { counts[token.symbol] += 1 }
  codes = huffman.codes_for(counts)
  write_block_header(codes, is_last, edit @output)
  for token in @tokens {
    code = codes[token.symbol]
    @output.put(Int(code.bits) | (Int(token.extra) << code.length), code.length + token.extra_bits)
  }

  @tokens.clear()
}

fn write_block_header(codes: [huffman.Code], is_last: Bool, edit output: low_bits.Writer) {
  distance_lengths = [1, 1]
  output.put(Int(is_last), 1)
  output.put(2, 2)  // The block has its own codes.
  output.put(codes.size - 257, 5)
  output.put(distance_lengths.size - 1, 5)

  // The lengths are themselves written in a code of 19 symbols. Its first three are for repeats,
  // and go unused. The rest get four bits each, so a length's code is the length itself.
  output.put(19 - 4, 4)
  for i in 0..19 {
    output.put(if i < 3 { 0 } else { 4 }, 3)
  }

  for length in codes.map(code => Int(code.length)) + distance_lengths {
    output.put(u8(length).reverse_bits() >> 4, 4)
  }
}

simd fn adler32(checksum: u32, bytes: [u8]) -> u32 {
  var low = Int(checksum & 0xffff), high = Int(checksum >> 16)
  for chunk in bytes.chunks(4096) {
    // A chunk is short enough that these don't wrap.
    var sum: u32 = 0, weighted: u32 = 0
    for i, byte in chunk {
      sum = sum +% u32(byte)
      weighted = weighted +% u32.wrap(i) *% u32(byte)
    }

    high = (high + chunk.size * (low + sum) - weighted) % 65_521
    low = (low + sum) % 65_521
  }

  u32(high * 65_536 + low)
}
