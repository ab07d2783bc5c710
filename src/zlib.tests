import random

// A slow decoder that follows RFC 1951, for the kinds of block that the compressor writes.
fn inflate(stream: [u8]) -> List<u8> {
  expect stream[0] == 0x78 and stream.load_be16(0) % 31 == 0
  var input = low_bits.reader(stream[2..stream.size - 4]), bytes = List<u8>(), is_last = false
  while not is_last {
    is_last = input.unsigned(1) == 1
    expect input.unsigned(2) == 2
    (symbols, distances) = read_codes(edit input)
    loop {
      symbol = read_symbol(symbols, edit input)
      if symbol == 256 { break }
      if symbol < 256 {
        bytes.push(u8(symbol))
        continue
      }

      length = length_bases[symbol - 257] + input.unsigned(length_bits[symbol - 257])
      back = read_symbol(distances, edit input) + 1
      for _ in 0..length { bytes.push(bytes[bytes.size - back]) }
    }
  }

  expect input.remaining() < 8 and stream.load_be32(stream.size - 4) == plain_adler32(bytes)
  bytes
}

const length_bases = [
  3, 4, 5, 6, 7, 8, 9, 10, 11, 13, 15, 17, 19, 23, 27, 31, 35, 43, 51, 59, 67, 83, 99, 115, 131,
  163, 195, 227, 258,
]

const length_bits = [
  0, 0, 0, 0, 0, 0, 0, 0, 1, 1, 1, 1, 2, 2, 2, 2, 3, 3, 3, 3, 4, 4, 4, 4, 5, 5, 5, 5, 0,
]

const length_order = [16, 17, 18, 0, 8, 7, 9, 6, 10, 5, 11, 4, 12, 3, 13, 2, 14, 1, 15]

// Finds a symbol by its code, which is written after a leading 1 bit.
type Codebook = Map<Int, Int>

fn read_codes(edit input: low_bits.Reader) -> (Codebook, Codebook) {
  (symbols, distances) = (input.unsigned(5) + 257, input.unsigned(5) + 1)
  var header_lengths = [0; 19], lengths = List<Int>()
  for i in 0..input.unsigned(4) + 4 { header_lengths[length_order[i]] = input.unsigned(3) }
  header_codes = codebook(header_lengths)
  for _ in 0..symbols + distances { lengths.push(read_symbol(header_codes, edit input)) }
  (codebook(lengths[..symbols]), codebook(lengths[symbols..]))
}

fn codebook(lengths: [Int]) -> Codebook {
  var book = Map<Int, Int>(), code = 1
  for wanted in 1..=15 {
    code *= 2
    for symbol, length in lengths {
      if length != wanted { continue }
      book[code] = symbol
      code += 1
    }
  }

  expect code == 1 << 16  // A strict decoder refuses codes that leave a bit pattern unused.
  book
}

fn read_symbol(book: Codebook, edit input: low_bits.Reader) -> Int {
  var code = 1
  loop {
    code = 2 * code + input.unsigned(1)
    if book.get(code) is some(symbol) { return symbol }
  }
}

fn compress(pieces: [List<u8>]) -> List<u8> {
  var compressor = Compressor()
  for piece in pieces { compressor.add(piece) }
  compressor.finish()
}

fn plain_adler32(bytes: [u8]) -> Int {
  var low = 1, high = 0
  for byte in bytes {
    low = (low + byte) % 65_521
    high = (high + low) % 65_521
  }

  high * 65_536 + low
}

test "the checksum" {
  expect adler32(1, "Wikipedia") == 0x11e6_0398
  largest = List.filled(10_000, u8(255))
  expect adler32(1, largest) == plain_adler32(largest)
}

test "pieces made of runs come back whole" (rows: List<List<(u16, u8)>>) {
  pieces = rows.map(runs => runs.flat_map(((level, count)) => {
    List.filled_by(count, i => level.be_bytes()[i % 2])
  }))

  expect inflate(compress(pieces)) == pieces.join([])
}

test "a run of every length comes back whole" {
  pieces = List.filled_by(540, size => List.filled(size, u8(7)) + "12345678".bytes)
  expect inflate(compress(pieces)) == pieces.join([])
}

test "noise that fills several blocks comes back whole" {
  var rng = random.new(1)
  pieces = List.filled_by(2, _ => List.filled_by(block_tokens, _ => u8(rng.below(256))))
  expect inflate(compress(pieces)) == pieces.join([])
}

test "a blank mask whose last row fills a block can be read" {
  row: List<u8> = [2, 0, 0]
  rows = List.filled(block_tokens.ceil_div(row.size), row)
  expect inflate(compress(rows)) == rows.join([])
}

test "pieces come back whole wherever a block ends among them" {
  sizes = List.filled_by(each(0..=3), _ => each(0, 1, block_tokens - 1))
  pieces = sizes.map(size => List.filled_by(size, i => u8(i % 3)))  // Each byte is a token.
  expect inflate(compress(pieces)) == pieces.join([])
}

test "a blank megabyte takes little more than a kilobyte" {
  expect compress([List.filled(1 << 20, u8(0))]).size < 1300
}
