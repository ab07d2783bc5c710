// Writes a sixteen-bit grayscale PNG a row at a time. It names no gamma or color profile, since a
// mask's levels are data.
import crc
import ./zlib

const signature: [u8] = [0x89, 'P', 'N', 'G', '\r', '\n', 0x1a, '\n']
const chunk_bytes = 1 << 20

// This filter stores each byte's difference from the one above, which is 0 away from an outline.
const up_filter: u8 = 2

pub type Encoder { above: List<u16>, filtered: List<u8>, height: u32, compressor: zlib.Compressor }

pub fn Encoder.new(width: u16) -> Encoder {
  var filtered = List.filled(1 + 2 * Int(width), u8(0))
  filtered[0] = up_filter
  Encoder { above: List.filled(width, u16(0)), filtered, height: 0, compressor: zlib.Compressor() }
}

pub fn Encoder.add_row(edit self, row: [u16]) {
  subtract(row, @above, edit @filtered[1..])
  @compressor.add(@filtered)
  @above.copy_from(row)
  @height += 1
}

pub fn Encoder.finish(take self) -> List<u8> {
  var header = List<u8>()
  header.put_be32(u32(@above.size))
  header.put_be32(@height)
  header.extend([16, 0, 0, 0, 0])  // Sixteen bits of gray, by the usual methods, not interlaced.

  var file = copy signature
  put_chunk(edit file, "IHDR", header)
  stream = (take @compressor).finish()
  for piece in stream.chunks(chunk_bytes) { put_chunk(edit file, "IDAT", piece) }
  put_chunk(edit file, "IEND", [])
  file
}

simd fn subtract(row: [u16], above: [u16], edit differences: [u8]) {
  require above.size == row.size, differences.size == 2 * row.size

  for x in 0..row.size {
    differences[2 * x] = u8(row[x] >> 8) -% u8(above[x] >> 8)
    differences[2 * x + 1] = u8.wrap(row[x]) -% u8.wrap(above[x])
  }
}

fn put_chunk(edit file: List<u8>, kind: Str, contents: [u8]) {
  file.put_be32(u32(contents.size))
  file.extend(kind)
  file.extend(contents)
  file.put_be32(crc.crc32(crc.crc32(0, kind), contents))
}

test "a picture of two by two pixels, laid out by hand" {
  var encoder = Encoder(2), expected = zlib.Compressor()
  encoder.add_row([0x0102, 0xffff])
  encoder.add_row([0x0301, 0x0000])
  expected.add([2, 0x01, 0x02, 0xff, 0xff, 2, 0x02, 0xff, 0x01, 0x01])
  file = encoder.finish()
  expect file[8..29] == concat([[0, 0, 0, 13], "IHDR", [0, 0, 0, 2, 0, 0, 0, 2, 16, 0, 0, 0, 0]])
  expect file[41..41 + Int(file.load_be32(33))] == expected.finish()
  expect file.last_items(12) == concat([[0, 0, 0, 0], "IEND", [0xae, 0x42, 0x60, 0x82]])
}
