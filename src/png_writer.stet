// Writes a four-colour PNG a row at a time.
//
// PNG records how large to print a picture, which matters here. Its compression is skipped, since
// it finds little to save in noise: each row is one stored deflate block, in an IDAT chunk of its
// own.
import crc
import ./geometry { Dpi }

// A position in the palette.
pub type Colour = u8 where it < 4

// Red, green and blue for each colour.
pub type Palette = [[u8; 3]; 4]

// A row this long still fits in one stored block.
pub type Side = Int where 1 <= it <= 65535

pub data Format { width: Side, height: Side, dpi: Dpi, palette: Palette }

const signature: [u8; 8] = [0x89, 'P', 'N', 'G', '\r', '\n', 0x1a, '\n']
const zlib_header: [u8; 2] = [0x78, 0x01]

// Calls draw_row for each row from the top, and passes its bytes to `add` before it asks for the
// next.
pub fn write<E>(format: Format, draw_row: fn(Size, edit [Colour]), add: fn([u8]) fails E) fails E {
  add(header(format))

  // The spare pixels fill out the last byte.
  var colours: List<Colour> = List.filled(format.width.round_up(4), 0)

  // A scanline's first byte is its filter, which stays 0 for none.
  var scanline = List.filled(1 + colours.size / 4, u8(0))
  var checksum = Adler32 {}, block = List<u8>(), chunk = List<u8>()
  for y in 0..format.height {
    draw_row(y, edit colours[..format.width])
    pack(colours, edit scanline[1..])
    checksum.add(scanline)

    is_last = y == format.height - 1
    block.clear()
    if y == 0 { block.extend(zlib_header) }
    block.push(if is_last { 1 } else { 0 })
    block.put_le16(u16(scanline.size))
    block.put_le16(~u16(scanline.size))
    block.extend(scanline)
    if is_last { block.put_be32(checksum.value()) }

    chunk.clear()
    put_chunk(edit chunk, "IDAT", block)
    if is_last { put_chunk(edit chunk, "IEND", []) }
    add(chunk)
  }
}

fn header(format: Format) -> List<u8> {
  // After the size come the bits in a pixel, "has a palette", and three methods that are all 0.
  layout = concat([u32(format.width).be_bytes(), u32(format.height).be_bytes(), [2, 3, 0, 0, 0]])

  // The 1 says that the unit is the metre.
  per_metre = u32((format.dpi * 10_000 + 127) / 254).be_bytes()
  resolution = concat([per_metre, per_metre, [1]])

  var palette = List<u8>()
  for colour in format.palette { palette.extend(colour) }

  var bytes = List<u8>()
  bytes.extend(signature)
  put_chunk(edit bytes, "IHDR", layout)
  put_chunk(edit bytes, "PLTE", palette)
  put_chunk(edit bytes, "pHYs", resolution)
  bytes
}

fn put_chunk(edit bytes: List<u8>, kind: [u8], contents: [u8]) {
  bytes.put_be32(u32(contents.size))
  bytes.extend(kind)
  bytes.extend(contents)
  bytes.put_be32(crc.crc32(crc.crc32(0, kind), contents))
}

// Puts four pixels in each byte, with the leftmost in the highest bits.
simd fn pack(colours: [Colour], edit packed: [u8]) {
  require colours.size == 4 * packed.size

  for at in 0..packed.size {
    packed[at] = colours[4 * at] * 64
      + colours[4 * at + 1] * 16
      + colours[4 * at + 2] * 4
      + colours[4 * at + 3]
  }
}

// The checksum that ends a zlib stream.
type Adler32 { sum: u16 = 1, sum_of_sums: u16 = 0 }

const adler_modulus = 65521

fn Adler32.add(edit self, bytes: [u8]) {
  // The sums of so few bytes can't overflow, so they only have to be reduced at the end.
  require bytes.size <= 65535

  var sum = Int(@sum), sum_of_sums = Int(@sum_of_sums)
  for byte in bytes {
    sum += byte
    sum_of_sums += sum
  }

  @sum = u16(sum % adler_modulus)
  @sum_of_sums = u16(sum_of_sums % adler_modulus)
}

fn Adler32.value(self) -> u32 { (u32(@sum_of_sums) << 16) | u32(@sum) }
