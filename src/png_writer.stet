// Writes a four-colour PNG a row at a time.
//
// PNG records how large to print a picture, which matters here. Its compression is skipped, since
// it finds little to save in noise: each row is one stored deflate block, in an IDAT chunk of its
// own.
import crc
import ./blocks { lanes }
import ./raster { Format }

const signature: [u8; 8] = [0x89, 'P', 'N', 'G', '\r', '\n', 0x1a, '\n']
const zlib_header: [u8; 2] = [0x78, 0x01]

// A row's chunk starts with its size, its kind, the block's header and a filter byte, which is 0
// for none. Its pixels are kept on a block's boundary, which is where vectors work best.
const pixels_at = lanes
const deflate_at = pixels_at - 6

// Calls draw_row for each row from the top, and passes its bytes to `add` before it asks for the
// next.
pub fn write<E>(format: Format, draw_row: fn(Size, edit [u8]), add: fn([u8]) fails E) fails E {
  add(header(format))

  row_size = format.row_size()
  row_end = pixels_at + row_size
  blocks_end = row_end.round_up(lanes)
  last_byte_mask = format.last_byte_mask()

  // There's room at the end for both checksums.
  var chunk = List.filled(blocks_end + lanes, u8(0)), checksum = Adler32 {}
  chunk.store_le16(deflate_at + 1, u16(1 + row_size))
  chunk.store_le16(deflate_at + 3, ~u16(1 + row_size))
  for y in 0..format.height {
    draw_row(y, edit chunk[pixels_at..blocks_end])
    chunk[row_end - 1] &= last_byte_mask
    blocks.store(edit chunk, row_end, [0; lanes])
    checksum.add_scanline(chunk[pixels_at..blocks_end], row_size)

    var start = deflate_at, end = row_end
    if y == 0 {
      start -= zlib_header.size
      chunk[start..deflate_at].copy_from(zlib_header)
    }

    if y == format.height - 1 {
      chunk[deflate_at] = 1
      chunk.store_be32(end, checksum.value())
      end += 4
    }

    seal_chunk("IDAT", edit chunk[start - 8..end + 4])
    add(chunk[start - 8..end + 4])
  }

  var ending = List<u8>()
  put_chunk(edit ending, "IEND", [])
  add(ending)
}

fn header(format: Format) -> List<u8> {
  // After the size come the bits in a pixel, "has a palette", and three methods that are all 0.
  layout = concat([u32(format.width).be_bytes(), u32(format.height).be_bytes(), [2, 3, 0, 0, 0]])

  // The 1 says that the unit is the metre.
  per_metre = u32((format.dpi * 10_000 + 127) / 254).be_bytes()
  resolution = concat([per_metre, per_metre, [1]])

  var palette = List<u8>()
  for colour in format.palette { palette.extend(colour) }

  var bytes = List<u8>()
  bytes.extend(signature)
  put_chunk(edit bytes, "IHDR", layout)
  put_chunk(edit bytes, "PLTE", palette)
  put_chunk(edit bytes, "pHYs", resolution)
  bytes
}

fn put_chunk(edit bytes: List<u8>, kind: [u8], contents: [u8]) {
  start = bytes.size
  bytes.grow_by(8, 0)
  bytes.extend(contents)
  bytes.grow_by(4, 0)
  seal_chunk(kind, edit bytes[start..])
}

// Fills in the size and kind that come before a chunk's contents, and the checksum after them.
inline fn seal_chunk(kind: [u8], edit chunk: [u8]) {
  require kind.size == 4, chunk.size >= 12

  chunk.store_be32(0, u32(chunk.size - 12))
  chunk[4..8].copy_from(kind)
  chunk.store_be32(chunk.size - 4, crc.crc32(0, chunk[4..chunk.size - 4]))
}

// The checksum that ends a zlib stream.
type Adler32 { sum: u16 = 1, sum_of_sums: u16 = 0 }

const adler_modulus = 65521

// Adds a filter byte of 0, and then the first `size` bytes of `padded`. The rest must be zeros.
simd fn Adler32.add_scanline(edit self, padded: [u8], size: Size) {
  // The sums of so few bytes can't overflow, so they only have to be reduced at the end.
  require size <= padded.size <= 65536, padded.size % lanes == 0

  var sum = Int(@sum), sum_of_sums = Int(@sum_of_sums) + Int(@sum)
  for start in 0..padded.size by longest_piece {
    piece = padded[start..min(start + longest_piece, padded.size)]
    (total, weighted) = sums(piece)
    sum_of_sums += piece.size * sum + weighted
    sum += total
  }

  // Each zero of the padding added the last sum once more.
  @sum_of_sums = u16((sum_of_sums - (padded.size - size) * sum) % adler_modulus)
  @sum = u16(sum % adler_modulus)
}

// With 16 blocks, a lane of `earlier` reaches at most 2 * 255 * (1 + 2 + ... + 15), which is
// 61,200.
const longest_piece = 16 * lanes

// Returns the sum of the bytes, and their sum if the last counts once, the one before it twice, and
// so on.
inline fn sums(piece: [u8]) -> (u32, u32) {
  require piece.size <= longest_piece, piece.size % lanes == 0

  var evens = [u16(0); 32], odds = [u16(0); 32], earlier = [u16(0); 32]
  for at in 0..piece.size / lanes {
    block = blocks.load(piece, lanes * at)
    for k in 0..32 {
      pair = block.load_le16(2 * k)
      earlier[k] = earlier[k] +% evens[k] +% odds[k]
      evens[k] = evens[k] +% (pair & 255)
      odds[k] = odds[k] +% (pair >> 8)
    }
  }

  var total: u32 = 0, weighted: u32 = 0
  for k in 0..32 {
    both = u32(evens[k] +% odds[k])
    total = total +% both
    weighted = weighted +% (lanes * u32(earlier[k]) + u32(lanes - 1 - 2 * k) * both + u32(evens[k]))
  }

  (total, weighted)
}

fn Adler32.value(self) -> u32 { (u32(@sum_of_sums) << 16) | u32(@sum) }
