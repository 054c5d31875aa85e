// A row of speckles has one of four colours for each pixel. It's drawn with a byte for each pixel,
// and then packed as a PNG has it, with four to a byte and the leftmost in the highest bits.
part proofs/noise

import splitmix
import ./blocks { lanes }

pub type Colour = u8 where it < 4

// The vector code reads and writes colours as plain bytes, so claims say that they're in range.
pub spec fn are_colours(bytes: [u8]) -> Bool {
  every byte in bytes { byte < 4 }
}

// The colour that a PNG's reader finds for a pixel of a packed row.
pub spec fn colour_at(packed: [u8], pixel: Int) -> Int {
  require 0 <= pixel < 4 * packed.size

  byte = packed[pixel / 4]
  match pixel % 4 {
    0 => byte / 64
    1 => byte / 16 % 4
    2 => byte / 4 % 4
    else => byte % 4
  }
}

const packed_lanes = lanes / 4

// This many rows' random words are made side by side.
const band_height = 8

// A page's noise. Row number y has the words of `random.stream(seed, y)`, which is xoshiro256**
// seeded by SplitMix64. Those are written out here, so that each lane can run one row's.
pub type Noise {
  pub readonly seed: u64,

  // The first `count` words of each row of a band. A block has one word for each row.
  band: Size = 0,
  count: Size = 0,
  words: List<u8>,
}
  claim has_words(@words, @seed, @band, lanes * @count)

// A pixel's own random colour. Each word colours 32 pixels, from its lowest bits up.
pub spec fn noise_at(seed: u64, y: Int, pixel: Int) -> Int {
  require pixel >= 0

  byte = noise_byte(seed, y, pixel / 4)
  match pixel % 4 {
    0 => byte % 4
    1 => byte / 4 % 4
    2 => byte / 16 % 4
    else => byte / 64
  }
}

pub fn Noise.new(seed: u64, width: Size) -> Noise {
  Noise { seed, words: List.filled(2 * width.round_up(lanes), 0) }
}

inline fn make_words(seed: u64, band: Size, edit words: [u8]) {
  claim has_words(words, seed, band, words.size / lanes * lanes)

  var a = [u64(0); band_height], b = [u64(0); band_height]
  var c = [u64(0); band_height], d = [u64(0); band_height]
  for k in 0..band_height {
    invariant every done in 0..k {
      Generator { a: a[done], b: b[done], c: c[done], d: d[done] }
        == generator(seed, band * band_height + done, 0)
    }

    var seeder = seed +% u64(band * band_height + k) *% (4 *% splitmix.increment)
    a[k] = splitmix.next(edit seeder)
    b[k] = splitmix.next(edit seeder)
    c[k] = splitmix.next(edit seeder)
    d[k] = splitmix.next(edit seeder)
  }

  for at in 0..words.size / lanes {
    // Each lane is the generator of one row.
    invariant every k in 0..band_height {
      Generator { a: a[k], b: b[k], c: c[k], d: d[k] }
        == generator(seed, band * band_height + k, at)
    }

    var next = [u64(0); band_height]
    for k in 0..band_height {
      invariant every done in 0..k { next[done] == word(seed, band * band_height + done, at) }
      invariant every row in 0..band_height {
        Generator { a: a[row], b: b[row], c: c[row], d: d[row] }
          == generator(seed, band * band_height + row, if row < k { at + 1 } else { at })
      }

      turned = (b[k] +% (b[k] <<% 2)).rotate_left(7)
      next[k] = turned +% (turned <<% 3)
      (mixed_c, mixed_d) = (c[k] ^ a[k], d[k] ^ b[k])
      c[k] = mixed_c ^ (b[k] <<% 17)
      b[k] = b[k] ^ mixed_c
      a[k] = a[k] ^ mixed_d
      d[k] = mixed_d.rotate_left(45)
    }

    for k in 0..band_height {
      invariant has_words(words, seed, band, lanes * at + 8 * k)

      words.store_le64(lanes * at + 8 * k, next[k])
    }
  }
}

// Gives the first pixels of row number `y` their random colours.
pub simd fn Noise.fill(edit self, y: Size, edit colours: [u8]) {
  require colours.size % lanes == 0, 2 * colours.size <= @words.size
  claim are_colours(colours)
  claim every pixel, colour in colours { colour == noise_at(@seed, y, pixel) }

  count = colours.size / 32
  if @band != y / band_height or @count < count {
    @band = y / band_height
    @count = count
    make_words(@seed, y / band_height, edit @words[..lanes * count])
  }

  words = @words[8 * (y % band_height)..]
  for block in 0..colours.size / lanes {
    two_words = words[2 * lanes * block..2 * lanes * block + lanes + 8]
    var both = [u8(0); packed_lanes], fours = [u32(0); packed_lanes]
    both.store_le64(0, two_words.load_le64(0))
    both.store_le64(8, two_words.load_le64(lanes))
    prove every k in 0..packed_lanes { both[k] == noise_byte(@seed, y, packed_lanes * block + k) }
    for k in 0..packed_lanes { fours[k] = spread(both[k]) }

    for k in 0..packed_lanes {
      invariant has_noise(colours, @seed, y, lanes * block + 4 * k)

      colours.store_le32(lanes * block + 4 * k, fours[k])
    }
  }
}

// Gives each two bits of a byte, from the lowest up, a byte of their own.
inline fn spread(byte: u8) -> u32 {
  claim result
    == byte % 4 + 0x100 * (byte / 4 % 4) + 0x1_0000 * (byte / 16 % 4) + 0x100_0000 * (byte / 64)

  pairs = u32(byte) | (u32(byte) << 12)
  (pairs | (pairs <<% 6)) & 0x0303_0303
}

pub simd fn pack(colours: [u8], edit packed: [u8]) {
  require colours.size % lanes == 0, colours.size <= 4 * packed.size
  proved require are_colours(colours)
  claim every pixel, colour in colours { colour_at(packed, pixel) == colour }

  for block in 0..colours.size / lanes {
    var fours = [u32(0); packed_lanes]
    for k in 0..packed_lanes { fours[k] = colours.load_le32(lanes * block + 4 * k) }
    for k in 0..packed_lanes {
      invariant every at in 0..packed_lanes * block + k { packed[at] == byte_for(colours, at) }

      packed[packed_lanes * block + k] = gather(fours[k])
      spec first = lanes * block + 4 * k
      proof gathers(colours[first], colours[first + 1], colours[first + 2], colours[first + 3])
    }
  }
}

// The product has all four colours in its top byte, and nothing carries into it.
inline fn gather(four: u32) -> u8 { u8((four *% 0x4010_0401) >> 24) }

proof fn gathers(a: Colour, b: Colour, c: Colour, d: Colour) {
  claim gather(u32(a + 0x100 * b + 0x1_0000 * c + 0x100_0000 * d)) == 64 * a + 16 * b + 4 * c + d
}

spec fn byte_for(colours: [u8], at: Int) -> Int {
  require 0 <= at, 4 * at + 4 <= colours.size

  64 * colours[4 * at] + 16 * colours[4 * at + 1] + 4 * colours[4 * at + 2] + colours[4 * at + 3]
}

// Fills the bytes from `start` on with copies of the `period` bytes before it.
pub fn repeat(start: Size, period: Size, edit packed: [u8]) {
  require 0 < period <= start <= packed.size
  claim every at, byte in packed {
    byte == if at < start { (old packed)[at] } else { packed[at - period] }
  }

  // Each copy doubles what the next can take.
  from = start - period
  var done = start
  while done < packed.size {
    invariant start <= done <= packed.size

    // What has been done is a whole number of periods, so the next copy starts in step.
    invariant done == packed.size
      or every at in from..start { packed[at] == packed[at + done - start] }

    count = min(done - from, packed.size - done)
    packed.copy_items(from, done, count)
    done += count
  }
}
