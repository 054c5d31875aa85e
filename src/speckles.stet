// A row of speckles has one of four colours for each pixel. It's drawn with a byte for each pixel,
// and then packed as a PNG has it, with four to a byte and the leftmost in the highest bits.
import splitmix
import ./blocks { lanes }

const packed_lanes = lanes / 4

// This many rows' random words are made side by side.
const band_height = 8

// A page's noise. Row number y has the words of `random.stream(seed, y)`, which is xoshiro256**
// seeded by SplitMix64. Those are written out here, so that each lane can run one row's.
pub type Noise {
  seed: u64,

  // The first `count` words of each row of a band. A block has one word for each row.
  band: Size = 0,
  count: Size = 0,
  words: List<u8>,
}

pub fn Noise.new(seed: u64, width: Size) -> Noise {
  Noise { seed, words: List.filled(2 * width.round_up(lanes), 0) }
}

inline fn make_words(seed: u64, band: Size, edit words: [u8]) {
  var a = [u64(0); band_height], b = [u64(0); band_height]
  var c = [u64(0); band_height], d = [u64(0); band_height]
  for k in 0..band_height {
    var seeder = seed +% u64(band * band_height + k) *% (4 *% splitmix.increment)
    a[k] = splitmix.next(edit seeder)
    b[k] = splitmix.next(edit seeder)
    c[k] = splitmix.next(edit seeder)
    d[k] = splitmix.next(edit seeder)
  }

  for at in 0..words.size / lanes {
    var next = [u64(0); band_height]
    for k in 0..band_height {
      turned = (b[k] +% (b[k] <<% 2)).rotate_left(7)
      next[k] = turned +% (turned <<% 3)
      (mixed_c, mixed_d) = (c[k] ^ a[k], d[k] ^ b[k])
      c[k] = mixed_c ^ (b[k] <<% 17)
      b[k] = b[k] ^ mixed_c
      a[k] = a[k] ^ mixed_d
      d[k] = mixed_d.rotate_left(45)
    }

    for k in 0..band_height { words.store_le64(lanes * at + 8 * k, next[k]) }
  }
}

// Gives the first pixels of row number `y` their random colours. Each word colours 32 pixels, from
// its lowest bits up.
pub simd fn Noise.fill(edit self, y: Size, edit colours: [u8]) {
  require colours.size % lanes == 0, 2 * colours.size <= @words.size

  count = colours.size / 32
  if @band != y / band_height or @count < count {
    @band = y / band_height
    @count = count
    make_words(@seed, y / band_height, edit @words[..lanes * count])
  }

  words = @words[8 * (y % band_height)..]
  for block in 0..colours.size / lanes {
    two_words = words[2 * lanes * block..2 * lanes * block + lanes + 8]
    var both = [u8(0); packed_lanes], fours = [u32(0); packed_lanes]
    both.store_le64(0, two_words.load_le64(0))
    both.store_le64(8, two_words.load_le64(lanes))
    for k in 0..packed_lanes {
      byte = u32(both[k])
      pairs = byte | (byte << 12)
      fours[k] = (pairs | (pairs <<% 6)) & 0x0303_0303
    }

    for k in 0..packed_lanes { colours.store_le32(lanes * block + 4 * k, fours[k]) }
  }
}

pub simd fn pack(colours: [u8], edit packed: [u8]) {
  require colours.size % lanes == 0, colours.size <= 4 * packed.size

  for block in 0..colours.size / lanes {
    var fours = [u32(0); packed_lanes]
    for k in 0..packed_lanes { fours[k] = colours.load_le32(lanes * block + 4 * k) }

    // The product has all four colours in its top byte, and nothing carries into it.
    for k in 0..packed_lanes {
      packed[packed_lanes * block + k] = u8((fours[k] *% 0x4010_0401) >> 24)
    }
  }
}

// Fills the bytes from `start` on with copies of the `period` bytes before it.
pub fn repeat(start: Size, period: Size, edit packed: [u8]) {
  require 0 < period <= start <= packed.size

  // Each copy doubles what the next can take.
  from = start - period
  var done = start
  while done < packed.size {
    count = min(done - from, packed.size - done)
    packed.copy_items(from, done, count)
    done += count
  }
}
