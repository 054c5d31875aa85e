// A row of speckles has one of four colours for each pixel. It's drawn with a byte for each pixel,
// and then packed as a PNG has it, with four to a byte and the leftmost in the highest bits.
import random
import ./blocks { lanes }

const packed_lanes = lanes / 4

// Fills row number `y` with random colours. Each random word colours 32 pixels, from its lowest
// bits up. The words are made first, in `scratch`.
pub simd fn fill_with_noise(seed: u64, y: Size, edit scratch: [u8], edit colours: [u8]) {
  require colours.size % lanes == 0, colours.size <= 4 * scratch.size

  count = colours.size / lanes
  var rng = random.stream(seed, y)
  for at in 0..2 * count { scratch.store_le64(8 * at, rng.next()) }

  for block in 0..count {
    var fours = [u32(0); packed_lanes]
    for k in 0..packed_lanes {
      byte = u32(scratch[packed_lanes * block + k])
      pairs = byte | (byte << 12)
      fours[k] = (pairs | (pairs <<% 6)) & 0x0303_0303
    }

    for k in 0..packed_lanes { colours.store_le32(lanes * block + 4 * k, fours[k]) }
  }
}

pub simd fn pack(colours: [u8], edit packed: [u8]) {
  require colours.size % lanes == 0, colours.size <= 4 * packed.size

  for block in 0..colours.size / lanes {
    var fours = [u32(0); packed_lanes]
    for k in 0..packed_lanes { fours[k] = colours.load_le32(lanes * block + 4 * k) }

    // The product has all four colours in its top byte, and nothing carries into it.
    for k in 0..packed_lanes {
      packed[packed_lanes * block + k] = u8((fours[k] *% 0x4010_0401) >> 24)
    }
  }
}

// Fills the bytes from `start` on with copies of the `period` bytes before it.
pub fn repeat(start: Size, period: Size, edit packed: [u8]) {
  require 0 < period <= start <= packed.size

  // Each copy doubles what the next can take.
  from = start - period
  var done = start
  while done < packed.size {
    count = min(done - from, packed.size - done)
    packed.copy_items(from, done, count)
    done += count
  }
}
