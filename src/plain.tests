// Slow and obvious versions of the rules, for tests to compare with. They call none of the real
// code.
import random
import ./sight { Separation }

// Generated rows use small separations, so that most pairs are on the paper and many compete.
pub type SmallSeparation = u16 where 1 <= it <= 9

pub fn as_separations(row: [SmallSeparation]) -> List<Separation> {
  var separations = List<Separation>()
  for separation in row { separations.push(separation) }
  separations
}

// Returns the left and right pixels of a column's point, or none if either eye can't see it. It
// follows both lines of sight from the paper to the point, one step of depth at a time.
pub fn visible_pair(separations: [Separation], column: Int) -> (Int, Int)? {
  separation = Int(separations[column])
  left = column - separation / 2
  right = left + separation
  if left < 0 or right >= separations.size { return none }

  for depth in 0..separation {
    if separations[left + depth / 2] <= depth { return none }
    if separations[right - depth.ceil_div(2)] <= depth { return none }
  }

  (left, right)
}

// Calls visit with every row of this width whose separations are from 1 to `largest`.
pub fn for_each_row(width: Size, largest: Int, visit: fn([Separation])) {
  for number in 0..largest.pow(width) {
    var row = List<Separation>()
    for column in 0..width { row.push(u16(number / largest.pow(column) % largest + 1)) }
    visit(row)
  }
}

// Colours a row from its noise. It merges the two chains at each visible pair, whatever their
// shapes, and each chain takes the noise at its leftmost pixel.
pub fn painted(separations: [Separation], noise: [u8]) -> List<u8> {
  var firsts = List.filled_by(separations.size, pixel => Int(pixel))
  for column in 0..separations.size {
    (left, right) = visible_pair(separations, column) else continue
    kept = min(firsts[left], firsts[right])
    merged = max(firsts[left], firsts[right])
    for edit first in firsts {
      if first == merged { first = kept }
    }
  }

  firsts.map(first => noise[first])
}

// Each random word colours 32 pixels.
pub fn noise(seed: u64, y: Size, width: Size) -> List<u8> {
  var rng = random.stream(seed, y), colours = List<u8>()
  for start in 0..width by 32 {
    bits = rng.next()
    for at in 0..min(32, width - start) { colours.push(u8((bits >> (2 * at)) & 3)) }
  }

  colours
}

// Puts four pixels in each byte, with the leftmost in the highest bits.
pub fn packed(colours: [u8]) -> List<u8> {
  var bytes = List.filled(colours.size.ceil_div(4), u8(0))
  for x, colour in colours { bytes[x / 4] |= colour << (6 - 2 * (x % 4)) }
  bytes
}

pub fn unpacked(bytes: [u8], width: Size) -> List<u8> {
  List.filled_by(width, x => (bytes[x / 4] >> (6 - 2 * (x % 4))) & 3)
}
