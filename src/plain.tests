// Slow and obvious versions of the rules, for tests to compare with. They call none of the real
// code.
import random
import ./geometry { Dpi, Relief }
import ./lettering { Lettering, PenStroke }
import ./sight { Separation }

// Generated rows use small separations, so that most pairs are on the paper and many compete.
pub type SmallSeparation = u16 where 1 <= it <= 9

pub fn as_separations(row: [SmallSeparation]) -> List<Separation> {
  var separations = List<Separation>()
  for separation in row { separations.push(separation) }
  separations
}

// Returns the left and right pixels of a column's point, or none if either eye can't see it. It
// follows both lines of sight from the paper to the point, one step of depth at a time.
pub fn visible_pair(separations: [Separation], column: Int) -> (Int, Int)? {
  separation = Int(separations[column])
  left = column - separation / 2
  right = left + separation
  if left < 0 or right >= separations.size { return none }

  for depth in 0..separation {
    if separations[left + depth / 2] <= depth { return none }
    if separations[right - depth.ceil_div(2)] <= depth { return none }
  }

  (left, right)
}

// Calls visit with every row of this width whose separations are from 1 to `largest`.
pub fn for_each_row(width: Size, largest: Int, visit: fn([Separation])) {
  for number in 0..largest.pow(width) {
    var row = List<Separation>()
    for column in 0..width { row.push(u16(number / largest.pow(column) % largest + 1)) }
    visit(row)
  }
}

// Colours a row from its noise. It merges the two chains at each visible pair, whatever their
// shapes, and each chain takes the noise at its leftmost pixel.
pub fn painted(separations: [Separation], noise: [u8]) -> List<u8> {
  var firsts = List.filled_by(separations.size, pixel => Int(pixel))
  for column in 0..separations.size {
    (left, right) = visible_pair(separations, column) else continue
    kept = min(firsts[left], firsts[right])
    merged = max(firsts[left], firsts[right])
    for edit first in firsts {
      if first == merged { first = kept }
    }
  }

  firsts.map(first => noise[first])
}

// Each random word colours 32 pixels.
pub fn noise(seed: u64, y: Size, width: Size) -> List<u8> {
  var rng = random.stream(seed, y), colours = List<u8>()
  for start in 0..width by 32 {
    bits = rng.next()
    for at in 0..min(32, width - start) { colours.push(u8((bits >> (2 * at)) & 3)) }
  }

  colours
}

// Puts four pixels in each byte, with the leftmost in the highest bits.
pub fn packed(colours: [u8]) -> List<u8> {
  var bytes = List.filled(colours.size.ceil_div(4), u8(0))
  for x, colour in colours { bytes[x / 4] |= colour << (6 - 2 * (x % 4)) }
  bytes
}

pub fn unpacked(bytes: [u8], width: Size) -> List<u8> {
  List.filled_by(width, x => (bytes[x / 4] >> (6 - 2 * (x % 4))) & 3)
}

// Returns the relief at the centre of each pixel of row number `y`.
pub fn reliefs(lettering: Lettering, y: Size, dpi: Dpi, width: Size) -> List<Relief> {
  pixel_length = 25.4 / F64(dpi)
  down = (F64(y) + 0.5) * pixel_length
  radius = lettering.pen_radius

  var row: List<Relief> = List.filled(width, 0)
  for stroke in lettering.strokes {
    (left, right) = reach(stroke, down, radius) else continue

    // Ink beyond the paper is cut off.
    first = (left / pixel_length).floor().to_int_clamped(0, width)
    end = (right / pixel_length).ceil().to_int_clamped(first, width)
    raise(stroke, radius, down, first, pixel_length, edit row[first..end])
  }

  row
}

// Returns bounds on the stroke's ink along a row, or none if it has none there. Only the part of
// the stroke that's within a radius of the row can reach it.
fn reach(stroke: PenStroke, down: F64, radius: F64) -> (F64, F64)? {
  PenStroke { from, to } = stroke
  top = max(min(from.y, to.y), down - radius)
  bottom = min(max(from.y, to.y), down + radius)
  if top > bottom { return none }

  var a = from.x, b = to.x
  if from.y != to.y {
    slope = (to.x - from.x) / (to.y - from.y)
    a = from.x + (top - from.y) * slope
    b = from.x + (bottom - from.y) * slope
  }

  (min(a, b) - radius, max(a, b) + radius)
}

// Raises the pixels from column `first` on to the stroke's surface, wherever that's higher.
fn raise(
  stroke: PenStroke,
  radius: F64,
  down: F64,
  first: Size,
  pixel_length: F64,
  edit row: [Relief],
) {
  run = stroke.to.x - stroke.from.x
  drop = stroke.to.y - stroke.from.y
  length_squared = run * run + drop * drop
  per_length_squared = if length_squared == 0.0 { 0.0 } else { 1.0 / length_squared }
  steepness = 40.0 / (0.3 * radius)

  // x and y are measured from the stroke's start, and `along` finds the stroke's nearest point.
  y = down - stroke.from.y
  for at in 0..row.size {
    x = (F64(first + at) + 0.5) * pixel_length - stroke.from.x
    along = ((x * run + y * drop) * per_length_squared).clamp(0.0, 1.0)
    (dx, dy) = (x - along * run, y - along * drop)
    inside = radius - (dx * dx + dy * dy).sqrt()
    row[at] = max(row[at], u8((inside * steepness).to_int_clamped(0, 40)))
  }
}
