// Draws lettering as raised shapes, one row of pixels at a time.
//
// A stroke is flat on top, which is what eyes pick out best, and has a narrow bevel at its edge.
import ./geometry { Dpi, Relief, letter_relief }
import ./layout { Lettering, PenStroke }

// The bevel's width, as a share of the pen's radius.
const bevel = 0.3

// Fills in the relief at the centre of each pixel of row number `y`.
pub fn draw_row(lettering: Lettering, y: Size, dpi: Dpi, edit reliefs: [Relief]) {
  pixel_length = geometry.pixel_length(dpi)
  down = (F64(y) + 0.5) * pixel_length
  radius = lettering.pen_radius

  reliefs.fill(0)
  for stroke in lettering.strokes {
    (left, right) = reach(stroke, down, radius) else continue

    // Ink beyond the paper is cut off.
    first = (left / pixel_length).floor().to_int_clamped(0, reliefs.size)
    end = (right / pixel_length).ceil().to_int_clamped(first, reliefs.size)
    raise(stroke, radius, down, first, pixel_length, edit reliefs[first..end])
  }
}

// Returns bounds on the stroke's ink along a row, or none if it has none there. Only the part of
// the stroke that's within a radius of the row can reach it.
fn reach(stroke: PenStroke, down: F64, radius: F64) -> (F64, F64)? {
  PenStroke { from, to } = stroke
  top = max(min(from.y, to.y), down - radius)
  bottom = min(max(from.y, to.y), down + radius)
  if top > bottom { return none }

  var a = from.x, b = to.x
  if from.y != to.y {
    slope = (to.x - from.x) / (to.y - from.y)
    a = from.x + (top - from.y) * slope
    b = from.x + (bottom - from.y) * slope
  }

  (min(a, b) - radius, max(a, b) + radius)
}

// Raises the pixels from column `first` on to the stroke's surface, wherever that's higher.
simd fn raise(
  stroke: PenStroke,
  radius: F64,
  down: F64,
  first: Size,
  pixel_length: F64,
  edit reliefs: [Relief],
) {
  run = stroke.to.x - stroke.from.x
  drop = stroke.to.y - stroke.from.y
  length_squared = run * run + drop * drop
  per_length_squared = if length_squared == 0.0 { 0.0 } else { 1.0 / length_squared }
  steepness = F64(letter_relief) / (bevel * radius)

  // x and y are measured from the stroke's start, and `along` finds the stroke's nearest point.
  y = down - stroke.from.y
  for at in 0..reliefs.size {
    x = (F64(first + at) + 0.5) * pixel_length - stroke.from.x
    along = ((x * run + y * drop) * per_length_squared).clamp(0.0, 1.0)
    (dx, dy) = (x - along * run, y - along * drop)
    inside = radius - (dx * dx + dy * dy).sqrt()
    reliefs[at] = max(reliefs[at], u8((inside * steepness).to_int_clamped(0, letter_relief)))
  }
}
