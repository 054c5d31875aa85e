import random
import ./font
import ./layout
import ./plain

// At this resolution, a pixel is a little under half a millimetre.
const dpi = 51

fn stroke(x0: F64, y0: F64, x1: F64, y1: F64) -> PenStroke {
  PenStroke { from: Spot { x: x0, y: y0 }, to: Spot { x: x1, y: y1 } }
}

fn whole_row(depths: DepthMap, y: Size, width: Size) -> List<Relief> {
  List.filled_by(width, x => if x < depths.row(y).size { depths.row(y)[x] } else { 0 })
}

fn row(lettering: Lettering, y: Size, width: Size) -> List<Relief> {
  var depths = DepthMap.new(lettering, dpi, width.round_up(lanes))
  depths.move_to(y)
  whole_row(depths, y, width)
}

test "a stroke has a flat top, a bevel and round ends" {
  lettering = Lettering { pen_radius: 1.5, strokes: [stroke(2.0, 2.0, 6.0, 2.0)] }
  picture = List.filled_by(8, y => {
    row(lettering, y, 16)
      .map(it => if it == 0 { "." } else if it < 40 { "+" } else { "#" })
      .join("")
  })

  expect picture == [
    "................",
    "..++++++++++++..",
    ".++###########+.",
    ".+############+.",
    ".+############+.",
    ".++###########+.",
    "..++++++++++++..",
    "................",
  ]
}

// Measures to the stroke's ends, and to its line if the spot is beside it.
fn plain_distance(line: PenStroke, x: F64, y: F64) -> F64 {
  PenStroke { from, to } = line
  to_ends = min((x - from.x).hypot(y - from.y), (x - to.x).hypot(y - to.y))
  (run, drop) = (to.x - from.x, to.y - from.y)
  is_beside =
    (x - from.x) * run + (y - from.y) * drop > 0.0 and (x - to.x) * run + (y - to.y) * drop < 0.0
  if is_beside {
    ((x - from.x) * drop - (y - from.y) * run).abs() / run.hypot(drop)
  } else {
    to_ends
  }
}

// Some of these are off the paper, which is 20 mm square here.
type Place = Int where -5 <= it <= 25

test "each pixel is as high as its nearest stroke makes it" (
  ends: List<(Place, Place, Place, Place)>,
) {
  strokes = ends.first_items(4).map(((a, b, c, d)) => stroke(F64(a), F64(b), F64(c), F64(d)))
  lettering = Lettering { pen_radius: 2.0, strokes }
  pixel = 25.4 / 51.0
  for y in 0..40 {
    for x, relief in row(lettering, y, 40) {
      var nearest = 2.0
      for line in strokes {
        nearest = min(nearest, plain_distance(line, (F64(x) + 0.5) * pixel, (F64(y) + 0.5) * pixel))
      }

      exact = min((2.0 - nearest) / 0.6, 1.0) * 40.0
      expect exact - 1.0 - 1e-9 < F64(relief) <= exact + 1e-9
    }
  }
}

fn expect_plain_rows(lettering: Lettering, resolution: Dpi, width: Size, rows: [Int]) {
  var depths = DepthMap.new(lettering, resolution, width)
  for y in rows {
    depths.move_to(y)
    expect whole_row(depths, y, width) == plain.reliefs(lettering, y, resolution, width)
  }
}

// At 127 and 254 dpi, many pixels are exactly on a step, and only rounding decides their relief.
test "real pages are exactly the plain version's" {
  (clue, resolution) = each(("under the old oak", 127), ("A7?", 254), ("WQ.\n8S\n1\n2\n3\n4", 300))
  width = (10 * resolution).round_up(lanes)
  rows = List.filled_by(geometry.pixels(geometry.page_height, resolution) / 3, at => 3 * at)
  expect_plain_rows(layout.lay_out(clue), resolution, width, rows)
}

test "any letter, at any size and resolution, is exactly the plain version's" (seed: u64) {
  var rng = random.new(seed)
  resolution = if rng.chance(0.5) {
    rng.between(50, 1200)
  } else {
    [50, 127, 200, 254, 300][rng.below(5)]
  }

  unit = F64(rng.between(16, 70)) / 10.0
  glyph = font.glyph(Char(u8(rng.between('!', 'Z')))) else return

  // Some are partly off the paper.
  (left, top) = (F64(rng.between(-40, 200)) / 20.0, F64(rng.between(-40, 200)) / 20.0)
  strokes = glyph.strokes.map(line => {
    stroke(
      left + F64(line.from.x) * unit,
      top + F64(line.from.y) * unit,
      left + F64(line.to.x) * unit,
      top + F64(line.to.y) * unit,
    )
  })

  side = geometry.pixels(u16((10.0 * unit).to_int_clamped(0, 70)), resolution)
  rows = List.filled_by(24, _ => rng.below(side))
  expect_plain_rows(Lettering { pen_radius: unit, strokes }, resolution, side.round_up(lanes), rows)
}

// `DepthMap.new` would panic if it didn't.
test "the tolerance covers the rounding at every size of letter and every resolution" {
  strokes = [
    stroke(18.0, 19.0, 236.0, 19.0),
    stroke(236.0, 184.0, 236.0, 19.0),
    stroke(236.0, 184.0, 18.0, 19.0),
    stroke(236.0, 184.0, 236.0, 184.0),
  ]

  for resolution in 50..=1200 {
    for scale in 16..=70 {
      depths = DepthMap.new(Lettering { pen_radius: F64(scale) / 10.0, strokes }, resolution, 0)
      expect depths.tolerance < step / 500
    }
  }
}

// The claim on `estimate_tile` measures by the ramps, and has a tenth of a unit to spare.
test "a stroke's ramps measure distance to a thousandth of a unit" (seed: u64) {
  var rng = random.new(seed)
  resolution = rng.between(50, 1200)
  (radius, pixel) = (F64(rng.between(16, 70)) / 10.0, 25.4 / F64(resolution))
  (x0, y0) = (254.0 * rng.float(), 184.0 * rng.float())
  line =
    stroke(x0, y0, x0 + F64(rng.between(-9, 9)) * radius, y0 + F64(rng.between(-9, 9)) * radius)
  shape = shape_of(line, false, radius, pixel, 0)
  for _ in 0..50 {
    (x, y) = (F64(rng.below(10 * resolution)), F64(rng.below(8 * resolution)))
    values = [shape.across, shape.along, shape.past_end()].map(
      ramp => ramp.start + x * ramp.per_column + y * ramp.per_row
    )
    measured = values[0].hypot(max(max(-values[1], values[2]), 0.0))
    distance = plain_distance(line, (x + 0.5) * pixel, (y + 0.5) * pixel)
    expect (measured - distance / radius * radius_in_units).abs() < 0.001
  }
}
