import ./layout { Spot }

// At this resolution, a pixel is a little under half a millimetre.
const dpi = 51

fn stroke(x0: F64, y0: F64, x1: F64, y1: F64) -> PenStroke {
  PenStroke { from: Spot { x: x0, y: y0 }, to: Spot { x: x1, y: y1 } }
}

fn row(lettering: Lettering, y: Size, width: Size) -> List<Relief> {
  var reliefs: List<Relief> = List.filled(width, 7)
  draw_row(lettering, y, dpi, edit reliefs)
  reliefs
}

test "a stroke has a flat top, a bevel and round ends" {
  lettering = Lettering { pen_radius: 1.5, strokes: [stroke(2.0, 2.0, 6.0, 2.0)] }
  picture = List.filled_by(8, y => {
    row(lettering, y, 16)
      .map(it => if it == 0 { "." } else if it < 40 { "+" } else { "#" })
      .join("")
  })

  expect picture == [
    "................",
    "..++++++++++++..",
    ".++###########+.",
    ".+############+.",
    ".+############+.",
    ".++###########+.",
    "..++++++++++++..",
    "................",
  ]
}

// Measures to the stroke's ends, and to its line if the spot is beside it.
fn plain_distance(line: PenStroke, x: F64, y: F64) -> F64 {
  PenStroke { from, to } = line
  to_ends = min((x - from.x).hypot(y - from.y), (x - to.x).hypot(y - to.y))
  (run, drop) = (to.x - from.x, to.y - from.y)
  is_beside =
    (x - from.x) * run + (y - from.y) * drop > 0.0 and (x - to.x) * run + (y - to.y) * drop < 0.0
  if is_beside {
    ((x - from.x) * drop - (y - from.y) * run).abs() / run.hypot(drop)
  } else {
    to_ends
  }
}

// Some of these are off the paper, which is 20 mm square here.
type Place = Int where -5 <= it <= 25

test "each pixel is as high as its nearest stroke makes it" (
  ends: List<(Place, Place, Place, Place)>,
) {
  strokes = ends.first_items(4).map(((a, b, c, d)) => stroke(F64(a), F64(b), F64(c), F64(d)))
  lettering = Lettering { pen_radius: 2.0, strokes }
  pixel = 25.4 / 51.0
  for y in 0..40 {
    for x, relief in row(lettering, y, 40) {
      var nearest = 2.0
      for line in strokes {
        nearest = min(nearest, plain_distance(line, (F64(x) + 0.5) * pixel, (F64(y) + 0.5) * pixel))
      }

      exact = min((2.0 - nearest) / 0.6, 1.0) * 40.0
      expect exact - 1.0 - 1e-9 < F64(relief) <= exact + 1e-9
    }
  }
}
