import ./plain { SmallSeparation }

// Draws a visible point as #, and a hidden one as a dot.
fn sketch(separations: [Separation]) -> Text {
  var visible = List.filled(separations.size, false)
  mark_visible(separations, edit visible)
  visible.map(is_visible => if is_visible { "#" } else { "." }).join("")
}

fn expect_plain_answer(separations: [Separation]) {
  for column, mark in sketch(separations).bytes {
    expect (mark == '#') == (plain.visible_pair(separations, column) is not none)
  }
}

test "a flat wall is only hidden by the edges of the paper" {
  expect sketch([]) == ""
  expect sketch([4; 8]) == "..####.."
  expect sketch([3; 8]) == ".#####.."
  expect sketch([9; 8]) == "........"
}

test "a raised block hides the wall on both sides of it" {
  expect sketch([6, 6, 6, 6, 6, 6, 6, 2, 2, 6, 6, 6, 6, 6, 6, 6]) == "...##..##..##..."
}

test "a step of one pixel hides a point only if two would share a pixel" {
  expect sketch([4, 4, 4, 4, 3, 3, 3, 3]) == "..####.."
  expect sketch([3, 3, 3, 3, 4, 4, 4, 4]) == ".###.#.."
}

test "the sweeps agree with following each line of sight" (row: List<SmallSeparation>) {
  expect_plain_answer(plain.as_separations(row))
}

test "they agree on every small row" { plain.for_each_row(6, 5, row => expect_plain_answer(row)) }

// The lines of sight above are drawn on the grid of pixels. These are drawn in space, with no
// rounding, which gives the same answers when the separations are even.
test "they agree with straight lines to two eyes" (halves: List<SmallSeparation>, nose: i8) {
  var separations = List<Separation>()
  for half in halves { separations.push(2 * half) }

  // The eyes are 64 pixels apart, and the unit of distance is from them to the paper.
  distances = separations.map(separation => 64.0 / (64.0 - F64(separation)))
  for column, mark in sketch(separations).bytes {
    across = F64(column - nose) * distances[column]
    var is_clear = true
    for eye in [-32.0, 32.0] {
      slope = (across - eye) / distances[column]
      pixel = (F64(nose) + eye + slope).round()
      if pixel < 0.0 or pixel >= F64(separations.size) { is_clear = false }

      // Where does the line pass behind each other column? A line that grazes a point is blocked.
      for other, surface in distances {
        crossing = eye / (F64(other - nose) - slope)
        if other != column and surface - 1e-9 <= crossing < distances[column] { is_clear = false }
      }
    }

    expect (mark == '#') == is_clear
  }
}
