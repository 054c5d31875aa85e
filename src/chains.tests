import random
import ./plain { SmallSeparation }

// Each step of relief takes one pixel off the separation.
fn bare_wall(width: Size, wall: Separation) -> Chains {
  var separation_by_relief: [Separation; letter_relief + 1] = [1; letter_relief + 1]
  for relief in 0..=letter_relief {
    separation_by_relief[relief] = u16(max(Int(wall) - relief, 1))
  }

  Chains.new(width.round_up(lanes), separation_by_relief)
}

fn as_reliefs(separations: [Separation], width: Size, wall: Separation) -> List<Relief> {
  var row: List<Relief> = List.filled(width.round_up(lanes), 0)
  for column, separation in separations { row[column] = u8(wall - separation) }
  row
}

// Leaves out the blocks of bare wall at the end.
fn relink(edit chains: Chains, reliefs: [Relief]) {
  ink_end = (reliefs.find_last_where(relief => relief > 0) else -1) + 1
  chains.relink(reliefs[..ink_end.round_up(lanes)])
}

fn chains_for(separations: [Separation]) -> Chains {
  wall = separations.max() else 1
  var result = bare_wall(separations.size, wall)
  relink(edit result, as_reliefs(separations, separations.size, wall))
  result
}

// Draws a point whose pair is linked as #, and a hidden one as a dot.
fn sketch(separations: [Separation]) -> Text {
  chains = chains_for(separations)
  var marks = ""
  for column, separation in separations {
    right = right_pixel(column, separation)
    is_linked = right < separations.size
      and chains.links[link_at(right, chains.wall)] == chains.wall - separation
    marks.add(if is_linked { "#" } else { "." })
  }

  marks
}

fn expect_plain_answer(separations: [Separation]) {
  for column, mark in sketch(separations).bytes {
    expect (mark == '#') == (plain.visible_pair(separations, column) is not none)
  }
}

test "a flat wall is only hidden by the edges of the paper" {
  expect sketch([]) == ""
  expect sketch([4; 8]) == "..####.."
  expect sketch([3; 8]) == ".#####.."
  expect sketch([9; 8]) == "........"
}

test "a raised block hides the wall on both sides of it" {
  expect sketch([6, 6, 6, 6, 6, 6, 6, 2, 2, 6, 6, 6, 6, 6, 6, 6]) == "...##..##..##..."
}

test "a step of one pixel hides a point only if two would share a pixel" {
  expect sketch([4, 4, 4, 4, 3, 3, 3, 3]) == "..####.."
  expect sketch([3, 3, 3, 3, 4, 4, 4, 4]) == ".###.#.."
}

test "the links agree with following each line of sight" (row: List<SmallSeparation>) {
  expect_plain_answer(plain.as_separations(row))
}

test "they agree on every small row" { plain.for_each_row(6, 5, row => expect_plain_answer(row)) }

// The lines of sight above are drawn on the grid of pixels. These are drawn in space, with no
// rounding, which gives the same answers when the separations are even.
test "they agree with straight lines to two eyes" (halves: List<SmallSeparation>, nose: i8) {
  var separations = List<Separation>()
  for half in halves { separations.push(2 * half) }

  // The eyes are 64 pixels apart, and the unit of distance is from them to the paper.
  distances = separations.map(separation => 64.0 / (64.0 - F64(separation)))
  for column, mark in sketch(separations).bytes {
    across = F64(column - nose) * distances[column]
    var is_clear = true
    for eye in [-32.0, 32.0] {
      slope = (across - eye) / distances[column]
      pixel = (F64(nose) + eye + slope).round()
      if pixel < 0.0 or pixel >= F64(separations.size) { is_clear = false }

      // Where does the line pass behind each other column? A line that grazes a point is blocked.
      for other, surface in distances {
        crossing = eye / (F64(other - nose) - slope)
        if other != column and surface - 1e-9 <= crossing < distances[column] { is_clear = false }
      }
    }

    expect (mark == '#') == is_clear
  }
}

// With a different colour for each pixel, two pixels end up alike only if they're in one chain.
fn numbered(width: Size) -> List<u8> { List.filled_by(width, pixel => u8.wrap(pixel)) }

fn painted(separations: [Separation]) -> List<u8> {
  var colours = numbered(separations.size)
  chains_for(separations).paint(edit colours)
  colours
}

test "a flat wall repeats its first colours" {
  expect painted([3; 8]) == [0, 1, 2, 0, 1, 2, 0, 1]
  expect painted([]) == []
}

test "a pixel whose point is hidden starts a new chain" {
  expect painted([6, 6, 6, 6, 6, 6, 6, 2, 2, 6, 6, 6, 6, 6, 6, 6])
    == [0, 1, 2, 3, 4, 5, 0, 1, 0, 1, 10, 11, 12, 13, 0, 1]
}

test "both pixels of every visible pair are the same colour" (row: List<SmallSeparation>) {
  separations = plain.as_separations(row)
  colours = painted(separations)
  for column in 0..separations.size {
    (left, right) = plain.visible_pair(separations, column) else continue
    expect colours[left] == colours[right]
  }
}

test "the chains are those that merging gives, on every small row" {
  plain.for_each_row(7, 4, row => {
    expect painted(row) == plain.painted(row, numbered(row.size))
  })
}

test "nothing is left over from earlier rows" (rows: List<(List<SmallSeparation>, Bool)>) {
  longest = rows.map(((row, _)) => row.size).max() else 0
  var chains = bare_wall(longest, 9)
  for (row, is_repeated) in rows {
    separations = plain.as_separations(row)
    for _ in 0..=Int(is_repeated) {
      var colours = numbered(row.size)
      relink(edit chains, as_reliefs(separations, longest, 9))
      chains.paint(edit colours)
      expect colours == plain.painted(separations, numbered(row.size))
    }
  }
}

// These have odd and even walls, on both sides of each size at which painting changes its method.
const walls_and_lifts = [
  (62, 3),
  (67, 3),
  (68, 4),
  (67, 4),
  (124, 7),
  (372, 20),
  (127, 63),
  (128, 64),
  (129, 65),
  (185, 120),
  (184, 120),
  (121, 120),
  (70, 0),
]

// Each change is a cliff or a ramp, often at a block's edge, and the rest of the row stays as it
// is.
test "wide rows are painted as the plain version paints them, as they change" (seed: u64) {
  var rng = random.new(seed)
  (wall, highest) = walls_and_lifts[rng.below(walls_and_lifts.size)]
  var separation_by_relief: [Separation; letter_relief + 1] = [1; letter_relief + 1]
  for relief in 0..=letter_relief {
    separation_by_relief[relief] = u16(wall - highest * relief / letter_relief)
  }

  width = wall.round_up(lanes) + lanes * rng.below(4)
  var chains = Chains.new(width, separation_by_relief)
  var reliefs: List<Relief> = List.filled(width, 0)
  for _ in 0..6 {
    start = if rng.chance(0.5) { rng.below(width) } else { rng.below(width).round_down(lanes) }
    var relief = if rng.chance(0.5) { letter_relief } else { rng.between(0, letter_relief) }
    slope = rng.between(-3, 3)
    for column in start..min(start + 1 + rng.below(1 << rng.below(8)), width) {
      reliefs[column] = u8(relief)
      relief = (relief + slope).clamp(0, letter_relief)
    }

    noise = rng.bytes(width)
    expected = plain.painted(reliefs.map(it => separation_by_relief[it]), noise)
    var colours = copy noise[..width - rng.below(lanes)]
    relink(edit chains, reliefs)
    chains.paint(edit colours)
    expect colours == expected[..colours.size]
    for pixel in chains.bare_from()..width { expect expected[pixel] == expected[pixel - wall] }

    // Sometimes the next row's ink ends sooner.
    if rng.chance(0.3) { reliefs[rng.below(width)..].fill(0) }
  }
}

test "one point that comes and goes near a block's edge relinks all that it reaches" {
  wall = each(20, 21)
  lift = each(1, 2, 7, 8)
  var separation_by_relief: [Separation; letter_relief + 1] = [u16(wall); letter_relief + 1]
  separation_by_relief[1] = u16(wall - lift)
  var chains = Chains.new(2 * lanes, separation_by_relief)
  for column in lanes - 6..lanes + 6 {
    for relief in reverse 0..2 {
      var reliefs: List<Relief> = List.filled(2 * lanes, 0), colours = numbered(2 * lanes)
      reliefs[column] = u8(relief)
      relink(edit chains, reliefs)
      chains.paint(edit colours)
      separations = reliefs.map(it => separation_by_relief[it])
      expect colours == plain.painted(separations, numbered(2 * lanes))
    }
  }
}
