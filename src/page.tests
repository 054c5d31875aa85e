import random
import ./plain

fn row(edit page: Page, y: Size) -> List<u8> {
  var packed = List.filled(page.format.width.ceil_div(4).round_up(lanes), u8(255))
  page.draw_row(y, edit packed)
  plain.unpacked(packed, page.format.width)
}

fn rows(clue: Str, seed: u64) -> List<List<u8>> {
  var page = Page.new(clue, seed, 50), all = List<List<u8>>()
  for y in 0..page.format.height { all.push(row(edit page, y)) }
  all
}

// Returns the share of pixels in which two pictures agree, below the guide dots.
fn likeness(a: [List<u8>], b: [List<u8>]) -> F64 {
  var same = 0, total = 0
  for y in 30..a.size {
    for x, colour in a[y] { same += Int(colour == b[y][x]) }
    total += a[y].size
  }

  F64(same) / F64(total)
}

test "real rows are coloured as the plain version colours them" {
  // The wall's separations are 62, 63, 120 and 125, so the bytes repeat after 2, 4, 1 and 4 of
  // them.
  dpi = each(50, 51, 97, 101)
  var page = Page.new("under the oak", 7, dpi)
  for y in 60..page.format.height by 13 {
    reliefs = plain.reliefs(layout.lay_out("under the oak"), y, dpi, page.format.width)
    separations = reliefs.map(relief => geometry.separation(relief, dpi))

    noise = plain.noise(7 ^ (u64(crc.crc32(0, "under the oak")) << 32), y, page.format.width)
    expect row(edit page, y) == plain.painted(separations, noise)
  }
}

// Their letters end in different places, from near the middle of the page to the edge of its box.
const clues = ["!", "W", "a\nmuch longer\n1", "hippopotamus....", "dig by the old oak, then run!"]

// Merging chains would be too slow for the widest rows, so this checks the two rules themselves.
fn expect_rules(clue: Str, seed: u64, dpi: Dpi, ys: [Int]) {
  var page = Page.new(clue, seed, dpi)
  width = page.format.width
  for y in ys {
    reliefs = plain.reliefs(layout.lay_out(clue), y, dpi, width)
    separations = reliefs.map(relief => geometry.separation(relief, dpi))
    colours = row(edit page, y)
    var expected = plain.noise(seed ^ (u64(crc.crc32(0, clue)) << 32), y, width)
    for column in 0..width {
      (left, right) = plain.visible_pair(separations, column) else continue
      expected[right] = colours[left]
    }

    expect colours == expected
  }
}

test "any row has its pairs and otherwise its noise, to the end" (seed: u64) {
  var rng = random.new(seed)
  dpi = rng.between(50, 330)
  ys = List.filled_by(3, _ => geometry.pixels(u16(rng.between(60, 135)), dpi))
  expect_rules(clues[rng.below(clues.size)], seed, dpi, ys)
}

test "the finest pages' rows have their pairs and otherwise their noise" {
  // The wall's separations are 1171, 1174 and 1488, and the letters' lifts are 62, 61 and 78.
  dpi = each(944, 947, 1200)
  ys = [geometry.pixels(98, dpi), geometry.pixels(geometry.page_height, dpi) - 1]
  expect_rules(each("W", "hippopotamus...."), 7, dpi, ys)
}

// The claims say nothing about a call that panics, and each resolution has its own separations.
test "every resolution draws its dots, its letters and its last row" {
  for dpi in 50..=1200 {
    var page = Page.new("W", 0, dpi)
    expect row(edit page, geometry.pixels(guide_height, dpi) / 2).has(black)

    // The middle of the page crosses all four of the letter's strokes, so it isn't bare wall.
    wall = geometry.separation(0, dpi)
    for (y, is_bare) in [(geometry.pixels(98, dpi), false), (page.format.height - 1, true)] {
      colours = row(edit page, y)
      expect (colours[wall..] == colours[..colours.size - wall]) == is_bare
    }
  }
}

test "the same clue and seed give the same rows, in whatever order they're drawn" {
  first = rows("dig here", 1)
  var page = Page.new("dig here", 1, 50)
  for y in reverse 0..first.size { expect row(edit page, y) == first[y] }
}

test "another seed, another clue or the next row is alike only by chance" {
  first = rows("dig here", 1)
  expect 0.23 < likeness(first, rows("dig here", 2)) < 0.27
  expect 0.23 < likeness(first, rows("dig there", 1)) < 0.27
  expect 0.23 < likeness(first[1..], first) < 0.27
}

test "every colour is as common on the letters as on the wall" {
  var page = Page.new("dig here", 1, 100), counts = [[0; 4]; 2]
  for y in 60..page.format.height {
    colours = row(edit page, y)
    reliefs = page.depths.row(y)
    for x, colour in colours {
      counts[Int(x < reliefs.size and reliefs[x] > 0)][colour] += 1
    }
  }

  for surface in counts {
    for count in surface { expect 0.24 < F64(count) / F64(surface.sum()) < 0.26 }
  }
}

test "the guide dots are round, and as far apart as the wall's pairs" {
  // At 50 dpi, the strip is 24 pixels tall, a dot's radius is 4, and the wall's separation is 62.
  var page = Page.new("oak", 0, 50)
  widths = [0, 0, 0, 0, 0, 0, 0, 0, 3, 7, 7, 9, 9, 9, 7, 7, 3, 0, 0, 0, 0, 0, 0, 0]
  for y, width in widths {
    for x, colour in row(edit page, y) {
      is_on_dot = 2 * min((x - 219).abs(), (x - 281).abs()) < width
      expect colour == if is_on_dot { black } else { white }
    }
  }

  speckles = row(edit page, widths.size)
  expect speckles[62..] == speckles[..500 - 62] and Set.of(speckles).size == 4
}
