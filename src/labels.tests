import ./layout { lay_out, plain_line, plain_place }

fn is_near(a: F64, b: F64) -> Bool { (a - b).abs() < 0.001 }

// The strip is 12 mm tall, and its dots are over 100 mm from the left.
test "a page's number is 6 mm tall, at the left of the white strip" {
  lettering = lay_out_number(each(1..100))
  radius = lettering.pen_radius
  ends = lettering.strokes.flat_map(stroke => [stroke.from, stroke.to])
  expect ends.all(end => 3.0 < end.x - radius and end.x + radius < 15.0)
  expect ends.all(end => 2.999 < end.y - radius and end.y + radius < 9.001)
  expect ends.any(end => is_near(end.y - radius, 3.0))
  expect ends.any(end => is_near(end.y + radius, 9.0))
}

test "a page's number is a small copy of the same digits as a clue" {
  number = each(1..100)
  expect_small_copy(lay_out_number(number), lay_out("{number}"))
}

fn expect_small_copy(small: Lettering, large: Lettering) {
  expect small.strokes.size == large.strokes.size

  shrink = small.pen_radius / large.pen_radius
  (origin, large_origin) = (small.strokes[0].from, large.strokes[0].from)
  for at, stroke in small.strokes {
    model = large.strokes[at]
    for (end, large_end) in [(stroke.from, model.from), (stroke.to, model.to)] {
      expect is_near(end.x - origin.x, (large_end.x - large_origin.x) * shrink)
      expect is_near(end.y - origin.y, (large_end.y - large_origin.y) * shrink)
    }
  }
}

// The edges of a lettering's ink.
type Ink { left: F64, right: F64, top: F64, foot: F64 }

fn ink_of(lettering: Lettering) -> Ink {
  ends = lettering.strokes.flat_map(stroke => [stroke.from, stroke.to])
  [leftmost, .., rightmost] = ends.sorted_by(end => end.x) else panic("nothing is drawn")
  [highest, .., lowest] = ends.sorted_by(end => end.y) else panic("nothing is drawn")
  radius = lettering.pen_radius
  Ink {
    left: leftmost.x - radius,
    right: rightmost.x + radius,
    top: highest.y - radius,
    foot: lowest.y + radius,
  }
}

test "a hint is centred 2 mm under the picture, and is 4 mm tall unless it fills the width" {
  // Each word spans 14 units and each gap 9, and the pen adds 2. At 0.4 mm, the picture holds 635.
  count = each(1..70)
  ink = ink_of(lay_out_hint("T_ ".repeat(count).trim()))
  expect is_near(ink.left + ink.right, 254.0) and is_near(ink.top, 186.0)
  if count <= 27 {
    expect is_near(ink.foot, 190.0) and ink.left > 0.0
  } else {
    expect ink.foot < 190.0 and is_near(ink.left, 0.0)
  }
}

test "a hint's blanks are short lines at its letters' foot, with gaps between them" {
  lettering = lay_out_hint("T__")
  [_, stem, first, second] = lettering.strokes else panic("a blank isn't one stroke")
  expect [first.from, first.to, second.from, second.to].all(end => end.y == stem.to.y)

  pen = 2.0 * lettering.pen_radius
  expect is_near(first.to.x - first.from.x + pen, 2.4)
  expect is_near(second.from.x - first.to.x - pen, 0.8)
}

test "a hint's letters are shaped and spaced as a clue's are" {
  text = each("A B", "(Q), 1!", `"W" - I'M`)
  expect_small_copy(lay_out_hint(text), plain_place([plain_line(text)], 70))
}
