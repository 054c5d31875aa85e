// A full stop is one stroke, so this says where each one of a clue ended up.
fn spots(clue: Str) -> List<Spot> { lay_out(clue).strokes.map(stroke => stroke.from) }

test "a short clue is centred, in the largest letters" {
  bar = PenStroke { from: Spot { x: 106.0, y: 70.0 }, to: Spot { x: 148.0, y: 70.0 } }
  stem = PenStroke { from: Spot { x: 127.0, y: 70.0 }, to: Spot { x: 127.0, y: 126.0 } }
  expect lay_out("T") == Lettering { pen_radius: 7.0, strokes: [bar, stem] }
}

test "words are further apart than letters, and wrap when the line is full" {
  expect spots("..").map(spot => spot.x) == [113.0, 141.0]
  expect spots(". .").map(spot => spot.x) == [95.5, 158.5]
  expect lay_out("under the oak") == lay_out("under\nthe\noak")
}

test "a line break is kept, and other spacing isn't" {
  expect lay_out("a\nb") != lay_out("a b")
  expect lay_out("  a \t b\r\n\n c\n") == lay_out("A B\nC")
}

test "a clue that can't be drawn is refused" {
  expect lay_out(each("", " \n\t")) fails :blank
  expect lay_out("the café") fails :no_glyph('é')
  expect lay_out("a hippopotamuses") fails :long_word("hippopotamuses")
  expect lay_out("a\n".repeat(8)) fails :long_clue
  expect lay_out("word ".repeat(500)) fails :long_clue
}

test "the longest word and the most lines get the smallest letters" {
  // The letters span 116 units, each stop adds 4 and the pen 2. At 1.6 mm, the box holds 135.
  expect lay_out("hippopotamus....").pen_radius == 1.6
  expect lay_out("hippopotamus.....") fails :long_word(_)
  expect lay_out("a\n".repeat(7)).pen_radius == 1.7
}

table Piece | text: Str {
  wide      | "WM"
  narrow    | "1"
  low       | "Q,"
  word      | "oak "
  space     | " "
  new_line  | "\n"
}

test "every stroke of an accepted clue is drawn, where both eyes can see it" (pieces: List<Piece>) {
  expect_in_view(pieces.map(piece => piece.text).join(""))
}

// Any printable character that the font has, with enough spaces and breaks that most clues fit.
test "every stroke of any printable characters is drawn in view" (codes: List<u8>) {
  var clue = ""
  for code in codes {
    character = Char(u8(' ' + code % 95))
    if font.glyph(character) is not none { clue.push_char(character) }
    if code >= 190 {
      clue.add(if code % 4 == 0 { "\n" } else { " " })
    }
  }

  expect_in_view(clue)
}

test "the tails on the last of each number of lines are in view" {
  clue = "Q,\n".repeat(each(1..8))
  expect lay_out(clue) succeeds
  expect_in_view(clue)
}

fn expect_in_view(clue: Str) {
  lettering = lay_out(clue) catch _ { return }
  glyphs = clue.char_list().filter_map(character => font.glyph(character))
  expect lettering.strokes.size == glyphs.sum(glyph => glyph.strokes.size)

  radius = lettering.pen_radius
  expect radius >= 1.6
  for stroke in lettering.strokes {
    for end in [stroke.from, stroke.to] {
      expect 17.0 <= end.x - radius and end.x + radius <= 237.0
      expect 17.0 <= end.y - radius and end.y + radius <= 184.0
    }
  }
}

// The plain version wraps whole copies of the glyphs, at every height.
//
// Glyphs that stand side by side, as a word or a line. Each is paired with its distance from the
// run's left end.
pub type Run { glyphs: List<(Int, Glyph)> = [], width: Int = 0 }

fn Run.add(edit self, other: Run, gap: Int) {
  start = if @glyphs.is_empty() { 0 } else { @width + gap }
  for (offset, glyph) in other.glyphs { @glyphs.push((start + offset, glyph)) }
  @width = start + other.width
}

// A line break in the clue starts a new line on the page.
fn plain_lay_out(clue: Str) -> Lettering fails Refusal {
  paragraphs = clue.lines().map(line => line.words().map(word => plain_spell(word)))
  if paragraphs.all(words => words.is_empty()) { fail :blank }

  for letter_height in reverse smallest_height..=largest_height {
    lines = plain_wrap(paragraphs, letter_height)
    is_narrow_enough = lines.all(line => fits(line.width, letter_height, box_width))
    if is_narrow_enough and fits(height_of_lines(lines.size), letter_height, box_height) {
      return plain_place(lines, letter_height)
    }
  }

  fail :long_clue
}

fn plain_spell(word: Str) -> Run fails Refusal {
  var run = Run {}
  for character in word.chars {
    glyph = font.glyph(character) else fail :no_glyph(character)
    run.add(Run { glyphs: [(0, glyph)], width: glyph.width }, letter_gap)
  }

  if not fits(run.width, smallest_height, box_width) { fail :long_word(word) }
  run
}

// Puts as many words on each line as fit. A word that's too wide gets a line to itself.
fn plain_wrap(paragraphs: [List<Run>], letter_height: Int) -> List<Run> {
  var lines = List<Run>()
  for words in paragraphs {
    for at, word in words {
      if at > 0
          and edit lines.last() is some(line)
          and fits(line.width + word_gap + word.width, letter_height, box_width) {
        line.add(word, word_gap)
      } else {
        lines.push(word)
      }
    }
  }

  lines
}

pub fn plain_place(lines: [Run], letter_height: Int) -> Lettering {
  unit = F64(letter_height) / 10.0
  var strokes = List<PenStroke>()
  for number, line in lines {
    top = F64(number * (font.cap_height + line_gap)) - F64(height_of_lines(lines.size)) / 2.0
    for (offset, glyph) in line.glyphs {
      left = F64(offset) - F64(line.width) / 2.0
      corner = Spot { x: box_centre.x + left * unit, y: box_centre.y + top * unit }
      for stroke in glyph.strokes {
        strokes.push(PenStroke {
          from: on_page(stroke.from, corner, unit),
          to: on_page(stroke.to, corner, unit),
        })
      }
    }
  }

  Lettering { pen_radius: F64(pen_width) / 2.0 * unit, strokes }
}

test "a clue is laid out or refused as the plain version does it" (pieces: List<Piece>, end: u8) {
  clue = pieces.map(piece => piece.text).join("") + (if end % 8 == 0 { "é" } else { "" })
  expected = plain_lay_out(clue) catch refusal {
    _ = lay_out(clue) catch other {
      expect other == refusal
      return
    }

    panic("the clue wasn't refused")
  }

  expect lay_out(clue) == expected
}

test "a caption has the lines as they're drawn, and their height" {
  expect caption("Under the old oak")
    == Caption { lines: ["UNDER", "THE OLD", "OAK"], letter_height: 35 }
  expect caption("It’s   cold\n\n\tin here")
    == Caption { lines: ["IT'S", "COLD", "IN HERE"], letter_height: 36 }
  expect caption("“4–7—1‘”").lines == ["\"4-7-1'\""]
}

test "drawing a caption's lines at its height gives the clue's strokes" (pieces: List<Piece>) {
  clue = pieces.map(piece => piece.text).join("")
  lettering = lay_out(clue) catch refusal {
    _ = caption(clue) catch other {
      expect other == refusal
      return
    }

    panic("a refused clue has a caption")
  }

  shown = caption(clue)
  expect plain_place(shown.lines.map(line => plain_line(line)), shown.letter_height) == lettering
}

pub fn plain_line(line: Str) -> Run {
  var run = Run {}
  for word in line.split(' ') { run.add(plain_spell(word), word_gap) }
  run
}

test "a caption's height is that of a capital's ink" {
  clue = "T\n".repeat(each(1..8))
  lettering = lay_out(clue)
  stem = lettering.strokes[1]
  ink = stem.to.y - stem.from.y + 2.0 * lettering.pen_radius
  expect (ink - F64(caption(clue).letter_height)).abs() < 0.001
}
