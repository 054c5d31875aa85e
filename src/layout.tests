// A full stop is one stroke, so this says where each one of a clue ended up.
fn spots(clue: Str) -> List<Spot> { lay_out(clue).strokes.map(stroke => stroke.from) }

test "a short clue is centred, in the largest letters" {
  bar = PenStroke { from: Spot { x: 106.0, y: 70.0 }, to: Spot { x: 148.0, y: 70.0 } }
  stem = PenStroke { from: Spot { x: 127.0, y: 70.0 }, to: Spot { x: 127.0, y: 126.0 } }
  expect lay_out("T") == Lettering { pen_radius: 7.0, strokes: [bar, stem] }
}

test "words are further apart than letters, and wrap when the line is full" {
  expect spots("..").map(spot => spot.x) == [113.0, 141.0]
  expect spots(". .").map(spot => spot.x) == [95.5, 158.5]
  expect lay_out("under the oak") == lay_out("under\nthe\noak")
}

test "a line break is kept, and other spacing isn't" {
  expect lay_out("a\nb") != lay_out("a b")
  expect lay_out("  a \t b\r\n\n c\n") == lay_out("A B\nC")
}

test "a clue that can't be drawn is refused" {
  expect lay_out(each("", " \n\t")) fails :blank
  expect lay_out("the café") fails :no_glyph('é')
  expect lay_out("a hippopotamuses") fails :long_word("hippopotamuses")
  expect lay_out("a\n".repeat(8)) fails :long_clue
  expect lay_out("word ".repeat(500)) fails :long_clue
}

test "the longest word and the most lines get the smallest letters" {
  // The letters span 116 units, each stop adds 4 and the pen 2. At 1.6 mm, the box holds 135.
  expect lay_out("hippopotamus....").pen_radius == 1.6
  expect lay_out("hippopotamus.....") fails :long_word(_)
  expect lay_out("a\n".repeat(7)).pen_radius == 1.7
}

table Piece | text: Str {
  wide      | "WM"
  narrow    | "1"
  low       | "Q,"
  word      | "oak "
  space     | " "
  new_line  | "\n"
}

test "every stroke of an accepted clue is drawn, where both eyes can see it" (pieces: List<Piece>) {
  clue = pieces.map(piece => piece.text).join("")
  lettering = lay_out(clue) catch _ { return }
  glyphs = clue.char_list().filter_map(character => font.glyph(character))
  expect lettering.strokes.size == glyphs.sum(glyph => glyph.strokes.size)

  radius = lettering.pen_radius
  expect radius >= 1.6
  for stroke in lettering.strokes {
    for end in [stroke.from, stroke.to] {
      expect 17.0 <= end.x - radius and end.x + radius <= 237.0
      expect 17.0 <= end.y - radius and end.y + radius <= 184.0
    }
  }
}
