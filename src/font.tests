const drawable = `ABCDEFGHIJKLMNOPQRSTUVWXYZ0123456789.,:;!?'"-+=/()<>`

test "a glyph, worked by hand" {
  bar = Stroke { from: Point { x: 0, y: 0 }, to: Point { x: 6, y: 0 } }
  stem = Stroke { from: Point { x: 3, y: 0 }, to: Point { x: 3, y: 8 } }
  expect glyph('T') == Glyph { width: 6, strokes: [bar, stem] }
}

test "every outline is made of lines between two-digit points, and starts at the left" {
  for character in drawable.chars {
    paths = outline(character) else panic("no outline for {character}")
    for path in paths.split(',') {
      expect path.words().count() >= 2
      expect path.words().all(point => point.size == 2 and point.bytes.all(b => b.is_digit()))
    }

    expect paths.words().any(point => point.starts_with("0"))
  }
}

test "no two characters look the same" {
  for a in drawable.chars {
    for b in drawable.chars { expect (glyph(a) == glyph(b)) == (a == b) }
  }
}

test "small letters and curly quotes are drawn as their plain forms" {
  expect glyph('q') == glyph('Q') and glyph('’') == glyph('\'') and glyph('—') == glyph('-')
}

test "other characters have no glyph" { expect glyph(each(' ', '\n', 'é', '~', '宝')) is none }

test "only a hint has blanks, and they look like nothing else" {
  expect glyph('_') is none and hint_glyph('_') is not none
  for character in drawable.chars {
    expect hint_glyph(character) == glyph(character) and glyph(character) != hint_glyph('_')
  }
}
