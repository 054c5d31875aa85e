// Shows that lines which fit the box in the font's units keep their ink on the page.
part of layout

// How far the pen moves on for these characters, with a gap after each.
spec fn advance(characters: [Char]) -> Int {
  claim result >= 0

  if characters.is_empty() { return 0 }
  letter_gap + (font.glyph(characters[0])?.width else 0) + advance(characters[1..])
}

spec fn are_measured(words: [Word]) -> Bool {
  every word in words {
    word.width == advance(word.text.chars.remaining()) - letter_gap
  }
}

// The same for the words from `first` up to `end`.
spec fn span(words: [Word], first: Int, end: Int) -> Int {
  require 0 <= first, end <= words.size
  decreases end - first

  if end <= first {
    0
  } else {
    span(words, first, end - 1) + words[end - 1].width + word_gap
  }
}

proof fn span_grows(words: [Word], first: Int, at: Int, end: Int) {
  require are_measured(words), 0 <= first <= at <= end <= words.size
  claim 0 <= span(words, first, at) <= span(words, first, end)
  decreases end - first

  if end > first { span_grows(words, first, min(at, end - 1), end - 1) }
}

spec fn has_room(span: Int, letter_height: Int, room: Int) -> Bool {
  (span + pen_width) * letter_height <= room * 10
}

// The lines have the first `count` words, each once and in order, and they fit the box.
spec fn is_wrapped(words: [Word], lines: [Line], letter_height: Int, count: Int) -> Bool {
  count == (if lines.is_empty() { 0 } else { lines[lines.size - 1].end })
    and (lines.is_empty()
      or has_room(lines.size * line_pitch - line_gap, letter_height, box_height))
    and every number, line in lines {
      line.first == (if number == 0 { 0 } else { lines[number - 1].end })
        and line.first < line.end <= words.size
        and line.width == span(words, line.first, line.end) - word_gap
        and has_room(line.width, letter_height, box_width)
    }
}

proof fn glyph_is_in_view(
  glyph: Glyph,
  offset: Int,
  line_width: Int,
  number: Size,
  line_count: Size,
  letter_height: LetterHeight,
) {
  require font.are_within(glyph.strokes, glyph.width)
  require 0 <= offset,
    offset + glyph.width <= line_width,
    has_room(line_width, letter_height, box_width)
  require number < line_count,
    has_room(line_count * line_pitch - line_gap, letter_height, box_height)

  spec unit = unit_for(letter_height)
  spec corner = corner_of(offset, line_width, number, line_count, unit)
  claim every stroke in glyph.strokes {
    is_in_view(on_page(stroke.from, corner, unit), unit)
      and is_in_view(on_page(stroke.to, corner, unit), unit)
  }

  prove line_width <= 133, line_count <= 7
}
