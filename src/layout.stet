// Wraps a clue into centred lines, in the largest letters that fit the page.
part proofs/fitting

import ./font { Glyph }
import ./geometry { guide_height, page_height, page_width, side_margin }
import ./lettering {
  Lettering, PenStroke, Spot, letter_gap, on_page, pen_width, unit_for, word_gap,
}

// The box that the ink stays in, in millimetres. Its side margins are wider than half the wall's
// separation, so that both pixels of every letter's points are on the paper.
const box_width = 216
const box_height = 156
const box_centre = Spot { x: F64(page_width) / 2.0, y: 98.0 }

// These are in the font's units.
const line_gap = 5
const line_pitch = font.cap_height + line_gap

// These are in millimetres. The strokes of smaller letters are lost in the speckles.
const smallest_height = 16
const largest_height = 70
type LetterHeight = Int where smallest_height <= it <= largest_height

// What a page shows: its lines as they're drawn, and their capitals' height in millimetres.
pub data Caption { lines: List<Text>, letter_height: Int }

pub type Refusal = blank | no_glyph(Char) | long_word(Text) | long_clue

Refusal is Shown {
  fn text(self) -> Text {
    match self {
      :blank => "the clue is blank"
      :no_glyph(character) =>
        "the font has no {character} (U+{Int(character).hex(4).upper_ascii()})"
      :long_word(word) => "the word {word} is too long to be read on one line"
      :long_clue => "the clue is too long to be read on one page"
    }
  }
}

// Widths are in the font's units.
type Word { text: Str, width: Int, starts_line: Bool }

// A line has the words from `first` up to `end`.
type Line { first: Size, end: Size, width: Int }

type Arrangement { words: List<Word>, lines: List<Line>, letter_height: LetterHeight }

// The pen's ink at this spot is on the paper, well below the guide dots, and far enough from the
// sides for both eyes to see it.
spec fn is_in_view(spot: Spot, radius: F64) -> Bool {
  F64(side_margin) <= spot.x - radius
    and spot.x + radius <= F64(page_width - side_margin)
    and F64(guide_height + 7) <= spot.y - radius
    and spot.y + radius <= F64(page_height)
}

spec fn are_in_view(strokes: [PenStroke], radius: F64) -> Bool {
  every stroke in strokes {
    is_in_view(stroke.from, radius) and is_in_view(stroke.to, radius)
  }
}

// A line break in the clue starts a new line on the page.
pub fn lay_out(clue: Str) -> Lettering fails Refusal {
  claim if succeeds { are_in_view(result.strokes, result.pen_radius) }
  claim if succeeds { 1.6 <= result.pen_radius <= 7.0 }
  claim if succeeds { result.pen_radius == F64(arrange(clue).letter_height) / 10.0 }

  arranged = arrange(clue)
  place(arranged.words, arranged.lines, arranged.letter_height)
}

// Says what `lay_out` draws for this clue.
pub fn caption(clue: Str) -> Caption fails Refusal {
  arranged = arrange(clue)
  lines = arranged.lines.map(line => as_drawn(arranged.words[line.first..line.end]))
  Caption { lines, letter_height: arranged.letter_height }
}

pub proof fn caption_gives_the_height(clue: Str) {
  require caption(clue) succeeds, lay_out(clue) succeeds
  claim F64(caption(clue).letter_height) / 10.0 == lay_out(clue).pen_radius
}

fn as_drawn(words: [Word]) -> Text {
  var text = ""
  for at, word in words {
    if at > 0 { text.push(' ') }
    for character in word.text.chars { text.push_char(font.plain_form(character)) }
  }

  text
}

fn arrange(clue: Str) -> Arrangement fails Refusal {
  claim if succeeds {
    are_measured(result.words)
      and is_wrapped(result.words, result.lines, result.letter_height, result.words.size)
  }

  var words = List<Word>()
  for line in clue.lines() {
    invariant are_measured(words)

    before = words.size
    for text in line.words() {
      words.push(Word { text, width: measure(text), starts_line: words.size == before })
    }
  }

  if words.is_empty() { fail :blank }

  for letter_height in reverse smallest_height..=largest_height {
    lines = wrap(words, letter_height) else continue
    return Arrangement { words, lines, letter_height }
  }

  fail :long_clue
}

fn glyph_for(character: Char) -> Glyph fails Refusal {
  font.glyph(character) else fail :no_glyph(character)
}

fn measure(word: Str) -> Int fails Refusal {
  claim if succeeds { result == advance(word.chars.remaining()) - letter_gap }

  var width = -letter_gap
  for character in word.chars {
    invariant width + advance(_rest.chars.remaining())
      == advance(word.chars.remaining()) - letter_gap

    width += letter_gap + glyph_for(character).width
  }

  if not fits(width, smallest_height, box_width) { fail :long_word(word) }
  width
}

// Whether strokes that span this many units keep their ink within `room` millimetres.
fn fits(span: Int, letter_height: Int, room: Int) -> Bool {
  (span + pen_width) * letter_height <= room * 10
}

fn height_of_lines(line_count: Size) -> Int { line_count * line_pitch - line_gap }

// Puts as many words on each line as fit. Returns none if a word is too wide for the page, or the
// lines are too many.
fn wrap(words: [Word], letter_height: LetterHeight) -> List<Line>? {
  claim if result is some(lines) { is_wrapped(words, lines, letter_height, words.size) }

  var lines = List<Line>()
  for at, word in words {
    if not word.starts_line
        and edit lines.last() is some(line)
        and fits(line.width + word_gap + word.width, letter_height, box_width) {
      line.end = at + 1
      line.width += word_gap + word.width
    } else if fits(word.width, letter_height, box_width)
        and fits(height_of_lines(lines.size + 1), letter_height, box_height) {
      lines.push(Line { first: at, end: at + 1, width: word.width })
    } else {
      return none
    }
  }

  lines
}

fn place(words: [Word], lines: [Line], letter_height: LetterHeight) -> Lettering fails Refusal {
  proved require are_measured(words), is_wrapped(words, lines, letter_height, words.size)
  claim if succeeds { are_in_view(result.strokes, result.pen_radius) }
  claim if succeeds { 1.6 <= result.pen_radius <= 7.0 }
  claim if succeeds { result.pen_radius == F64(letter_height) / 10.0 }

  unit = unit_for(letter_height)
  var drawn = Lettering.new(unit)
  for number, line in lines {
    var offset = 0
    for at in line.first..line.end {
      invariant drawn.pen_radius == unit,
        are_in_view(drawn.strokes, unit),
        offset == span(words, line.first, at)

      proof span_grows(words, line.first, at + 1, line.end)
      for character in words[at].text.chars {
        invariant drawn.pen_radius == unit, are_in_view(drawn.strokes, unit), offset >= 0
        invariant offset + advance(_rest.chars.remaining()) + word_gap - letter_gap
          == span(words, line.first, at + 1)

        glyph = glyph_for(character)
        corner = corner_of(offset, line.width, number, lines.size, unit)
        proof glyph_is_in_view(glyph, offset, line.width, number, lines.size, letter_height)
        drawn.add_glyph(glyph, corner)
        offset += glyph.width + letter_gap
      }

      offset += word_gap - letter_gap
    }
  }

  drawn
}

// Returns the top left corner of a glyph that's `offset` units along line number `number`.
fn corner_of(offset: Int, line_width: Int, number: Size, line_count: Size, unit: F64) -> Spot {
  left = F64(offset) - F64(line_width) / 2.0
  top = F64(number * line_pitch) - F64(height_of_lines(line_count)) / 2.0
  Spot { x: box_centre.x + left * unit, y: box_centre.y + top * unit }
}
