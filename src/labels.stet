// Lays out the two things that a hunt's sheet shows in plain ink: its number and its hint.
import ./font { Glyph }
import ./geometry { guide_height, page_height, page_width }
import ./lettering {
  Lettering, PenStroke, Spot, letter_gap, on_page, pen_width, unit_for, word_gap,
}

// A page's number is 6 mm tall, and halfway down the white strip at its left.
const number_unit = unit_for(6)

const number_corner = Spot {
  x: 4.0,
  y: (F64(guide_height) - F64(font.cap_height) * number_unit) / 2.0,
}

pub fn lay_out_number(number: Size) -> Lettering {
  var drawn = Lettering.new(number_unit), corner = number_corner
  for digit in "{number}".chars {
    glyph = font.glyph(digit) else panic("the font has every digit")
    drawn.add_glyph(glyph, corner)
    corner.x += F64(glyph.width + letter_gap) * number_unit
  }

  drawn
}

// A hint's ink starts 2 mm below the picture, and is 4 mm tall if there's room.
const hint_top = page_height + 2
const largest_hint_unit = unit_for(4)

// The pen's ink at this spot is from 2 to 6.4 mm under the picture, and between its sides. That's
// to within a micron, for rounding. The narrowest margin, on A4, is 13 mm.
spec fn is_in_margin(spot: Spot, radius: F64) -> Bool {
  -0.001 <= spot.x - radius
    and spot.x + radius <= F64(page_width) + 0.001
    and F64(page_height) + 1.999 <= spot.y - radius
    and spot.y + radius <= F64(page_height) + 6.401
}

spec fn are_in_margin(strokes: [PenStroke], radius: F64) -> Bool {
  every stroke in strokes {
    is_in_margin(stroke.from, radius) and is_in_margin(stroke.to, radius)
  }
}

// Centres the hint on one line, which is never wider than the picture.
pub fn lay_out_hint(hint: Str) -> Lettering {
  claim are_in_margin(result.strokes, result.pen_radius)

  var glyphs = List<(Int, Glyph)>(), next_offset = 0, width = 0
  for character in hint.chars {
    invariant 0 <= width <= next_offset

    // No glyph reaches past the width that the hint will be sized for.
    invariant every (offset, glyph) in glyphs {
      0 <= offset and offset + glyph.width <= width and font.are_within(glyph.strokes, glyph.width)
    }

    if character == ' ' {
      next_offset = width + word_gap
    } else {
      glyph = font.hint_glyph(character) else panic("a hint has only blanks and drawn characters")
      glyphs.push((next_offset, glyph))
      width = next_offset + glyph.width
      next_offset = width + letter_gap
    }
  }

  unit = hint_unit(width)
  var drawn = Lettering.new(unit)
  for (offset, glyph) in glyphs {
    proof glyph_is_in_margin(glyph, offset, width)
    drawn.add_glyph(glyph, hint_corner(offset, width, unit))
  }

  drawn
}

fn hint_unit(width: Int) -> F64 {
  min(largest_hint_unit, F64(page_width) / F64(width + pen_width))
}

// Returns the top left corner of a glyph that's `offset` units along a hint.
fn hint_corner(offset: Int, width: Int, unit: F64) -> Spot {
  left = F64(offset) - F64(width) / 2.0
  Spot { x: F64(page_width) / 2.0 + left * unit, y: F64(hint_top) + unit }
}

proof fn glyph_is_in_margin(glyph: Glyph, offset: Int, width: Int) {
  require font.are_within(glyph.strokes, glyph.width)
  require 0 <= offset, offset + glyph.width <= width, width + pen_width <= Int.max_value()

  spec unit = hint_unit(width)
  spec corner = hint_corner(offset, width, unit)
  claim every stroke in glyph.strokes {
    is_in_margin(on_page(stroke.from, corner, unit), unit)
      and is_in_margin(on_page(stroke.to, corner, unit), unit)
  }
}
