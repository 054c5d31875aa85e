// Puts the font's glyphs on the page, at any size.
//
// Glyphs and gaps are measured in the font's units, and a `unit` is the length of one in
// millimetres. The pen's radius is one unit, so its ink reaches that far past each stroke. A
// capital's strokes span eight units, which makes its ink ten units tall. That's its letter height.
import ./font { Glyph }

// These are in the font's units. Gaps are between the middles of strokes, and not their edges.
pub const pen_width = 2
pub const letter_gap = 4
pub const word_gap = 9

// A place on the page, in millimetres from its top left corner.
pub data Spot { x: F64, y: F64 }
pub data PenStroke { from: Spot, to: Spot }
pub data Lettering { pen_radius: F64, strokes: List<PenStroke> }

pub fn unit_for(letter_height: Int) -> F64 { F64(letter_height) / 10.0 }

pub fn Lettering.new(unit: F64) -> Lettering { Lettering { pen_radius: unit, strokes: [] } }

// `corner` is the top left of the glyph's strokes.
pub fn Lettering.add_glyph(edit self, glyph: Glyph, corner: Spot) {
  unit = @pen_radius
  for stroke in glyph.strokes {
    @strokes.push(PenStroke {
      from: on_page(stroke.from, corner, unit),
      to: on_page(stroke.to, corner, unit),
    })
  }
}

pub fn on_page(point: font.Point, corner: Spot, unit: F64) -> Spot {
  Spot { x: corner.x + F64(point.x) * unit, y: corner.y + F64(point.y) * unit }
}
