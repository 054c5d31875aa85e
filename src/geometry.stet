// The page, the reader and the scene behind the paper. Lengths are in millimetres.
import ./sight { Separation }

// On its side, this fits both A4 and US Letter paper, with room for a printer's margins.
pub const page_width = 254
pub const page_height = 184

const between_eyes = 63
const eyes_to_paper = 400
const paper_to_wall = 400

// How far the letters stand out from the wall. Much more, and they'd hide their own gaps.
pub const letter_relief = 40

// How far a point of the scene stands out from the wall, toward the reader.
pub type Relief = u8 where it <= letter_relief

// Pixels to the inch. With fewer than 50, the letters' edges are too coarse to read, and 1200 is
// already far finer than an eye can see.
pub type Dpi = Int where 50 <= it <= 1200

// Returns the whole number of pixels that's nearest to a length.
pub fn pixels(length: u16, dpi: Dpi) -> Size { (Int(length) * dpi * 10 + 127) / 254 }

pub fn pixel_length(dpi: Dpi) -> F64 { 25.4 / F64(dpi) }

// Returns how far apart the lines from the two eyes to a point cross the paper, to the nearest
// pixel. That's by similar triangles, which have their tips at the point.
pub fn separation(relief: Relief, dpi: Dpi) -> Separation {
  behind_paper = paper_to_wall - Int(relief)
  numerator = between_eyes * behind_paper * dpi * 10
  denominator = (eyes_to_paper + behind_paper) * 254
  u16((numerator + denominator / 2) / denominator)
}
