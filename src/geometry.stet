// The page, the reader and the scene behind the paper. Lengths are in millimetres.
import ./sight { Separation, is_visible, left_pixel, right_pixel }

// On its side, this fits both A4 and US Letter paper, with room for a printer's margins.
pub const page_width = 254
pub const page_height = 184

// A white strip above the speckles holds two dots.
pub const guide_height = 12

// Letters keep this far from the paper's sides, which would hide them from one eye.
pub const side_margin = 18

const between_eyes = 63
const eyes_to_paper = 400
const paper_to_wall = 400

// How far the letters stand out from the wall. Much more, and they'd hide their own gaps.
pub const letter_relief = 40

// How far a point of the scene stands out from the wall, toward the reader.
pub type Relief = u8 where it <= letter_relief

// Pixels to the inch. With fewer than 50, the letters' edges are too coarse to read, and 1200 is
// already far finer than an eye can see.
pub type Dpi = Int where 50 <= it <= 1200

// Returns the whole number of pixels that's nearest to a length.
pub fn pixels(length: u16, dpi: Dpi) -> Size { (Int(length) * dpi * 10 + 127) / 254 }

pub fn pixel_length(dpi: Dpi) -> F64 { 25.4 / F64(dpi) }

// Returns how far apart the lines from the two eyes to a point cross the paper, to the nearest
// pixel. That's by similar triangles, which have their tips at the point.
pub fn separation(relief: Relief, dpi: Dpi) -> Separation {
  behind_paper = paper_to_wall - Int(relief)
  numerator = between_eyes * behind_paper * dpi * 10
  denominator = (eyes_to_paper + behind_paper) * 254
  u16((numerator + denominator / 2) / denominator)
}

// The centre of a column's pixel is between the side margins.
spec fn is_between_margins(column: Int, dpi: Dpi) -> Bool {
  10 * side_margin * dpi <= 127 * (2 * column + 1) <= 10 * (page_width - side_margin) * dpi
}

// Between the margins, the paper's sides hide nothing, at any depth.
pub proof fn pair_is_on_the_paper(column: Size, relief: Relief, dpi: Dpi) {
  require is_between_margins(column, dpi)
  claim left_pixel(column, separation(relief, dpi)) >= 0
  claim right_pixel(column, separation(relief, dpi)) < pixels(page_width, dpi)
}

// Nor does anything else hide the flat top of a letter, whatever the rest of its row has.
pub proof fn tops_are_visible(scene: [Separation], column: Size, dpi: Dpi) {
  require scene.size == pixels(page_width, dpi), is_between_margins(column, dpi)
  require every other in scene { other >= separation(letter_relief, dpi) }
  require scene[column] == separation(letter_relief, dpi)
  claim is_visible(scene, column)
}

// The letters stand out from the wall at any resolution, and nothing is nearer than their tops.
pub proof fn letters_are_nearest(relief: Relief, dpi: Dpi) {
  claim separation(letter_relief, dpi) <= separation(relief, dpi) <= separation(0, dpi) by {
    cases relief
  }

  claim separation(letter_relief, dpi) + 3 <= separation(0, dpi)
}
