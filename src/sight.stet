// Says which points in one row of the scene both eyes can see, and proves the rules that let
// src/chains.stet find them quickly.
//
// The scene lies behind the paper, and has one point for each column of pixels. A point's
// separation is the distance between the two pixels that the eyes see it through. It's 0 at the
// paper and grows with distance, so it also says which of two points is nearer.

pub type Separation = u16 where it >= 1

// A pair straddles its point's column. An odd separation has its extra pixel on the right.
pub fn left_pixel(column: Size, separation: Separation) -> Int { column - Int(separation) / 2 }

pub fn right_pixel(column: Size, separation: Separation) -> Int {
  claim result - left_pixel(column, separation) == separation
  claim 0 <= (result - column) - (column - left_pixel(column, separation)) <= 1

  column + (Int(separation) + 1) / 2
}

// The slow line-of-sight check, which claims use as the meaning of "visible". An eye sees a point
// if its pixel is on the paper, and the line from there to the point stays in front of the scene at
// every depth on the way.
pub spec fn is_visible(separations: [Separation], column: Int) -> Bool {
  0 <= column < separations.size
    and left_eye_sees(separations, column)
    and right_eye_sees(separations, column)
}

// The lines from the two eyes close in on the point, each by half a column for a step of depth.
pub spec fn left_eye_sees(separations: [Separation], column: Int) -> Bool {
  pixel = column - separations[column] / 2
  pixel >= 0 and every depth in 0..separations[column] { depth < separations[pixel + depth / 2] }
}

pub spec fn right_eye_sees(separations: [Separation], column: Int) -> Bool {
  pixel = column - separations[column] / 2 + separations[column]
  pixel < separations.size
    and every depth in 0..separations[column] { depth < separations[pixel - (depth + 1) / 2] }
}

// No visible point shares its right pixel with a later point, or crosses it.
pub proof fn right_pixels_are_in_order(separations: [Separation], later: Size) {
  require later < separations.size
  claim every column in 0..later {
    if is_visible(separations, column) {
      right_pixel(column, separations[column]) < right_pixel(later, separations[later])
    }
  } by {
    right_rule(separations, column)
  }
}

// The left eye sees a point just when its pixel is on the paper, and beyond those of all the points
// to its left.
pub proof fn left_rule(separations: [Separation], column: Size) {
  require column < separations.size

  spec pixel = left_pixel(column, separations[column])
  claim left_eye_sees(separations, column)
    == (pixel >= 0 and every other in 0..column { left_pixel(other, separations[other]) < pixel })

  if left_eye_sees(separations, column) {
    prove every other in 0..column { left_pixel(other, separations[other]) < pixel } by {
      // This is the greatest depth at which the line of sight is in the other column.
      spec depth = 2 * (other - pixel) + 1
      prove if other >= pixel { depth < separations[pixel + depth / 2] }
    }
  }
}

pub proof fn right_rule(separations: [Separation], column: Size) {
  require column < separations.size

  spec pixel = right_pixel(column, separations[column])
  claim right_eye_sees(separations, column)
    == (pixel < separations.size and every other in column + 1..separations.size {
      right_pixel(other, separations[other]) > pixel
    })

  if right_eye_sees(separations, column) {
    prove every other in column + 1..separations.size {
      right_pixel(other, separations[other]) > pixel
    } by {
      spec depth = 2 * (pixel - other)
      if other <= pixel { right_line_is_clear_at(separations, column, depth) }
    }
  }
}

// Cutting the paper short hides only the points whose right pixels are cut off.
pub proof fn narrower_paper(narrow: [Separation], wide: [Separation], column: Size) {
  require narrow.is_prefix_of(wide), column < narrow.size
  claim is_visible(narrow, column)
    == (is_visible(wide, column) and right_pixel(column, wide[column]) < narrow.size)
}

proof fn right_line_is_clear_at(separations: [Separation], column: Size, depth: Int) {
  require column < separations.size, right_eye_sees(separations, column)
  require 0 <= depth < separations[column]
  claim depth < separations[right_pixel(column, separations[column]) - (depth + 1) / 2]
}
