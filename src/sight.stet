// Works out which points in one row of the scene both eyes can see.
//
// The scene lies behind the paper, and has one point for each column of pixels. A point's
// separation is the distance between the two pixels that the eyes see it through. It's 0 at the
// paper and grows with distance, so it also says which of two points is nearer.

pub type Separation = u16 where it >= 1

// A pair straddles its point's column. An odd separation has its extra pixel on the right.
pub fn left_pixel(column: Size, separation: Separation) -> Int { column - Int(separation) / 2 }

pub fn right_pixel(column: Size, separation: Separation) -> Int {
  column + (Int(separation) + 1) / 2
}

// Sets visible[column] to whether both eyes see that column's point.
//
// No line of sight has to be followed. A point is hidden from the left eye just when some point to
// its left reaches as far as its left pixel, and likewise on the right, so one sweep in each
// direction is enough. Each sweep starts just off the paper, which rules out the pixels there.
pub fn mark_visible(separations: [Separation], edit visible: [Bool]) {
  require visible.size == separations.size

  var covered_to = -1
  for column, separation in separations {
    pixel = left_pixel(column, separation)
    visible[column] = pixel > covered_to
    covered_to = max(covered_to, pixel)
  }

  var covered_from: Int = separations.size
  for column, separation in reverse separations {
    pixel = right_pixel(column, separation)
    visible[column] = visible[column] & (pixel < covered_from)
    covered_from = min(covered_from, pixel)
  }
}
