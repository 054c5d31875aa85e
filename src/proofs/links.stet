// Shows that the marks and links say just what the line-of-sight check in src/sight.stet does.
part of chains

// The lifts are those of these separations, with bare wall on both sides.
spec fn are_lifts_of(separations: [Separation], lifts: [u8], wall: Int, reach: Int) -> Bool {
  lifts.size == margin + separations.size + lanes
    and 0 <= reach <= largest_lift / 2
    and (every column, separation in separations { separation == wall - lifts[margin + column] })
    and every at, lift in lifts {
      lift <= if margin <= at < margin + separations.size { 2 * reach } else { 0 }
    }
}

// Where a pixel's link is kept.
spec fn link_place(pixel: Int, wall: Int) -> Int { margin + pixel - (wall + 1) / 2 }

proof fn shadow_is_highest(lifts: [u8], at: Int, count: Int, level: Int) {
  require 0 <= count <= at <= lifts.size, level >= -1
  claim (shadow(lifts, at, count) < level)
    == every other in at - count..at { lifts[other] - 2 * (at - other) < level }

  if count > 0 { shadow_is_highest(lifts, at - 1, count - 1, level + 2) }
}

// A mark is even just when its point's left pixel is beyond those of all the points to its left.
proof fn mark_is_left_rule(
  separations: [Separation],
  lifts: [u8],
  wall: Int,
  reach: Int,
  column: Size,
) {
  require are_lifts_of(separations, lifts, wall, reach), column < separations.size

  spec pixel = left_pixel(column, separations[column])
  claim (pixel >= 0 and mark_for(lifts, margin + column, wall % 2, reach) % 2 == 0)
    == sight.left_eye_sees(separations, column)

  spec at = margin + column
  spec even = 1 - wall % 2
  spec level = (lifts[at] + even) / 2 * 2 - even
  sight.left_rule(separations, column)
  shadow_is_highest(lifts, at, reach, level)
}

// A line of sight from the right eye stops at a point just when no later one reaches its pixel.
proof fn last_met_is_right_rule(
  separations: [Separation],
  lifts: [u8],
  marks: [u8],
  wall: Int,
  reach: Int,
  column: Size,
) {
  require are_lifts_of(separations, lifts, wall, reach), column < separations.size
  require marks.size == lifts.size, has_marks(lifts, marks, wall, reach, [])

  spec pixel = right_pixel(column, separations[column])
  spec step = (lifts[margin + column] + wall % 2) / 2
  claim link_place(pixel, wall) == margin + column - step
  claim (pixel < separations.size and last_met(marks, margin + column - step, reach) == step)
    == sight.right_eye_sees(separations, column)

  sight.right_rule(separations, column)
}

// The links are those of the visible pairs, and no others.
proof fn links_are_the_visible_pairs(
  lifts: [u8],
  marks: [u8],
  links: [u8],
  wall: Separation,
  highest: Lift,
) {
  require lifts.size == marks.size == links.size, lifts.size >= margin + lanes, highest < wall
  require every at, lift in lifts {
    lift <= if margin <= at < lifts.size - lanes { highest } else { 0 }
  }

  require has_marks(lifts, marks, wall, reach_of(highest), [])
  require has_links(marks, links, wall, reach_of(highest), [])
  claim has_short_links(links, wall, highest)
  claim has_every_link(separations_of(lifts, wall), distances_of(links, wall))
  claim has_no_other_link(separations_of(lifts, wall), distances_of(links, wall))

  spec separations = separations_of(lifts, wall)
  spec distances = distances_of(links, wall)
  spec reach = reach_of(highest)
  prove every at in lanes..links.size - lanes {
    if links[at] != unlinked {
      links[at] <= highest and is_link_of_a_pair(separations, wall, at, links[at])
    }
  } by {
    link_is_visible(separations, lifts, marks, wall, reach, at)
  }

  prove every column, separation in separations {
    if is_visible(separations, column) { distances[right_pixel(column, separation)] == separation }
  } by {
    visible_is_linked(separations, lifts, marks, wall, reach, column)
  }
}

spec fn is_link_of_a_pair(separations: [Separation], wall: Int, at: Int, lift: Int) -> Bool {
  column = at - margin + (lift + wall % 2) / 2
  pixel = at - margin + (wall + 1) / 2
  pixel >= separations.size
    or (is_visible(separations, column) and separations[column] == wall - lift)
}

proof fn visible_is_linked(
  separations: [Separation],
  lifts: [u8],
  marks: [u8],
  wall: Int,
  reach: Int,
  column: Size,
) {
  require are_lifts_of(separations, lifts, wall, reach), is_visible(separations, column)
  require marks.size == lifts.size, has_marks(lifts, marks, wall, reach, [])

  spec at = link_place(right_pixel(column, separations[column]), wall)
  claim lanes <= at < lifts.size - lanes
  claim link_for(marks, at, wall % 2, reach, at - margin - wall / 2) == lifts[margin + column]

  mark_is_left_rule(separations, lifts, wall, reach, column)
  last_met_is_right_rule(separations, lifts, marks, wall, reach, column)
}

proof fn link_is_visible(
  separations: [Separation],
  lifts: [u8],
  marks: [u8],
  wall: Int,
  reach: Int,
  at: Int,
) {
  require are_lifts_of(separations, lifts, wall, reach), wall >= 1
  require marks.size == lifts.size, has_marks(lifts, marks, wall, reach, [])
  require lanes <= at < lifts.size - lanes

  spec link = link_for(marks, at, wall % 2, reach, at - margin - wall / 2)
  claim if link != unlinked {
    link == lifts[at + last_met(marks, at, reach)]
      and is_link_of_a_pair(separations, wall, at, link)
  }

  spec step = last_met(marks, at, reach)
  spec column = at + step - margin
  if link != unlinked and 0 <= column < separations.size {
    mark_is_left_rule(separations, lifts, wall, reach, column)
    last_met_is_right_rule(separations, lifts, marks, wall, reach, column)
  }
}

// Each link leads to a pixel on the paper, and is no shorter than the highest lift makes it.
spec fn has_short_links(links: [u8], wall: Int, highest: Int) -> Bool {
  every at in lanes..links.size - lanes {
    links[at] == unlinked or (links[at] <= highest and at - margin - wall / 2 + links[at] >= 0)
  }
}

spec fn separations_of(lifts: [u8], wall: Separation) -> List<Separation> {
  require lifts.size >= margin + lanes, every lift in lifts { lift < wall }

  List.filled_by(lifts.size - margin - lanes, column => wall - u16(lifts[margin + column]))
}

spec fn distances_of(links: [u8], wall: Separation) -> List<u16> {
  require links.size >= margin + lanes

  List.filled_by(links.size - margin - lanes, pixel => {
    at = link_place(pixel, wall)
    if at < lanes or links[at] == unlinked { 0 } else { u16(max(wall - links[at], 0)) }
  })
}
