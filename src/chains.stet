// Links the visible pairs of one row into chains, and gives each chain one colour.
//
// No two visible pairs share a right pixel. So each pixel has at most one link, to a pixel on its
// left, and chains never have to be merged or relinked.
//
// The links are found a block at a time, and only near the points that differ from the last row's.
part proofs/lanes, proofs/stale, proofs/links, proofs/painting

import masks
import ./blocks { Block, lanes, load, store }
import ./geometry { Relief, letter_relief }
import ./sight { Separation, is_visible, left_pixel, right_pixel }
import ./speckles

// A point's lift is how much smaller its separation is than the wall's. With lifts up to this, all
// the numbers below fit in a byte. The letters' is 78 at 1200 dpi.
const largest_lift = 120
type Lift = Int where 0 <= it <= largest_lift
type Reach = Int where 0 <= it <= largest_lift / 2

// The lists have this many columns of bare wall before the paper, and a block of it afterward.
const margin = 2 * lanes

const unlinked = 255

// The chains of one row. It's reused for the next, so that a page needs no more memory than a row.
pub type Chains {
  pub readonly width: Size,
  pub readonly wall: Separation,
  highest: Lift,
  lift_by_relief: Block,

  // The row is bare wall from this column on.
  ink_end: Size,

  // These have an item for each column. A mark is twice the column's lift, with 2 more if the
  // wall's separation is odd, and 1 more if the left eye can't see the point.
  lifts: List<u8>,
  marks: List<u8>,

  // For each pixel, the lift of the visible pair whose right pixel it is. It's kept at the column
  // in which the right eye would see the wall through that pixel.
  links: List<u8>,

  // This has room for the start of every block whose links may have changed.
  stale: List<u32>,
}
  claim @has_its_sizes(), @has_its_lifts()

  // No mark or link is left over from an earlier row.
  claim has_marks(@lifts, @marks, @wall, reach_of(@highest), [])
  claim has_links(@marks, @links, @wall, reach_of(@highest), [])
  claim has_short_links(@links, @wall, @highest)

  // Exactly the hidden points are left out, and no link has broken another.
  claim has_every_link(@separations(), @distances())
  claim has_no_other_link(@separations(), @distances())

spec fn Chains.has_its_sizes(self) -> Bool {
  size = margin + @width + lanes
  @width % lanes == 0
    and @lifts.size == size
    and @marks.size == size
    and @links.size == size
    and @stale.size == size / lanes
}

spec fn Chains.has_its_lifts(self) -> Bool {
  @highest < @wall
    and @ink_end <= @width
    and @lift_by_relief[0] == 0
    and (every relief in 0..=letter_relief { @lift_by_relief[relief] <= @highest })
    and every at, lift in @lifts {
      lift <= if margin <= at < margin + @ink_end { @highest } else { 0 }
    }
}

// The separation that `Chains.new` was given for a relief.
pub spec fn Chains.separation_for(self, relief: Relief) -> Int { @wall - @lift_by_relief[relief] }

pub spec fn Chains.separations(self) -> List<Separation> { separations_of(@lifts, @wall) }

// How far to the left of each pixel the one before it in its chain is, or 0 if it starts one.
pub spec fn Chains.distances(self) -> List<u16> { distances_of(@links, @wall) }

// Every visible pair is linked.
pub spec fn has_every_link(separations: [Separation], distances: [u16]) -> Bool {
  every column, separation in separations {
    if is_visible(separations, column) { distances[right_pixel(column, separation)] == separation }
  }
}

// Every link is that of a visible pair.
pub spec fn has_no_other_link(separations: [Separation], distances: [u16]) -> Bool {
  every pixel, distance in distances {
    column = pixel - (distance + 1) / 2
    distance == 0 or (is_visible(separations, column) and separations[column] == distance)
  }
}

// Starts with a row of bare wall, which is at relief 0.
pub fn Chains.new(width: Size, separation_by_relief: [Separation; letter_relief + 1]) -> Chains {
  require width % lanes == 0
  require separation_by_relief.all(it => 0 <= separation_by_relief[0] - it <= largest_lift)
  claim result.width == width
  claim every relief: Relief {
    result.separation_for(relief) == separation_by_relief[relief]
  }

  wall = separation_by_relief[0]
  var lift_by_relief = [u8(0); lanes], highest: Lift = 0
  for relief, separation in separation_by_relief {
    lift_by_relief[relief] = u8(wall - separation)
    highest = max(highest, Int(wall - separation))
  }

  size = margin + width + lanes
  lifts = List.filled(size, u8(0))
  marks = List.filled(size, u8(2 * (wall % 2)))
  var links = List.filled(size, u8(0))
  links[..min(margin + wall / 2, size)].fill(unlinked)
  proof bare_wall_is_linked(lifts, marks, links, wall, reach_of(highest))
  proof links_are_the_visible_pairs(lifts, marks, links, wall, highest)
  Chains {
    width,
    wall,
    highest,
    lift_by_relief,
    ink_end: 0,
    lifts,
    marks,
    links,
    stale: List.filled(size / lanes, 0),
  }
}

inline fn link_at(pixel: Int, wall: Int) -> Int { margin + pixel - (wall + 1) / 2 }

// A line of sight moves one column for two steps of lift, so it crosses at most this many.
inline fn reach_of(highest: Lift) -> Reach { (highest + 1) / 2 }

// Returns a pixel from which every one is linked as on a bare wall.
pub inline fn Chains.bare_from(self) -> Size {
  claim result >= @wall
  claim every pixel, distance in @distances() { pixel < result or distance == @wall }

  prove every pixel in max(Int(@wall), @ink_end + reach_of(@highest) + (@wall + 1) / 2)..@width {
    @links[link_place(pixel, @wall)] == 0
  } by {
    no_shadow(@lifts, link_place(pixel, @wall), reach_of(@highest))
  }

  max(Int(@wall), @ink_end + reach_of(@highest) + (Int(@wall) + 1) / 2)
}

// Replaces the chains with those of another row, which is bare wall after these reliefs.
pub simd fn Chains.relink(edit self, reliefs: [Relief]) {
  require reliefs.size <= @width, reliefs.size % lanes == 0
  claim every relief: Relief { @separation_for(relief) == (old self).separation_for(relief) }
  claim every column, separation in @separations() {
    separation == @separation_for(if column < reliefs.size { reliefs[column] } else { 0 })
  }

  // One more block covers the reach of the last change.
  reach = reach_of(@highest)
  end = min(max(reliefs.size, @ink_end) + lanes, @width)
  count = replace_lifts(reliefs, @lift_by_relief, reach, edit @lifts[..margin + end], edit @stale)
  @ink_end = reliefs.size

  // A block's links depend on the next block's marks, so all the marks come first.
  stale = @stale[..count]
  redo_marks(@lifts, @wall, reach, stale, edit @marks)
  proof other_links_stay(old @lifts, @lifts, old @marks, @marks, @links, @wall, reach, stale)
  redo_links(@marks, @wall, reach, stale, edit @links)
  proof links_are_the_visible_pairs(@lifts, @marks, @links, @wall, @highest)
}

inline fn redo_marks(lifts: [u8], wall: Separation, reach: Reach, stale: [u32], edit marks: [u8]) {
  proved require marks.size == lifts.size, are_blocks(stale, marks.size - lanes)
  proved require every lift in lifts { lift <= largest_lift }
  proved require has_marks(lifts, marks, wall, reach, stale)
  claim has_marks(lifts, marks, wall, reach, [])

  for done, at in stale {
    invariant has_marks(lifts, marks, wall, reach, stale[done..])

    block = look_from_left(lifts[at - lanes..at + lanes], u8(wall % 2), reach)
    store(edit marks, at, block)
    prove every other in at..at + lanes {
      marks[other] == mark_for(lifts, other, wall % 2, reach)
    } by {
      same_shadow(lifts, other, lifts[at - lanes..at + lanes], other - at + lanes, reach)
    }
  }
}

inline fn redo_links(marks: [u8], wall: Separation, reach: Reach, stale: [u32], edit links: [u8]) {
  proved require links.size == marks.size, are_blocks(stale, links.size - lanes)
  proved require every at in lanes..marks.size { marks[at] >= 2 * (wall % 2) }
  proved require has_links(marks, links, wall, reach, stale)
  claim has_links(marks, links, wall, reach, [])

  for done, at in stale {
    invariant has_links(marks, links, wall, reach, stale[done..])

    first_left_pixel = Int(at) - margin - Int(wall) / 2
    block = look_from_right(marks[at..at + 2 * lanes], u8(wall % 2), reach, first_left_pixel)
    store(edit links, at, block)
  }
}

// Lists the blocks that are within `reach` of a lift that changed, and returns how many there are.
inline fn replace_lifts(
  reliefs: [Relief],
  lift_by_relief: Block,
  reach: Reach,
  edit lifts: [u8],
  edit stale: [u32],
) -> Size {
  require reliefs.size % lanes == 0, lifts.size % lanes == 0, lifts.size >= margin + reliefs.size
  claim every at, lift in lifts {
    lift
      == if at < margin { (old lifts)[at] } else { lift_at(reliefs, lift_by_relief, at - margin) }
  }

  claim result <= stale.size, are_blocks(stale[..result], lifts.size)
  claim lists_changes(old lifts, lifts, reach, lifts.size, stale[..result])

  first_lanes = (u64(1) << reach) - 1
  last_lanes = ~(~u64(0) >> reach)

  // The changes in a block settle whether the one before it is stale.
  var count: Size = 0, changes: u64 = 0, nearby: u64 = 0
  for block in 0..(lifts.size - margin) / lanes {
    invariant every at, lift in lifts {
      is_done = margin <= at < margin + lanes * block
      lift == if is_done { lift_at(reliefs, lift_by_relief, at - margin) } else { (old lifts)[at] }
    }

    invariant every at in lanes..lanes + lanes * block {
      is_same_near(old lifts, lifts, at, reach) or is_listed(stale[..count], at)
    }

    // `changes` has the last block's changes, and `nearby` those that reach it from there or
    // before.
    invariant every at in lanes + lanes * block..margin + lanes * block {
      if lifts[at] != (old lifts)[at] { has_bit(changes, at - lanes - lanes * block) }
    }

    invariant every at in lanes + lanes * block - reach..margin + lanes * block {
      if lifts[at] != (old lifts)[at] { nearby != 0 }
    }

    at = margin + lanes * block
    var new = [u8(0); lanes]
    if block < reliefs.size / lanes {
      for k in 0..lanes { new[k] = lift_by_relief[reliefs[lanes * block + k]] }
    }

    previous = load(lifts, at)
    store(edit lifts, at, new)
    next_changes = masks.bitmask_x64(k => new[k] != previous[k])

    stale[count] = u32(at - lanes)
    count += Int((nearby | (next_changes & first_lanes)) != 0)
    nearby = next_changes | (changes & last_lanes)
    changes = next_changes
  }

  stale[count] = u32(lifts.size - lanes)
  count + Int(nearby != 0)
}

// Returns the marks for the second of two blocks of lifts.
//
// A point is hidden from the left eye just when some point to its left reaches as far as its left
// pixel. That takes two more steps of lift for each column between them, so each point casts a
// shadow that falls by two in each column. Two lifts share each left pixel, and the lower one
// counts.
inline fn look_from_left(lifts: [u8], odd: u8, reach: Reach) -> Block {
  require lifts.size == 2 * lanes, odd <= 1
  proved require every lift in lifts { lift <= largest_lift }
  claim every k in 0..lanes { result[k] == mark_for(lifts, lanes + k, odd, reach) }

  var shadows = [i8(-2); lanes]
  for back in reverse 1..reach + 1 {
    invariant every k in 0..lanes {
      shadows[k] == shadow(lifts, lanes + k - back + 1, reach + 1 - back)
    }

    others = load(lifts, lanes - back)
    for k in 0..lanes { shadows[k] = max(shadows[k], i8.wrap(others[k])) -% 2 }
  }

  even = 1 - odd
  var marks = load(lifts, lanes)
  for k in 0..lanes {
    lower_lift = i8.wrap(((marks[k] +% even) & 254) -% even)
    marks[k] = ((marks[k] +% odd) <<% 1) | (if shadows[k] >= lower_lift { 1 } else { 0 })
  }

  marks
}

// Returns the links for the first of two blocks of marks. `first_left_pixel` is the pixel that the
// first lane would be linked to on a bare wall.
//
// This follows the right eye's line of sight through each pixel, from the wall toward the reader,
// and keeps the last point that it meets. At each step, the line is one column further right, and
// passes the marks up to `top`. A higher point is met on its side, which gives `top` itself. That's
// odd, so it links nothing, like a point that the left eye can't see.
inline fn look_from_right(marks: [u8], odd: u8, reach: Reach, first_left_pixel: Int) -> Block {
  require marks.size == 2 * lanes, odd <= 1
  proved require every mark in marks { mark >= 2 * odd }
  claim every k in 0..lanes {
    result[k] == link_for(marks, k, odd, reach, first_left_pixel + k)
  }

  var seen = load(marks, 0), tops = [u8(3); lanes]
  for k in 0..lanes { seen[k] = min(seen[k], tops[k]) }
  for step in 1..reach + 1 {
    invariant every k in 0..lanes {
      tops[k] == 4 * step - 1 and seen[k] == mark_seen(marks, k, step - 1)
    }

    others = load(marks, step)
    for k in 0..lanes {
      is_met = others[k] > tops[k]
      tops[k] = tops[k] +% 4
      seen[k] = if is_met { min(others[k], tops[k]) } else { seen[k] }
    }
  }

  // A left pixel that's off the paper links nothing either.
  off_paper = u8((-first_left_pixel).clamp(0, 255))
  var links = [u8(0); lanes]
  for k in 0..lanes {
    lift = (seen[k] >> 1) -% odd
    links[k] = if ((seen[k] & 1) == 0) & (lift +% u8(k) >= off_paper) { lift } else { unlinked }
  }

  links
}

// Takes noise for a row or for its first pixels, and spreads the colour of each chain's first pixel
// along that chain.
pub simd fn Chains.paint(self, edit colours: [u8]) {
  require colours.size <= @width
  claim pairs_match(@separations(), colours)
  claim keeps_other_noise(@distances(), old colours, colours)
  claim if speckles.are_colours(old colours) { speckles.are_colours(colours) } by {
    no_new_colours(@distances(), old colours, colours)
  }

  claim is_painted(@distances(), old colours, colours, colours.size)

  wall = Int(@wall)
  highest = @highest
  end = colours.size

  // A whole block can be painted at once if all of its links lead to pixels before it.
  has_blocks = wall - highest >= lanes and wall + lanes <= end

  // Before the wall's first pair, only ink at the very edge of the paper makes any links.
  before = load(@links, link_at(wall, wall) - lanes)
  has_early_links = highest > lanes or masks.bitmask_x64(k => before[k] != unlinked) != 0
  first = if has_early_links { wall - highest } else { wall }
  spec distances = @distances()
  prove every pixel in 0..min(first, end) { distances[pixel] == 0 }
  for pixel in first..(if has_blocks { wall } else { end }) {
    invariant is_painted(distances, old colours, colours, pixel)

    lift = @links[link_at(pixel, @wall)]
    if lift != unlinked { colours[pixel] = colours[pixel - wall + lift] }
  }

  if not has_blocks { return }

  // The last block overlaps the one before it, and gives those pixels the same colours again.
  links = @links[link_at(wall, @wall)..link_at(end, @wall)]
  last = end - wall - lanes
  spec var done = wall
  for left in 0..last by lanes {
    invariant done == wall + left, is_painted(distances, old colours, colours, done)

    spec earlier = colours
    paint_block(load(links, left), wall, highest, left, edit colours)
    proof block_is_painted(
      distances,
      old colours,
      earlier,
      colours,
      load(links, left),
      wall,
      highest,
      left,
      done,
    )
    spec done += lanes
  }

  spec earlier = colours
  paint_block(load(links, last), wall, highest, last, edit colours)
  proof block_is_painted(
    distances,
    old colours,
    earlier,
    colours,
    load(links, last),
    wall,
    highest,
    last,
    done,
  )
}

// Both pixels of every visible pair are the same colour.
spec fn pairs_match(separations: [Separation], colours: [u8]) -> Bool {
  every column, separation in separations {
    if right_pixel(column, separation) < colours.size and is_visible(separations, column) {
      colours[left_pixel(column, separation)] == colours[right_pixel(column, separation)]
    }
  }
}

// No other pixel loses its own noise, so a hidden point ties nothing together.
spec fn keeps_other_noise(distances: [u16], noise: [u8], colours: [u8]) -> Bool {
  every pixel, colour in colours { distances[pixel] != 0 or colour == noise[pixel] }
}

// Paints the block that a bare wall would copy from `left`. Its links lead to the pixels from there
// to a block past the highest lift, which two blocks cover, or at most three.
inline fn paint_block(links: Block, wall: Size, highest: Lift, left: Size, edit colours: [u8]) {
  proved require every k in 0..lanes { links[k] == unlinked or links[k] <= highest }
  claim is_block_copied(old colours, colours, links, wall, left)

  near = load(colours, left)
  far = load(colours, left + highest)
  var painted = load(colours, left + wall), sources = [u8(0); lanes]
  for k in 0..lanes {
    source = links[k] +% u8(k)
    sources[k] = if source < lanes { near[source & 63] } else { far[(source -% u8(highest)) & 63] }
  }

  if highest > lanes {
    middle = load(colours, left + lanes)
    for k in 0..lanes {
      source = (links[k] +% u8(k)) -% lanes
      sources[k] = if source < lanes { middle[source & 63] } else { sources[k] }
    }
  }

  for k in 0..lanes {
    painted[k] = if links[k] == unlinked { painted[k] } else { sources[k] }
  }

  store(edit colours, left + wall, painted)
}
