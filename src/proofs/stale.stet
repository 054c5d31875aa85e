// Shows that redoing only the stale blocks leaves every mark and link as if all had been redone.
part of chains

// Whether the block that has `at` is in the list.
spec fn is_listed(blocks: [u32], at: Int) -> Bool {
  any start in blocks { start <= at < start + lanes }
}

spec fn are_blocks(blocks: [u32], end: Int) -> Bool {
  every start in blocks {
    start % lanes == 0 and lanes <= start and start + lanes <= end
  }
}

spec fn is_same_near(before: [u8], after: [u8], at: Int, reach: Int) -> Bool {
  require before.size == after.size

  every other in max(at - reach, 0)..min(at + reach + 1, after.size) {
    after[other] == before[other]
  }
}

// Every mark is right, apart from those in the stale blocks. The block after the paper keeps a bare
// wall's marks, since no link needs to know whether the left eye sees it.
spec fn has_marks(lifts: [u8], marks: [u8], wall: Int, reach: Int, stale: [u32]) -> Bool {
  require marks.size == lifts.size, 0 <= reach <= lanes

  every at in lanes..marks.size {
    if at < marks.size - lanes {
      marks[at] == mark_for(lifts, at, wall % 2, reach) or is_listed(stale, at)
    } else {
      marks[at] == 2 * (wall % 2)
    }
  }
}

spec fn has_links(marks: [u8], links: [u8], wall: Int, reach: Int, stale: [u32]) -> Bool {
  require links.size == marks.size, 0 <= reach <= lanes

  every at in lanes..links.size - lanes {
    links[at] == link_for(marks, at, wall % 2, reach, at - margin - wall / 2)
      or is_listed(stale, at)
  }
}

// Every block with a lift that changed, or within reach of one, is in the list.
spec fn lists_changes(before: [u8], after: [u8], reach: Int, end: Int, stale: [u32]) -> Bool {
  require before.size == after.size

  every at in lanes..end {
    is_same_near(before, after, at, reach) or is_listed(stale, at)
  }
}

proof fn other_links_stay(
  before: [u8],
  after: [u8],
  old_marks: [u8],
  marks: [u8],
  links: [u8],
  wall: Int,
  reach: Int,
  stale: [u32],
) {
  require before.size == after.size == old_marks.size == marks.size == links.size
  require 0 <= reach <= lanes
  require has_marks(before, old_marks, wall, reach, []), has_marks(after, marks, wall, reach, [])
  require has_links(old_marks, links, wall, reach, [])
  require lists_changes(before, after, reach, after.size - lanes, stale)
  claim has_links(marks, links, wall, reach, stale)

  prove every at in lanes..marks.size - lanes {
    if not is_listed(stale, at) {
      mark_seen(old_marks, at, reach) == mark_seen(marks, at, reach)
    }
  } by {
    prove every other in at..at + reach + 1 { old_marks[other] == marks[other] }
  }
}

// A bare wall casts no shadow on itself, and the right eye meets it at once.
proof fn bare_wall_is_linked(lifts: [u8], marks: [u8], links: [u8], wall: Int, reach: Int) {
  require lifts.size == marks.size == links.size, 0 <= reach <= lanes, wall >= 1
  require every lift in lifts { lift == 0 }
  require every mark in marks { mark == 2 * (wall % 2) }
  require every at, link in links {
    link == if at < margin + wall / 2 { unlinked } else { 0 }
  }

  claim has_marks(lifts, marks, wall, reach, []), has_links(marks, links, wall, reach, [])

  prove every at in lanes..lifts.size { shadow(lifts, at, reach) == -2 } by {
    no_shadow(lifts, at, reach)
  }
}

proof fn no_shadow(lifts: [u8], at: Int, count: Int) {
  require 0 <= count <= at <= lifts.size
  require every other in at - count..at { lifts[other] == 0 }
  claim shadow(lifts, at, count) == -2
}

spec fn lift_at(reliefs: [Relief], lift_by_relief: Block, column: Int) -> Int {
  if 0 <= column < reliefs.size { lift_by_relief[reliefs[column]] } else { 0 }
}
