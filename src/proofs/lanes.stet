// Says what one lane of the vector code works out, in exact arithmetic and for any place in a row.
part of chains

// The height of the shadow that the `count` points before `at` cast on it.
spec fn shadow(lifts: [u8], at: Int, count: Int) -> Int {
  require 0 <= count <= at <= lifts.size
  claim result >= -2

  if count == 0 { return -2 }
  max(shadow(lifts, at - 1, count - 1), Int(lifts[at - 1])) - 2
}

spec fn mark_for(lifts: [u8], at: Int, odd: Int, reach: Int) -> Int {
  require 0 <= reach <= at < lifts.size

  even = 1 - odd
  lower_lift = (lifts[at] + even) / 2 * 2 - even
  2 * (lifts[at] + odd) + (if shadow(lifts, at, reach) >= lower_lift { 1 } else { 0 })
}

// The last of its first `count` steps at which the right eye's line through `at` meets a point.
spec fn last_met(marks: [u8], at: Int, count: Int) -> Int {
  require 0 <= at, 0 <= count, at + count < marks.size
  claim 0 <= result <= count, marks[at + result] >= 4 * result
  claim every other in at + result + 1..at + count + 1 { marks[other] < 4 * (other - at) }

  if marks[at + count] >= 4 * count { count } else { last_met(marks, at, count - 1) }
}

spec fn mark_seen(marks: [u8], at: Int, count: Int) -> Int {
  require 0 <= at, 0 <= count, at + count < marks.size

  step = last_met(marks, at, count)
  min(Int(marks[at + step]), 4 * step + 3)
}

// `bare_left` is the pixel that this lane would be linked to on a bare wall.
spec fn link_for(marks: [u8], at: Int, odd: Int, reach: Int, bare_left: Int) -> Int {
  require 0 <= at, 0 <= reach, at + reach < marks.size

  seen = mark_seen(marks, at, reach)
  lift = seen / 2 - odd
  if seen % 2 == 0 and bare_left + lift >= 0 { lift } else { unlinked }
}

// A lane reads only the items within its reach, wherever the list that holds them starts.
proof fn same_shadow(a: [u8], at: Int, b: [u8], b_at: Int, count: Int) {
  require 0 <= count <= at <= a.size, count <= b_at <= b.size
  require every other in at - count..at { a[other] == b[other - at + b_at] }
  claim shadow(a, at, count) == shadow(b, b_at, count)

  if count > 0 { same_shadow(a, at - 1, b, b_at - 1, count - 1) }
}
