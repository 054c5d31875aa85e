// Carries the rules from the painted start of a row to all of its packed bytes.
part of page

// Each linked pixel before `end` has the colour of the one that it's linked to, and every other one
// has its noise.
spec fn follows_links(distances: [u16], seed: u64, y: Int, packed: [u8], end: Int) -> Bool {
  end <= distances.size and end <= 4 * packed.size and every pixel in 0..end {
    if distances[pixel] == 0 {
      colour_at(packed, pixel) == noise_at(seed, y, pixel)
    } else {
      distances[pixel] <= pixel
        and colour_at(packed, pixel) == colour_at(packed, pixel - distances[pixel])
    }
  }
}

// From `bare` on, each pixel is linked to the one that's a wall's separation before it. A period is
// a few of those steps, so copying from a period before gives it the same colour.
proof fn repeating_follows_links(
  distances: [u16],
  seed: u64,
  y: Int,
  before: [u8],
  packed: [u8],
  wall: Int,
  period: Int,
  bare: Int,
  drawn: Int,
  end: Int,
) {
  require 1 <= wall <= bare, period == wall or period == 2 * wall or period == 4 * wall
  require period % 4 == 0, drawn % 4 == 0, bare + period - wall <= drawn <= end
  require end <= distances.size, end <= 4 * packed.size, before.size == packed.size
  require every pixel in bare..end { distances[pixel] == wall }
  require follows_links(distances, seed, y, before, drawn)
  require every at, byte in packed {
    byte == if at < drawn / 4 { before[at] } else { packed[at - period / 4] }
  }

  claim follows_links(distances, seed, y, packed, end)
  decreases end - drawn

  if end > drawn {
    spec pixel = end - 1
    repeating_follows_links(distances, seed, y, before, packed, wall, period, bare, drawn, pixel)

    // The pixel is a copy of this one, and the links in between all have the same colour.
    prove colour_at(packed, pixel) == colour_at(packed, pixel - period)
  }
}

// The chains' row is padded to whole blocks, so it may be a little wider than the page's.
proof fn links_give_the_rules(
  scene: [Separation],
  padded: [Separation],
  distances: [u16],
  seed: u64,
  y: Int,
  packed: [u8],
) {
  require scene.is_prefix_of(padded), distances.size == padded.size
  require chains.has_every_link(padded, distances), chains.has_no_other_link(padded, distances)
  require follows_links(distances, seed, y, packed, scene.size)
  claim shows_every_pair(scene, packed), is_otherwise_noise(scene, seed, y, packed)

  // The padding only adds pairs whose right pixels are off the page.
  prove every column in 0..scene.size {
    is_visible(scene, column)
      == (is_visible(padded, column) and right_pixel(column, scene[column]) < scene.size)
  } by {
    sight.narrower_paper(scene, padded, column)
  }
}

// The two rules leave no choice. So a row's depths and the seed settle every one of its pixels,
// whatever was drawn before it.
pub proof fn rules_settle_the_row(scene: [Separation], seed: u64, y: Int, a: [u8], b: [u8]) {
  // A PNG's `Side` is no wider, and without a limit the proof takes half a minute.
  require scene.size <= 65535
  require shows_every_pair(scene, a), is_otherwise_noise(scene, seed, y, a)
  require shows_every_pair(scene, b), is_otherwise_noise(scene, seed, y, b)
  claim every pixel in 0..scene.size { colour_at(a, pixel) == colour_at(b, pixel) }
}
