// Says how far painting has got, and shows that a painted row keeps the rules.
part of chains

// Each linked pixel before `end` has the colour of the one that it's linked to, and every other
// pixel still has its noise.
spec fn is_painted(distances: [u16], noise: [u8], colours: [u8], end: Int) -> Bool {
  noise.size == colours.size <= distances.size and every pixel, colour in colours {
    if pixel < end and distances[pixel] != 0 {
      distances[pixel] <= pixel and colour == colours[pixel - distances[pixel]]
    } else {
      colour == noise[pixel]
    }
  }
}

// The block from `left + wall` on has these links, and none of them leads into the block itself.
spec fn are_links_at(distances: [u16], links: Block, wall: Int, highest: Int, left: Int) -> Bool {
  wall - highest >= lanes
    and 0 <= left
    and left + wall + lanes <= distances.size
    and every k in 0..lanes {
      if links[k] == unlinked {
        distances[left + wall + k] == 0
      } else {
        links[k] <= highest and distances[left + wall + k] == wall - links[k]
      }
    }
}

// Each linked pixel of that block has been given the colour that its link led to.
spec fn is_block_copied(before: [u8], after: [u8], links: Block, wall: Int, left: Int) -> Bool {
  after.size == before.size and every pixel, colour in after {
    k = pixel - left - wall
    source = if 0 <= k < lanes and links[k] != unlinked { left + k + links[k] } else { pixel }
    0 <= source < before.size and colour == before[source]
  }
}

// It does no harm if some of the block was painted already.
proof fn block_is_painted(
  distances: [u16],
  noise: [u8],
  before: [u8],
  after: [u8],
  links: Block,
  wall: Int,
  highest: Lift,
  left: Int,
  done: Int,
) {
  require is_painted(distances, noise, before, done), left + wall <= done <= left + wall + lanes
  require are_links_at(distances, links, wall, highest, left)
  require is_block_copied(before, after, links, wall, left)
  claim is_painted(distances, noise, after, left + wall + lanes)
}

proof fn no_new_colours(distances: [u16], noise: [u8], colours: [u8]) {
  require is_painted(distances, noise, colours, colours.size), speckles.are_colours(noise)
  claim speckles.are_colours(colours)
}
