// Links the visible pairs of one row into chains, and gives each chain one colour.
//
// From left to right, each visible pair's right pixel lies beyond that of every pair before it. So
// a new link always adds an unlinked pixel to the end of a chain, and chains never have to be
// merged or relinked.
import ./sight { Separation, is_visible, left_pixel, right_pixel }

// The chains of one row. It's reused for the next, so that a page needs no more memory than a row.
pub type Chains {
  pub readonly separations: List<Separation>,
  visible: List<Bool>,

  // How far to the left of each pixel the one before it in its chain is, or 0 if it starts one.
  links: List<u16>,
}
  claim @links.size == @separations.size
  claim has_every_link(@separations, @links, @separations.size)
  claim has_no_other_link(@separations, @links, @separations.size)

// Every visible pair in the first `count` columns is linked.
spec fn has_every_link(separations: [Separation], links: [u16], count: Int) -> Bool {
  every column in 0..count {
    if is_visible(separations, column) {
      links[right_pixel(column, separations[column])] == separations[column]
    }
  }
}

// Every link is that of a visible pair in the first `count` columns.
spec fn has_no_other_link(separations: [Separation], links: [u16], count: Int) -> Bool {
  every pixel, link in links {
    column = pixel - (link + 1) / 2
    link == 0
      or (column < count and is_visible(separations, column) and separations[column] == link)
  }
}

// Starts with an empty row.
pub fn Chains.new() -> Chains { Chains { separations: [], visible: [], links: [] } }

// Replaces the chains with those of another row.
pub fn Chains.relink(edit self, separations: [Separation]) {
  claim @separations == separations

  // Blank paper and upright strokes give long runs of equal rows.
  if @separations == separations { return }

  @separations.clear()
  @separations.extend(separations)
  @visible.clear()
  @visible.grow_to(separations.size, false)
  @links.clear()
  @links.grow_to(separations.size, 0)

  sight.mark_visible(separations, edit @visible)
  for column, separation in separations {
    invariant has_every_link(separations, @links, column)
    invariant has_no_other_link(separations, @links, column)

    proof sight.right_pixels_are_in_order(separations, column)
    if @visible[column] {
      add_link(edit @links, right_pixel(column, separation), separation)
    }
  }
}

fn add_link(edit links: [u16], right: Size, separation: Separation) {
  // Adding a link never breaks an earlier one.
  proved require right < links.size and links[right] == 0
  claim every pixel, link in old links { link == 0 or links[pixel] == link }
  claim links[right] == separation

  links[right] = separation
}

// Takes a row of noise, and spreads the colour of each chain's first pixel along that chain.
pub fn Chains.paint<T: Plain>(self, edit colours: [T]) {
  require colours.size == @separations.size

  // Both pixels of every visible pair are the same colour.
  claim every column, separation in @separations {
    if is_visible(@separations, column) {
      identical(colours[left_pixel(column, separation)], colours[right_pixel(column, separation)])
    }
  }

  // No other pixel loses its own noise, so a hidden point ties nothing together.
  claim every pixel in 0..colours.size {
    identical(colours[pixel], (old colours)[pixel]) or any column, separation in @separations {
      is_visible(@separations, column) and right_pixel(column, separation) == pixel
    }
  }

  for pixel, link in @links {
    invariant every done in 0..pixel { identical(colours[done], colours[done - @links[done]]) }

    colours[pixel] = colours[pixel - Int(link)]
  }
}
