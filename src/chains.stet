// Links the visible pairs of one row into chains, and gives each chain one colour.
//
// From left to right, each visible pair's right pixel lies beyond that of every pair before it. So
// a new link always adds an unlinked pixel to the end of a chain, and chains never have to be
// merged or relinked.
import ./sight { Separation, left_pixel, right_pixel }

// The chains of one row. It's reused for the next, so that a page needs no more memory than a row.
pub type Chains {
  pub readonly separations: List<Separation>,
  visible: List<Bool>,

  // How far to the left of each pixel the one before it in its chain is, or 0 if it starts one.
  links: List<u16>,
}

// Starts with a scene that's too narrow to have any pairs, until `relink` is given one.
pub fn Chains.new() -> Chains { Chains { separations: [], visible: [], links: [] } }

// Replaces the chains with those of another row.
pub fn Chains.relink(edit self, separations: [Separation]) {
  // Blank paper and upright strokes give long runs of equal rows.
  if @separations == separations { return }

  @separations.clear()
  @separations.extend(separations)
  @visible.clear()
  @visible.grow_to(separations.size, false)
  @links.clear()
  @links.grow_to(separations.size, 0)

  sight.mark_visible(separations, edit @visible)
  for column, separation in separations {
    if @visible[column] { @links[right_pixel(column, separation)] = separation }
  }
}

// Takes a row of noise, and spreads the colour of each chain's first pixel along that chain.
pub fn Chains.paint<T: Plain>(self, edit colours: [T]) {
  require colours.size == @separations.size

  for pixel, link in @links { colours[pixel] = colours[pixel - Int(link)] }
}
