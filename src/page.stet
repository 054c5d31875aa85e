// Draws a clue's page, a row at a time.
import crc
import ./blocks { lanes }
import ./chains { Chains }
import ./depth_map { DepthMap }
import ./geometry { Dpi, letter_relief }
import ./layout
import ./png_writer { Format, Palette }
import ./sight { Separation }
import ./speckles { Colour, Noise, are_colours }

// Black, white, sea blue and gold. Two are dark and two are light, so a grey print works too.
const palette: Palette = [[0, 0, 0], [255, 255, 255], [0, 80, 160], [255, 200, 40]]
const black: Colour = 0
const white: Colour = 1

// A white strip above the speckles holds two dots. These are in millimetres.
const guide_height = 12
const guide_dot_radius = 2

pub type Page {
  pub readonly format: Format,

  // These hold one row, or a few. They're kept only to be reused.
  depths: DepthMap,
  chains: Chains,
  noise: Noise,
  colours: List<u8>,
}
  claim are_colours(@colours)

pub fn Page.new(clue: Str, seed: u64, dpi: Dpi) -> Page fails layout.Refusal {
  width = geometry.pixels(geometry.page_width, dpi)
  height = geometry.pixels(geometry.page_height, dpi)
  var separation_by_relief: [Separation; letter_relief + 1] = [1; letter_relief + 1]
  for relief in 0..=letter_relief {
    separation_by_relief[relief] = geometry.separation(u8(relief), dpi)
  }

  Page {
    format: Format { width, height, dpi, palette },

    // If two clues shared their noise, laying one page on the other would show where they differ.
    noise: Noise.new(seed ^ (u64(crc.crc32(0, clue)) << 32), width),
    depths: DepthMap.new(layout.lay_out(clue), dpi, width.round_up(lanes)),
    chains: Chains.new(width.round_up(lanes), separation_by_relief),
    colours: List.filled(width.round_up(lanes), 0),
  }
}

// Packs row number `y`, which doesn't depend on any that were drawn before it.
pub fn Page.draw_row(edit self, y: Size, edit packed: [u8]) {
  if y < geometry.pixels(guide_height, @format.dpi) {
    draw_guide_row(y, @format.dpi, edit @colours[..@format.width])
    speckles.pack(@colours, edit packed)
    return
  }

  @depths.move_to(y)
  @chains.relink(@depths.row(y))

  // Past the last letter, the chains only repeat the pixels before them. One, two or four times the
  // wall's separation is a whole number of bytes, so from there the packed bytes repeat too.
  wall = Int(@chains.wall)
  period = wall * (if wall % 4 == 0 { 1 } else if wall % 2 == 0 { 2 } else { 4 })

  // Painting is quickest with at least a block to paint.
  needed = max(@chains.bare_from() + period - wall, wall + lanes)
  drawn = min(needed.round_up(lanes), @colours.size)

  edit colours = @colours[..drawn]
  @noise.fill(y, edit colours)
  @chains.paint(edit colours)
  speckles.pack(colours, edit packed)
  if drawn < @format.width { speckles.repeat(drawn / 4, period / 4, edit packed) }
}

// The dots are as far apart as the wall's pairs, so a reader who sees three is looking at the wall.
fn draw_guide_row(y: Size, dpi: Dpi, edit colours: [u8]) {
  claim are_colours(colours)

  colours.fill(white)
  radius = geometry.pixels(guide_dot_radius, dpi)
  dy = y - geometry.pixels(guide_height, dpi) / 2
  wall = geometry.separation(0, dpi)
  middle = colours.size / 2
  for centre in [sight.left_pixel(middle, wall), sight.right_pixel(middle, wall)] {
    for dx in -radius..=radius {
      // Adding the radius rounds off the single pixels that would stick out on four sides.
      if dx * dx + dy * dy < radius * radius + radius { colours[centre + dx] = black }
    }
  }
}
