// Draws a clue's page, a row at a time.
part proofs/rows

import crc
import ./blocks { lanes }
import ./chains { Chains }
import ./depth_map { DepthMap }
import ./geometry { Dpi, Relief, guide_height, letter_relief }
import ./layout
import ./raster { Format, Palette }
import ./sight { Separation, is_visible, left_pixel, right_pixel }
import ./speckles { Colour, Noise, are_colours, colour_at, noise_at }

// Black, white, sea blue and gold. Two are dark and two are light, so a grey print works too.
const palette: Palette = [[0, 0, 0], [255, 255, 255], [0, 80, 160], [255, 200, 40]]
const black: Colour = 0
const white: Colour = 1

// This is in millimetres.
const guide_dot_radius = 2

pub type Page {
  pub readonly format: Format,

  // These hold one row, or a few. They're kept only to be reused.
  depths: DepthMap,
  chains: Chains,
  noise: Noise,
  colours: List<u8>,
}
  claim are_colours(@colours), @format.width <= @colours.size, @colours.size == @chains.width
  claim every relief: Relief {
    @chains.separation_for(relief) == geometry.separation(relief, @format.dpi)
  }

pub fn Page.new(clue: Str, seed: u64, dpi: Dpi) -> Page fails layout.Refusal {
  claim if succeeds {
    result.format.dpi == dpi and result.noise.seed == seed ^ (u64(crc.crc32(0, clue)) << 32)
  }

  width = geometry.pixels(geometry.page_width, dpi)
  height = geometry.pixels(geometry.page_height, dpi)
  var separation_by_relief: [Separation; letter_relief + 1] = [1; letter_relief + 1]
  for relief in 0..=letter_relief {
    separation_by_relief[relief] = geometry.separation(u8(relief), dpi)
  }

  Page {
    format: Format { width, height, dpi, palette },

    // If two clues shared their noise, laying one page on the other would show where they differ.
    noise: Noise.new(seed ^ (u64(crc.crc32(0, clue)) << 32), width),
    depths: DepthMap.new(layout.lay_out(clue), dpi, width.round_up(lanes)),
    chains: Chains.new(width.round_up(lanes), separation_by_relief),
    colours: List.filled(width.round_up(lanes), 0),
  }
}

// Packs row number `y`, which doesn't depend on any that were drawn before it.
pub fn Page.draw_row(edit self, y: Size, edit packed: [u8]) {
  require @format.width <= 4 * packed.size
  claim @format == old @format, @noise.seed == old @noise.seed

  // These are about the bytes that are handed out, across the whole width of the page.
  claim if y >= geometry.pixels(guide_height, @format.dpi) {
    shows_every_pair(scene_of(@depths.row(y), @format), packed)
      and is_otherwise_noise(scene_of(@depths.row(y), @format), @noise.seed, y, packed)
  }

  if y < geometry.pixels(guide_height, @format.dpi) {
    draw_guide_row(y, @format.dpi, edit @colours[..@format.width])
    speckles.pack(@colours, edit packed)
    return
  }

  @depths.move_to(y)
  @chains.relink(@depths.row(y))

  // Past the last letter, the chains only repeat the pixels before them. One, two or four times the
  // wall's separation is a whole number of bytes, so from there the packed bytes repeat too.
  wall = Int(@chains.wall)
  period = wall * (if wall % 4 == 0 { 1 } else if wall % 2 == 0 { 2 } else { 4 })

  // Painting is quickest with at least a block to paint.
  needed = max(@chains.bare_from() + period - wall, wall + lanes)
  drawn = min(needed.round_up(lanes), @colours.size)

  edit colours = @colours[..drawn]
  @noise.fill(y, edit colours)
  @chains.paint(edit colours)
  speckles.pack(colours, edit packed)
  spec distances = @chains.distances()
  if drawn < @format.width {
    spec before = packed
    speckles.repeat(drawn / 4, period / 4, edit packed)
    proof repeating_follows_links(
      distances,
      @noise.seed,
      y,
      before,
      packed,
      wall,
      period,
      @chains.bare_from(),
      drawn,
      @format.width,
    )
  }

  spec scene = scene_of(@depths.row(y), @format)
  prove every column in 0..scene.size { scene[column] == @chains.separations()[column] }
  proof links_give_the_rules(scene, @chains.separations(), distances, @noise.seed, y, packed)
}

// The separations across the page, for a row of the depth map.
spec fn scene_of(reliefs: [Relief], format: Format) -> List<Separation> {
  List.filled_by(format.width, column => {
    geometry.separation(if column < reliefs.size { reliefs[column] } else { 0 }, format.dpi)
  })
}

// Both pixels of every visible pair are the same colour.
spec fn shows_every_pair(scene: [Separation], packed: [u8]) -> Bool {
  scene.size <= 4 * packed.size and every column, separation in scene {
    if is_visible(scene, column) {
      colour_at(packed, left_pixel(column, separation))
        == colour_at(packed, right_pixel(column, separation))
    }
  }
}

// Every other pixel has its own noise, so nothing else is tied together.
spec fn is_otherwise_noise(scene: [Separation], seed: u64, y: Int, packed: [u8]) -> Bool {
  scene.size <= 4 * packed.size and every pixel in 0..scene.size {
    is_right_pixel(scene, pixel) or colour_at(packed, pixel) == noise_at(seed, y, pixel)
  }
}

spec fn is_right_pixel(scene: [Separation], pixel: Int) -> Bool {
  any column, separation in scene {
    is_visible(scene, column) and right_pixel(column, separation) == pixel
  }
}

// The dots are as far apart as the wall's pairs, so a reader who sees three is looking at the wall.
fn draw_guide_row(y: Size, dpi: Dpi, edit colours: [u8]) {
  claim are_colours(colours)

  colours.fill(white)
  radius = geometry.pixels(guide_dot_radius, dpi)
  dy = y - geometry.pixels(guide_height, dpi) / 2
  wall = geometry.separation(0, dpi)
  middle = colours.size / 2
  for centre in [left_pixel(middle, wall), right_pixel(middle, wall)] {
    for dx in -radius..=radius {
      // Adding the radius rounds off the single pixels that would stick out on four sides.
      if dx * dx + dy * dy < radius * radius + radius { colours[centre + dx] = black }
    }
  }
}
