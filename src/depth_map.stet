// Draws lettering as raised shapes, a band of a few rows at a time.
//
// A stroke is flat on top, which is what eyes pick out best, and has a narrow bevel at its edge.
//
// `raise_exactly` defines each pixel's relief, but it's slow. So a band is cut into tiles, and most
// are found to be wholly on a stroke's top or off it. Those on the bevel are estimated in 32-bit
// floats, and drawn again exactly if any pixel was too close to a step to be sure.
import masks
import ./geometry { Dpi, Relief, letter_relief }
import ./layout { Lettering, PenStroke }

// The bevel's width, as a share of the pen's radius.
const bevel = 0.3

const band_height = 8
const tile_width = 16

// This many tiles are sorted into their kinds at once.
const group_size = 16

// The estimates measure distance in the units that make the bevel rise by one step of relief in
// every `step` of them. So the pen's radius is the same in any lettering.
const step = 65536
const radius_in_units = F64(step * letter_relief) / bevel

// A distance from a stroke that changes evenly across the page, with its value at pixel (0, 0).
type Ramp { start: F64, per_column: F64, per_row: F64 }

inline fn Ramp.at(self, x: F64, y: F64) -> F32 { F32(@start + x * @per_column + y * @per_row) }

// The most that it differs between a tile's centre and one of the tile's pixels.
inline fn Ramp.spread(self) -> F32 {
  F32((@per_column.abs() * F64(tile_width - 1) + @per_row.abs() * F64(band_height - 1)) / 2.0)
}

// A stroke as the estimates see it. `along` is measured from its start toward its end.
type Shape { along: Ramp, across: Ramp, length: F64, first_tile: u32, end_tile: u32 }

pub type DepthMap {
  lettering: Lettering,
  pixel_length: F64,
  width: Size,

  // An estimate is off by less than this many units.
  tolerance: u16,

  // For each stroke, its shape, and the bands that it's in, from the first up to the second.
  shapes: List<Shape>,
  bands: List<(u32, u32)>,

  // The band that was drawn last, and the column from which it's bare to the end.
  band: Size?,
  reliefs: List<Relief>,
  pub readonly ink_end: Size,
}

// Ink beyond `width` is cut off.
pub fn DepthMap.new(take lettering: Lettering, dpi: Dpi, width: Size) -> DepthMap {
  require width % tile_width == 0, lettering.pen_radius >= geometry.pixel_length(dpi)

  pixel_length = geometry.pixel_length(dpi)
  radius = lettering.pen_radius
  shapes = lettering.strokes.map(stroke => shape_of(stroke, radius, pixel_length, width))
  bands = lettering.strokes.map(stroke => {
    cells(stroke.from.y, stroke.to.y, radius, F64(band_height) * pixel_length, u32.max_value())
  })

  // In a tile that touches the bevel, no distance that matters is larger than this. Each of two
  // distances is rounded at most 7 times, by 2^-24 of it, and combining them adds 4 more. That
  // makes less than 7 * sqrt(2) + 4, or 14 such errors, where the tolerance allows 16.
  largest = radius_in_units * (1.0 + F64(2 * (tile_width + 2)) * pixel_length / radius)
  tolerance = (largest / F64(1 << 20)).ceil().to_int() else panic("the pen's radius isn't a number")
  DepthMap {
    lettering,
    pixel_length,
    width,
    tolerance: u16(tolerance),
    shapes,
    bands,
    band: none,
    reliefs: List.filled(band_height * width, 0),
    ink_end: 0,
  }
}

// Returns which of `count` cells in a line have ink from a pen that goes from `a` to `b`.
fn cells(a: F64, b: F64, radius: F64, cell_length: F64, count: u32) -> (u32, u32) {
  first = ((min(a, b) - radius) / cell_length).floor().to_int_clamped(0, count)
  end = ((max(a, b) + radius) / cell_length).ceil().to_int_clamped(first, count)
  (u32(first), u32(end))
}

fn shape_of(stroke: PenStroke, radius: F64, pixel_length: F64, width: Size) -> Shape {
  PenStroke { from, to } = stroke
  (run, drop) = (to.x - from.x, to.y - from.y)
  length = (run * run + drop * drop).sqrt()
  scale = radius_in_units / radius

  // A dot may point any way.
  (cos, sin) = if length == 0.0 {
    (scale, 0.0)
  } else {
    (scale * run / length, scale * drop / length)
  }

  (x, y) = (0.5 * pixel_length - from.x, 0.5 * pixel_length - from.y)
  tile_length = F64(tile_width) * pixel_length
  (first_tile, end_tile) = cells(from.x, to.x, radius, tile_length, u32(width / tile_width))
  Shape {
    along: Ramp {
      start: x * cos + y * sin,
      per_column: pixel_length * cos,
      per_row: pixel_length * sin,
    },
    across: Ramp {
      start: y * cos - x * sin,
      per_column: -pixel_length * sin,
      per_row: pixel_length * cos,
    },
    length: length * scale,
    first_tile,
    end_tile,
  }
}

// Draws the band that has row number `y`, unless that was the last one drawn.
pub inline fn DepthMap.move_to(edit self, y: Size) {
  if @band != y / band_height { @draw_band(y / band_height) }
}

// Returns the relief at the centre of each pixel of a row in the band that was moved to.
pub inline fn DepthMap.row(self, y: Size) -> [Relief] {
  require @band == y / band_height

  start = y % band_height * @width
  @reliefs[start..start + @width]
}

simd fn DepthMap.draw_band(edit self, band: Size) {
  if @ink_end > 0 { @reliefs.fill(0) }
  @band = band
  @ink_end = 0

  top = band * band_height
  for number, (first_band, end_band) in @bands {
    if band < first_band or band >= end_band { continue }

    shape = @shapes[number]
    @ink_end = max(@ink_end, Int(shape.end_tile) * tile_width)
    for first in Int(shape.first_tile)..Int(shape.end_tile) by group_size {
      tiles = sort_tiles(shape, first, top)
      each_tile(tiles.flat, first, left => fill_tile(left, @width, edit @reliefs))

      var unsure: u64 = 0
      each_tile(tiles.straight, first, left => {
        is_sure = estimate_tile(shape, false, left, top, @tolerance, @width, edit @reliefs)
        unsure |= u64(Int(not is_sure)) << (left / tile_width - first)
      })

      each_tile(tiles.curved, first, left => {
        is_sure = estimate_tile(shape, true, left, top, @tolerance, @width, edit @reliefs)
        unsure |= u64(Int(not is_sure)) << (left / tile_width - first)
      })

      each_tile(unsure, first, left => {
        for row in 0..band_height {
          start = row * @width + left
          raise_exactly(
            @lettering.strokes[number],
            @lettering.pen_radius,
            (F64(top + row) + 0.5) * @pixel_length,
            left,
            @pixel_length,
            edit @reliefs[start..start + tile_width],
          )
        }
      })
    }
  }
}

// Each of these has a bit for each tile of a group. A tile on the bevel is straight if it's wholly
// beside the stroke, and curved if it may reach past an end.
type Tiles { flat: u64, straight: u64, curved: u64 }

// Calls `visit` with the first column of each of these tiles, in the group that starts at `first`.
inline fn each_tile(tiles: u64, first: Size, visit: fn(Size)) {
  var rest = tiles
  while rest != 0 {
    visit((first + masks.first_set_bit(rest)) * tile_width)
    rest = masks.clear_first_set_bit(rest)
  }
}

inline fn larger(a: F32, b: F32) -> F32 {
  if a > b { a } else { b }
}

inline fn sort_tiles(shape: Shape, first: Size, top: Size) -> Tiles {
  Shape { along, across, .. } = shape
  x = F64(first * tile_width) + F64(tile_width - 1) / 2.0
  y = F64(top) + F64(band_height - 1) / 2.0
  past_end = Ramp { ..along, start: along.start - shape.length }

  // These bound how far each tile is past an end of the stroke, and the square of its distance.
  var beyond = [F32(0); group_size], nearest = [F32(0); group_size], furthest = [F32(0); group_size]
  for k in 0..group_size {
    forward = F32(k) * F32(along.per_column * F64(tile_width))
    past = larger(-(along.at(x, y) + forward), past_end.at(x, y) + forward)
    aside = (across.at(x, y) + F32(k) * F32(across.per_column * F64(tile_width))).abs()
    (least_past, least_aside) =
      (larger(past - along.spread(), 0.0), larger(aside - across.spread(), 0.0))
    (most_past, most_aside) = (larger(past + along.spread(), 0.0), aside + across.spread())
    beyond[k] = most_past
    nearest[k] = least_past * least_past + least_aside * least_aside
    furthest[k] = most_past * most_past + most_aside * most_aside
  }

  // The first step of relief is a whole step in from the edge. Half a step covers any rounding.
  edge = F32(radius_in_units - 0.5 * F64(step))
  top_edge = F32(radius_in_units - (F64(letter_relief) + 0.5) * F64(step))
  on_paper = (u64(1) << min(Int(shape.end_tile) - first, group_size)) - 1
  inked = on_paper & u64(masks.bitmask_x16(k => nearest[k] < edge * edge))
  flat = inked & u64(masks.bitmask_x16(k => furthest[k] < top_edge * top_edge))
  curved = inked & ~flat & u64(masks.bitmask_x16(k => beyond[k] > 0.0))
  Tiles { flat, straight: inked & ~flat & ~curved, curved }
}

inline fn fill_tile(left: Size, width: Size, edit reliefs: [Relief]) {
  for row in 0..band_height {
    edit pixels = reliefs[row * width + left..row * width + left + tile_width]
    for k in 0..tile_width { pixels[k] = letter_relief }
  }
}

// Raises a tile's pixels to the least that their reliefs could be, and returns whether that's sure
// to be exact.
inline fn estimate_tile(
  shape: Shape,
  is_curved: Bool,
  left: Size,
  top: Size,
  tolerance: u16,
  width: Size,
  edit reliefs: [Relief],
) -> Bool {
  Shape { along, across, .. } = shape
  past_end = Ramp { ..along, start: along.start - shape.length }
  (x, y) = (F64(left), F64(top))
  var asides = [F32(0); tile_width], befores = [F32(0); tile_width], afters = [F32(0); tile_width]
  for k in 0..tile_width {
    asides[k] = across.at(x, y) + F32(k) * F32(across.per_column)
    befores[k] = -along.at(x, y) - F32(k) * F32(along.per_column)
    afters[k] = past_end.at(x, y) + F32(k) * F32(along.per_column)
  }

  least_radius = F32(radius_in_units - F64(tolerance))
  var fractions = [u32(0); tile_width]
  for row in 0..band_height {
    (forward, sideways) = (F32(row) * F32(along.per_row), F32(row) * F32(across.per_row))
    var heights = [u32(0); tile_width]
    for k in 0..tile_width {
      aside = asides[k] + sideways
      past = larger(larger(befores[k] - forward, afters[k] + forward), 0.0)
      distance = if is_curved { (past * past + aside * aside).sqrt() } else { aside.abs() }

      // The wall and the top are flat, so there's no step to be unsure of on either.
      heights[k] = u32((least_radius - distance).to_int_clamped(0, letter_relief * step))
      fractions[k] = max(fractions[k], heights[k] % step)
    }

    edit pixels = reliefs[row * width + left..row * width + left + tile_width]
    for k in 0..tile_width { pixels[k] = max(pixels[k], u8(heights[k] / step)) }
  }

  masks.bitmask_x16(k => fractions[k] >= step - 1 - 2 * u32(tolerance)) == 0
}

// Raises the pixels from column `first` on to the stroke's surface, wherever that's higher.
simd fn raise_exactly(
  stroke: PenStroke,
  radius: F64,
  down: F64,
  first: Size,
  pixel_length: F64,
  edit reliefs: [Relief],
) {
  run = stroke.to.x - stroke.from.x
  drop = stroke.to.y - stroke.from.y
  length_squared = run * run + drop * drop
  per_length_squared = if length_squared == 0.0 { 0.0 } else { 1.0 / length_squared }
  steepness = F64(letter_relief) / (bevel * radius)

  // x and y are measured from the stroke's start, and `along` finds the stroke's nearest point.
  y = down - stroke.from.y
  for at in 0..reliefs.size {
    x = (F64(first + at) + 0.5) * pixel_length - stroke.from.x
    along = ((x * run + y * drop) * per_length_squared).clamp(0.0, 1.0)
    (dx, dy) = (x - along * run, y - along * drop)
    inside = radius - (dx * dx + dy * dy).sqrt()
    reliefs[at] = max(reliefs[at], u8((inside * steepness).to_int_clamped(0, letter_relief)))
  }
}
