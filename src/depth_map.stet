// Draws lettering as raised shapes, a band of a few rows at a time.
//
// A stroke is flat on top, which is what eyes pick out best, and has a narrow bevel at its edge.
//
// `exact_relief` defines each pixel's relief, but it's slow. So a band is cut into tiles, and most
// are found to be wholly on a stroke's top or off it. Those on the bevel are estimated in 32-bit
// floats, and drawn again exactly if any pixel was too close to a step to be sure.
part proofs/rounding

import masks
import ./blocks { lanes }
import ./geometry { Dpi, Relief, letter_relief }
import ./lettering { Lettering, PenStroke, Spot }

// The bevel's width, as a share of the pen's radius.
const bevel = 0.3

const band_height = 8
const tile_width = 16

// This many tiles are sorted into their kinds at once.
const group_size = 16

// The estimates measure distance in the units that make the bevel rise by one step of relief in
// every `step` of them. So the pen's radius is the same in any lettering.
const step = 65536
const radius_in_units = F64(step * letter_relief) / bevel

// A distance from a stroke that changes evenly across the page, with its value at pixel (0, 0).
type Ramp { start: F64, per_column: F64, per_row: F64 }

// Returns its value at sixteen pixels of a row, which start at (x, y) and are `gap` columns apart.
inline fn Ramp.sample(self, x: F64, y: F64, gap: F64) -> [F32; 16] {
  claim every k in 0..16 { identical(result[k], @estimate(x, y, gap, k)) }

  var values = [F32(0); 16]
  for k in 0..16 { values[k] = @estimate(x, y, gap, k) }
  values
}

inline fn Ramp.estimate(self, x: F64, y: F64, gap: F64, k: Int) -> F32 {
  F32(@start + x * @per_column + y * @per_row) + F32(k) * F32(gap * @per_column)
}

// Its value `k` columns and `row` rows from (x, y), in 64-bit floats.
spec fn Ramp.value(self, x: F64, y: F64, k: Int, row: Int) -> F64 {
  @start + x * @per_column + y * @per_row + F64(k) * @per_column + F64(row) * @per_row
}

// Whether this tolerance covers its estimates' rounding, which grows with its slope.
fn Ramp.is_within(self, tolerance: u16) -> Bool {
  9 <= tolerance <= 1000
    and @start.abs() <= 1e13
    and @per_column.abs() <= 1e7
    and @per_row.abs() <= 1e7
    and 8.1 + 450.0 * rounding * max(@per_column.abs(), @per_row.abs()) <= F64(tolerance)
}

inline fn Ramp.at_columns(self, x: F64, y: F64) -> [F32; tile_width] { @sample(x, y, 1.0) }

inline fn Ramp.at_tiles(self, x: F64, y: F64) -> [F32; group_size] {
  @sample(x, y, F64(tile_width))
}

// The most that it differs between a tile's centre and one of the tile's pixels.
inline fn Ramp.spread(self) -> F32 {
  F32((@per_column.abs() * F64(tile_width - 1) + @per_row.abs() * F64(band_height - 1)) / 2.0)
}

// A stroke as the estimates see it. `along` is measured from its start toward its end.
type Shape {
  along: Ramp,
  across: Ramp,
  length: F64,
  first_tile: u16,
  end_tile: u16,

  // Whether it starts where the stroke before it ended.
  is_joined: Bool,
}

inline fn Shape.past_end(self) -> Ramp { Ramp { ..@along, start: @along.start - @length } }

fn Shape.is_within(self, tolerance: u16) -> Bool {
  @across.is_within(tolerance) and @along.is_within(tolerance) and @past_end().is_within(tolerance)
}

// How far a pixel is from the stroke, in 64-bit floats. Only a curved tile reaches past its ends.
spec fn Shape.distance(self, kind: Bevel, x: F64, y: F64, k: Int, row: Int) -> F64 {
  distance_for(
    kind,
    @across.value(x, y, k, row),
    @along.value(x, y, k, row),
    @past_end().value(x, y, k, row),
  )
}

// Where a stroke is in a group of tiles. Each mask has a bit for each tile from `first` on. A tile
// on the bevel is straight if it's wholly beside the stroke, and curved if it reaches past an end.
type Group { stroke: u16, first: u16, inked: u16, straight: u16, curved: u16 }

// Tiles to estimate, each with its stroke. One long loop over them is much faster than a short one
// for each stroke, whose end the processor couldn't foresee.
type Queue { tiles: List<(u16, u16)> = [], count: Size = 0 }

type Bevel = upright | slanted | curved

pub type DepthMap {
  lettering: Lettering,
  pixel_length: F64,
  width: Size,

  // An estimate is off by less than this many units.
  tolerance: u16,

  // For each stroke, its shape, and the bands that it's in, from the first up to the second.
  shapes: List<Shape>,
  bands: List<(u16, u16)>,

  // The band that was drawn last, up to the end of its last block with any ink.
  band: Size?,
  reliefs: List<Relief>,
  ink_end: Size,

  // These are for drawing a band. A tile's floor is the relief of a top that covers it, or 0.
  floors: List<Relief>,
  groups: List<Group> = [],
  upright: Queue = Queue {},
  slanted: Queue = Queue {},
  curved: Queue = Queue {},
}
  claim every shape in @shapes { shape.is_within(@tolerance) }

// Ink beyond `width` is cut off.
pub fn DepthMap.new(take lettering: Lettering, dpi: Dpi, width: Size) -> DepthMap {
  require width % lanes == 0, lettering.pen_radius >= geometry.pixel_length(dpi)

  pixel_length = geometry.pixel_length(dpi)
  radius = lettering.pen_radius
  shapes = List.filled_by(lettering.strokes.size, number => {
    stroke = lettering.strokes[number]
    is_joined = number > 0 and lettering.strokes[number - 1].to == stroke.from
    shape_of(stroke, is_joined, radius, pixel_length, width)
  })

  bands = lettering.strokes.map(stroke => {
    cells(stroke.from.y, stroke.to.y, radius, F64(band_height) * pixel_length, u16.max_value())
  })

  // In a tile that touches the bevel, no distance that matters is larger than this. The tolerance
  // allows for rounding it 16 times, and src/proofs/rounding.stet shows that that's enough.
  largest = radius_in_units * (1.0 + F64(2 * (tile_width + 2)) * pixel_length / radius)
  tolerance = (largest / F64(1 << 20)).ceil().to_int() else panic("the pen's radius isn't a number")
  if not shapes.all(shape => shape.is_within(u16(tolerance))) {
    panic("the tolerance doesn't cover a stroke's rounding")
  }

  DepthMap {
    lettering,
    pixel_length,
    width,
    tolerance: u16(tolerance),
    shapes,
    bands,
    band: none,
    reliefs: List.filled(band_height * width, 0),
    ink_end: 0,
    floors: List.filled(width / tile_width + group_size, 0),
  }
}

// Returns which of `count` cells in a line have ink from a pen that goes from `a` to `b`.
fn cells(a: F64, b: F64, radius: F64, cell_length: F64, count: u16) -> (u16, u16) {
  first = ((min(a, b) - radius) / cell_length).floor().to_int_clamped(0, count)
  end = ((max(a, b) + radius) / cell_length).ceil().to_int_clamped(first, count)
  (u16(first), u16(end))
}

fn shape_of(
  stroke: PenStroke,
  is_joined: Bool,
  radius: F64,
  pixel_length: F64,
  width: Size,
) -> Shape {
  PenStroke { from, to } = stroke
  (run, drop) = (to.x - from.x, to.y - from.y)
  length = (run * run + drop * drop).sqrt()
  scale = radius_in_units / radius

  // A dot may point any way.
  (cos, sin) = if length == 0.0 {
    (scale, 0.0)
  } else {
    (scale * run / length, scale * drop / length)
  }

  (x, y) = (0.5 * pixel_length - from.x, 0.5 * pixel_length - from.y)
  tile_length = F64(tile_width) * pixel_length
  (first_tile, end_tile) = cells(from.x, to.x, radius, tile_length, u16(width / tile_width))
  Shape {
    along: Ramp {
      start: x * cos + y * sin,
      per_column: pixel_length * cos,
      per_row: pixel_length * sin,
    },
    across: Ramp {
      start: y * cos - x * sin,
      per_column: -pixel_length * sin,
      per_row: pixel_length * cos,
    },
    length: length * scale,
    first_tile,
    end_tile,
    is_joined,
  }
}

// Draws the band that has row number `y`, unless that was the last one drawn.
pub inline fn DepthMap.move_to(edit self, y: Size) {
  if @band != y / band_height { @draw_band(y / band_height) }
}

// Returns the relief at the centre of each pixel of a row in the band that was moved to. The
// row is a whole number of blocks, and stops after its last ink.
pub inline fn DepthMap.row(self, y: Size) -> [Relief] {
  require @band == y / band_height

  start = y % band_height * @width
  @reliefs[start..start + @ink_end]
}

fn DepthMap.draw_band(edit self, band: Size) {
  top = band * band_height
  @band = band
  @sort_tiles(band)
  lay_floors(@floors, @ink_end, @width, edit @reliefs)
  @queue_bevels()
  @draw_bevels(top)
}

// Finds the band's floors and groups, and where its ink ends.
simd fn DepthMap.sort_tiles(edit self, band: Size) {
  @floors.fill(0)
  @groups.clear()
  var end_tile = 0
  for number, (first_band, end_band) in @bands {
    if band < first_band or band >= end_band { continue }

    shape = @shapes[number]
    end_tile = max(end_tile, shape.end_tile)
    for first in Int(shape.first_tile)..Int(shape.end_tile) by group_size {
      edit floors = @floors[first..first + group_size]
      @groups.push(sort_group(@shapes, number, first, band * band_height, edit floors))
    }
  }

  @ink_end = (end_tile * tile_width).round_up(lanes)
}

inline fn larger(a: F32, b: F32) -> F32 {
  if a > b { a } else { b }
}

inline fn sort_group(
  shapes: [Shape],
  number: Size,
  first: Size,
  top: Size,
  edit floors: [Relief],
) -> Group {
  require floors.size == group_size

  shape = shapes[number]
  next = shapes[min(number + 1, shapes.size - 1)]
  x = F64(first * tile_width) + F64(tile_width - 1) / 2.0
  y = F64(top) + F64(band_height - 1) / 2.0
  (alongs, along_spread) = (shape.along.at_tiles(x, y), shape.along.spread())
  (asides, aside_spread) = (shape.across.at_tiles(x, y), shape.across.spread())
  (next_alongs, next_spread) = (next.along.at_tiles(x, y), next.along.spread())
  afters = shape.past_end().at_tiles(x, y)

  // These bound how far each tile is past an end of the stroke, and the square of its distance.
  var beyond = [F32(0); group_size], nearest = [F32(0); group_size], furthest = [F32(0); group_size]
  for k in 0..group_size {
    past = larger(-alongs[k], afters[k])
    least_past = larger(past - along_spread, 0.0)
    least_aside = larger(asides[k].abs() - aside_spread, 0.0)
    most_aside = asides[k].abs() + aside_spread
    beyond[k] = larger(past + along_spread, 0.0)
    nearest[k] = least_past * least_past + least_aside * least_aside
    furthest[k] = beyond[k] * beyond[k] + most_aside * most_aside
  }

  // The first step of relief is a whole step in from the edge. Half a step covers any rounding.
  edge = F32(radius_in_units - 0.5 * F64(step))
  top_edge = F32(radius_in_units - (F64(letter_relief) + 0.5) * F64(step))
  on_paper = u16((1 << min(Int(shape.end_tile) - first, group_size)) - 1)
  inked = on_paper & masks.bitmask_x16(k => nearest[k] < edge * edge)
  for k in 0..group_size {
    floors[k] = max(floors[k], if furthest[k] < top_edge * top_edge { letter_relief } else { 0 })
  }

  // Past a joint, a stroke's nearest point is the joint itself, so the other stroke is at least as
  // near. A tile that's past it for both is drawn by the first. The margin covers any rounding.
  margin = F32(step)
  before_start = masks.bitmask_x16(k => alongs[k] < -along_spread - margin)
  after_end = masks.bitmask_x16(k => afters[k] > along_spread + margin)
  beside_next = masks.bitmask_x16(k => next_alongs[k] > next_spread)
  is_continued = number + 1 < shapes.size and next.is_joined
  covered = (if shape.is_joined { before_start } else { 0 })
    | (if is_continued { after_end & beside_next } else { 0 })

  curved = masks.bitmask_x16(k => beyond[k] > 0.0)
  Group {
    stroke: u16(number),
    first: u16(first),
    inked,
    straight: inked & ~curved,
    curved: inked & curved & ~covered,
  }
}

// Gives every pixel up to column `end` its tile's floor.
simd fn lay_floors(floors: [Relief], end: Size, width: Size, edit reliefs: [Relief]) {
  for block in 0..end / lanes {
    var tiles: [Relief; group_size] = [0; group_size], pixels: [Relief; lanes] = [0; lanes]
    for k in 0..group_size { tiles[k] = floors[lanes / tile_width * block + k] }
    for k in 0..lanes { pixels[k] = tiles[k / tile_width] }
    for row in 0..band_height {
      start = row * width + lanes * block
      reliefs[start..start + lanes].copy_from(pixels)
    }
  }
}

// A tile that's covered by one stroke's top needs no other's bevel.
simd fn DepthMap.queue_bevels(edit self) {
  @upright.clear(@groups.size)
  @slanted.clear(@groups.size)
  @curved.clear(@groups.size)
  for group in @groups {
    floors = @floors[group.first..Int(group.first) + group_size]
    uncovered = masks.bitmask_x16(k => floors[k] == 0)
    upright: u16 = if @shapes[group.stroke].across.per_row == 0.0 { 0xffff } else { 0 }
    @upright.add(group, group.straight & uncovered & upright)
    @slanted.add(group, group.straight & uncovered & ~upright)
    @curved.add(group, group.curved & uncovered)
  }
}

// Empties the queue, and makes room for all the tiles of this many groups.
inline fn Queue.clear(edit self, group_count: Size) {
  @count = 0
  if @tiles.size < group_size * group_count { @tiles.grow_to(group_size * group_count, (0, 0)) }
}

// It writes four at a time, whether or not there are so many, since that seldom needs a branch.
inline fn Queue.add(edit self, group: Group, tiles: u16) {
  var rest = u64(tiles), at = @count
  @count += tiles.count_ones()
  loop {
    edit slots = @tiles[at..at + 4]
    for k in 0..4 {
      slots[k] = (group.stroke, group.first + u16(rest.trailing_zeros()))
      rest = rest & (rest -% 1)
    }

    if rest == 0 { return }
    at += 4
  }
}

simd fn DepthMap.draw_bevels(edit self, top: Size) {
  for at in 0..@upright.count { @draw_bevel(:upright, @upright.tiles[at], top) }
  for at in 0..@slanted.count { @draw_bevel(:slanted, @slanted.tiles[at], top) }
  for at in 0..@curved.count { @draw_bevel(:curved, @curved.tiles[at], top) }
}

inline fn DepthMap.draw_bevel(edit self, kind: Bevel, queued: (u16, u16), top: Size) {
  (stroke, tile) = queued
  left = Int(tile) * tile_width
  unsure = estimate_tile(@shapes[stroke], kind, left, top, @tolerance, @width, edit @reliefs)
  if unsure != 0 { @draw_exactly(tile, unsure, top) }
}

// Raises a tile's pixels to the least that their reliefs could be. Returns a bit for each of its
// columns in which that may not be exact.
inline fn estimate_tile(
  shape: Shape,
  kind: Bevel,
  left: Size,
  top: Size,
  tolerance: u16,
  width: Size,
  edit reliefs: [Relief],
) -> u16 {
  proved require shape.is_within(tolerance)
  claim if is_tile_for(shape, kind, left, top, width) {
    every row in 0..band_height {
      every k in 0..tile_width {
        at = row * width + left + k
        distance = shape.distance(kind, F64(left), F64(top), k, row)
        is_raised((old reliefs)[at], reliefs[at], distance, not has_bit(result, k))
      }
    }
  } by {
    tile_is_raised(shape, kind, left, top, tolerance, width, old reliefs, reliefs, result)
  }

  (x, y) = (F64(left), F64(top))
  asides = shape.across.at_columns(x, y)
  alongs = shape.along.at_columns(x, y)
  afters = shape.past_end().at_columns(x, y)
  (forward, sideways) = (F32(shape.along.per_row), F32(shape.across.per_row))

  var heights = [u32(0); tile_width], fractions = [u32(0); tile_width]
  for row in 0..band_height {
    invariant if left + tile_width <= width {
      every other in 0..band_height {
        every k in 0..tile_width {
          at = other * width + left + k
          height = estimated_height(shape, kind, x, y, k, row_estimated(kind, other), tolerance)
          if other < row {
            at < reliefs.size
              and reliefs[at] == max(Int((old reliefs)[at]), height / step)
              and height % step <= fractions[k]
          } else {
            at >= reliefs.size or reliefs[at] == (old reliefs)[at]
          }
        }
      }
    }

    invariant if row > 0 {
      every k in 0..tile_width {
        heights[k]
            == estimated_height(shape, kind, x, y, k, row_estimated(kind, row - 1), tolerance)
          and heights[k] % step <= fractions[k]
      }
    }

    // Beside an upright stroke, every row is like the first.
    if row == 0 or kind != :upright {
      spec earlier = fractions
      for k in 0..tile_width {
        invariant every other in 0..tile_width { fractions[other] >= earlier[other] }

        aside = asides[k] + F32(row) * sideways
        (along, after) = (alongs[k] + F32(row) * forward, afters[k] + F32(row) * forward)
        heights[k] = height_at(estimate_distance(kind, aside, along, after), tolerance)
        fractions[k] = max(fractions[k], heights[k] % step)
      }
    }

    edit pixels = reliefs[row * width + left..row * width + left + tile_width]
    for k in 0..tile_width { pixels[k] = max(pixels[k], u8(heights[k] / step)) }
  }

  masks.bitmask_x16(k => fractions[k] >= step - 1 - 2 * u32(tolerance))
}

// The tile is on a page, and it's only called upright if the stroke is.
spec fn is_tile_for(shape: Shape, kind: Bevel, left: Int, top: Int, width: Int) -> Bool {
  (kind != :upright or shape.across.per_row == 0.0)
    and left + tile_width <= width <= 1 << 20
    and top <= 1 << 20
}

// A pixel at this distance from a stroke was raised no higher than the stroke's surface, and if the
// estimate was sure, to within a step of it. A tenth of a unit is left for `exact_relief`, whose
// 64-bit floats are rounded in another order.
spec fn is_raised(before: Int, after: Int, distance: F64, is_sure: Bool) -> Bool {
  height = radius_in_units - distance
  0 <= before <= after <= letter_relief
    and (after == before or F64(after * step) + 0.1 <= height)
    and (not is_sure or after == letter_relief or height + 0.1 <= F64((after + 1) * step))
}

inline fn estimate_distance(kind: Bevel, aside: F32, along: F32, after: F32) -> F32 {
  past = larger(larger(-along, after), 0.0)
  if kind == :curved { (past * past + aside * aside).sqrt() } else { aside.abs() }
}

// Returns the least that the height could be. The wall and the top are flat, so there's no step to
// be unsure of on either.
inline fn height_at(distance: F32, tolerance: u16) -> u32 {
  u32((F32(radius_in_units - F64(tolerance)) - distance).to_int_clamped(0, letter_relief * step))
}

// Draws these columns of a tile for every stroke that reaches it. That includes those that left the
// tile to a neighbour, since rounding can make either of two equal heights the greater.
simd fn DepthMap.draw_exactly(edit self, tile: u16, columns: u16, top: Size) {
  for group in @groups {
    lane = Int(tile) - Int(group.first)
    if lane < 0 or lane >= group_size or ((group.inked >> lane) & 1) == 0 { continue }

    stroke = @lettering.strokes[group.stroke]
    var rest = u64(columns)
    while rest != 0 {
      column = Int(tile) * tile_width + masks.first_set_bit(rest)
      rest = masks.clear_first_set_bit(rest)

      var exact = [0; band_height]
      for row in 0..band_height {
        spot = Spot {
          x: (F64(column) + 0.5) * @pixel_length,
          y: (F64(top) + F64(row) + 0.5) * @pixel_length,
        }

        exact[row] = exact_relief(stroke, @lettering.pen_radius, spot)
      }

      for row in 0..band_height {
        edit relief = @reliefs[row * @width + column]
        relief = max(relief, u8(exact[row]))
      }
    }
  }
}

// Returns how high a stroke's surface is at a spot.
inline fn exact_relief(stroke: PenStroke, radius: F64, spot: Spot) -> Int {
  run = stroke.to.x - stroke.from.x
  drop = stroke.to.y - stroke.from.y
  length_squared = run * run + drop * drop
  per_length_squared = if length_squared == 0.0 { 0.0 } else { 1.0 / length_squared }
  steepness = F64(letter_relief) / (bevel * radius)

  // x and y are measured from the stroke's start, and `along` finds the stroke's nearest point.
  (x, y) = (spot.x - stroke.from.x, spot.y - stroke.from.y)
  along = ((x * run + y * drop) * per_length_squared).clamp(0.0, 1.0)
  (dx, dy) = (x - along * run, y - along * drop)
  inside = radius - (dx * dx + dy * dy).sqrt()
  (inside * steepness).to_int_clamped(0, letter_relief)
}
