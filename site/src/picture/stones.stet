// Gives each piece its shape and its flecks. All of them are placed where they were in the whole
// slab, so the fragments would fit back together.
import math { pi }
import ../rules/slate { Piece, Slate }
import ../rules/tally { Tally }
import ./geometry { Point, Polygon, noise }

// A fleck is a row. `from` is where it was before its piece broke off.
pub data Fleck { row: Int, is_success: Bool, at: Point, from: Point }

// `core` is the shape with straight edges, and `outline` has them roughened.
pub data Stone {
  core: Polygon,
  outline: List<Point>,
  middle: Point,
  size: Point,
  flecks: List<Fleck>,
  fleck_radius: F64,
  tally: Tally,
  seam: List<Point> = [],
}

const slab_corners = [
  (-330.0, -196.0), (-60.0, -218.0), (250.0, -204.0), (362.0, -140.0), (388.0, 40.0),
  (338.0, 192.0), (40.0, 216.0), (-286.0, 200.0), (-376.0, 118.0), (-388.0, -90.0),
]

// Flecks are the same size throughout a slab, except in a stone that would be too crowded for them.
fn radius_for(core: Polygon, count: Int, slate: Slate) -> F64 {
  room = min(core.area() / F64(max(count, 1)), 270_000.0 / F64(max(slate.rows.size, 1)))
  min(room.sqrt() * 0.3, 15.0)
}

// There's a stone for each piece, in the same order.
pub fn carve(slate: Slate) -> List<Stone> {
  slab = Polygon { corners: slab_corners.map(((x, y)) => Point { x, y }) }
  flecks = slate.rows.map(row => Fleck {
    row: row.index,
    is_success: row.outcome == true,
    at: Point {},
    from: Point {},
  })

  var stones = List.filled(slate.pieces.size, shaped(slab, [], slate, none))
  stones[0] = shaped(slab, flecks, slate, none)

  // A piece always comes after the one that it broke from.
  for at, piece in slate.pieces {
    crack = piece.crack else continue
    goes_left = Set.of(slate.rows_in(slate.pieces[crack.left]).map(row => row.index))
    left = stones[at].flecks.filter(fleck => goes_left.has(fleck.row))
    right = stones[at].flecks.filter(fleck => not goes_left.has(fleck.row))

    // Area follows the number of rows, except that no piece is made too thin to tap.
    share = (F64(left.size) / F64(left.size + right.size)).clamp(0.1, 0.9)
    direction = across(stones[at], share)
    halves = stones[at].core.cut(direction, share)
    stones[at].seam = roughened(halves.seam.0, halves.seam.1, halves.near) + [halves.seam.1]
    stones[crack.left] = shaped(halves.near, left, slate, direction)
    stones[crack.left + 1] = shaped(halves.far, right, slate, direction)
  }

  stones
}

// A stone breaks in whichever of a few directions leaves the chunkiest pieces.
fn across(stone: Stone, share: F64) -> Point {
  slant = 0.12 * noise(stone.middle.x + stone.middle.y + 1.0)
  directions = [-0.7, -0.2, 0.2, 0.7, pi / 2.0 - 0.2, pi / 2.0 + 0.2].map(
    angle => Point.at_angle(angle + slant)
  )
  chunkiest = directions.min_by(direction => {
    halves = stone.core.cut(direction, share)
    (lankiness(halves.near) + lankiness(halves.far)).ordered_bits()
  })

  chunkiest else panic("there are directions")
}

// Height counts for more than width, since the display is short of it.
fn lankiness(core: Polygon) -> F64 {
  (_, size) = core.box()
  (core.perimeter() + size.y).powi(2) / core.area()
}

fn shaped(core: Polygon, take flecks: List<Fleck>, slate: Slate, direction: Point?) -> Stone {
  fleck_radius = radius_for(core, flecks.size, slate)
  var sites = core.scatter(flecks.size, fleck_radius + 9.0)

  // Flecks keep their order along the crack, so they only have to cross it.
  if direction is some(way) {
    flecks.sort_with((a, b) => way.cross(a.at) < way.cross(b.at))
    sites.sort_with((a, b) => way.cross(a) < way.cross(b))
  }

  for i, edit fleck in flecks {
    wobble = Point { x: noise(F64(fleck.row) + 0.3), y: noise(F64(fleck.row) + 0.7) }
    fleck = Fleck { ..fleck, from: fleck.at, at: sites[i] + wobble * (fleck_radius * 0.3) }
  }

  (middle, size) = core.box()
  successes = flecks.count(fleck => fleck.is_success)
  outline = core.edges().flat_map(((from, to)) => roughened(from, to, core))
  Stone {
    core,
    outline,
    middle,
    size,
    tally: Tally { successes, failures: flecks.size - successes },
    flecks,
    fleck_radius,
  }
}

// The points of a jagged edge, without its last. They go by position, so both sides of a crack
// agree.
fn roughened(from: Point, to: Point, core: Polygon) -> List<Point> {
  steps = ((to - from).length() / 17.0).to_int_clamped(1, 100)
  depth = min(4.5, core.area().abs().sqrt() * 0.06)
  List.filled_by(steps, step => {
    point = from.toward(to, F64(step) / F64(steps))
    seed = point.x.round() + 0.37 * point.y.round()
    meander = Point {
      x: (point.y / 23.0).sin() + (point.y / 41.0).sin(),
      y: (point.x / 29.0).sin(),
    }

    point + (Point { x: noise(seed), y: noise(seed + 0.5) } + meander * 0.8) * depth
  })
}
