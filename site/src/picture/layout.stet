// Spreads the stones into a branching display that fits the canvas.
import ../rules/slate { Piece }
import ./geometry { Point, blend }
import ./stones { Stone }

// A shift and a scale. It puts a stone in the display, or the display on the canvas.
pub data Pose { offset: Point = Point {}, scale: F64 = 1.0 }

pub fn Pose.apply(self, point: Point) -> Point { @offset + point * @scale }
pub fn Pose.undo(self, point: Point) -> Point { (point - @offset) / @scale }

pub fn Pose.toward(self, other: Pose, part: F64) -> Pose {
  Pose { offset: @offset.toward(other.offset, part), scale: blend(@scale, other.scale, part) }
}

pub fn Pose.top_of(self, stone: Stone) -> Point { @apply(stone.middle.down(-stone.size.y / 2.0)) }
pub fn Pose.bottom_of(self, stone: Stone) -> Point { @apply(stone.middle.down(stone.size.y / 2.0)) }

// Each piece has a lane that holds it and all that broke from it. `lane` is its width, and `reach`
// is how far it goes to the right of the piece's middle.
pub data Berth { pose: Pose, lane: F64, reach: F64 }

// There's a berth for each piece, in the same order. The slab's top is at y = 0.
pub data Layout { berths: List<Berth>, camera: Pose }

// The room above the slab for the held-back rows, and under a fragment for its caption and tray.
pub const headroom = 90.0
pub const caption_height = 52.0
pub const tray_height = 56.0

const level_height = 118.0
const narrowest_lane = 126.0
const gutter = 22.0

// A piece that has been cracked shrinks to fit this.
pub const junction_size = Point { x: 66.0, y: 42.0 }

// Stones give way before the words do, since zooming out makes those hard to read.
pub fn arrange(pieces: [Piece], stones: [Stone], canvas: Point) -> Layout {
  var best = arrange_at(0.26, pieces, stones, canvas), best_score = 0.0
  for step in 0..24 {
    scale = 0.26 + 0.04 * F64(step)
    layout = arrange_at(scale, pieces, stones, canvas)
    score = scale * layout.camera.scale.powi(5)
    if score > best_score { (best, best_score) = (layout, score) }
  }

  best
}

fn arrange_at(scale: F64, pieces: [Piece], stones: [Stone], canvas: Point) -> Layout {
  var berths = List.filled(pieces.size, Berth { pose: Pose {}, lane: 0.0, reach: 0.0 })
  _ = place(0, 0.0, scale, pieces, stones, edit berths)

  var bottom = 0.0
  for at, berth in berths { bottom = max(bottom, berth.pose.bottom_of(stones[at]).y) }
  size = Point { x: berths[0].lane + gutter, y: headroom + bottom + caption_height + tray_height }
  zoom = min(min(canvas.x / size.x, canvas.y / size.y), 1.1).clamp(0.01, 1.1)
  spare = canvas - size * zoom
  offset = Point { x: spare.x / 2.0 + gutter / 2.0 * zoom, y: spare.y * 0.45 + headroom * zoom }
  Layout { berths, camera: Pose { offset, scale: zoom } }
}

// Places a piece and those under it in a lane that starts at `left`, and returns the piece's x.
fn place(
  at: Int,
  left: F64,
  scale: F64,
  pieces: [Piece],
  stones: [Stone],
  edit berths: [Berth],
) -> F64 {
  stone = stones[at]
  top = level_height * F64(pieces[at].route.size)
  crack = pieces[at].crack else {
    grown = max(scale, 34.0 / max(stone.size.x, stone.size.y))
    lane = max(stone.size.x * grown + gutter, narrowest_lane)
    berths[at] = Berth {
      pose: hung(stone, Point { x: left + lane / 2.0, y: top }, grown),
      lane,
      reach: lane / 2.0,
    }

    return left + lane / 2.0
  }

  first = place(crack.left, left, scale, pieces, stones, edit berths)
  second = place(crack.left + 1, left + berths[crack.left].lane, scale, pieces, stones, edit berths)
  x = (first + second) / 2.0
  shrunk = min(junction_size.x / stone.size.x, junction_size.y / stone.size.y)
  lane = berths[crack.left].lane + berths[crack.left + 1].lane
  berths[at] = Berth {
    pose: hung(stone, Point { x, y: top }, shrunk),
    lane,
    reach: left + lane - x,
  }

  x
}

fn hung(stone: Stone, top: Point, scale: F64) -> Pose {
  Pose { offset: top - stone.middle.down(-stone.size.y / 2.0) * scale, scale }
}
