// The way from a crack down to one of its pieces.
import ./geometry { Point }
import ./scene { Frame, Scene }

// The room above a piece for the words of its answer.
pub const signpost_height = 34.0

// It's a Bézier curve that leaves and arrives going straight down.
pub data Ribbon { from: Point, to: Point }

pub fn ribbon_to(at: Int, scene: Scene, frame: Frame) -> Ribbon? {
  parent = try scene.parts[at].parent
  Ribbon {
    from: frame.stances[parent].pose.bottom_of(scene.parts[parent].stone).down(-8.0),
    to: frame.stances[at].pose.top_of(scene.parts[at].stone).down(-signpost_height + 8.0),
  }
}

pub fn Ribbon.handles(self) -> (Point, Point) {
  drop = (@to.y - @from.y) * 0.75
  (@from.down(drop), @to.down(-drop))
}

pub fn Ribbon.point(self, part: F64) -> Point {
  (first, second) = @handles()
  middle = first.toward(second, part)
  early = @from.toward(first, part).toward(middle, part)
  late = middle.toward(second.toward(@to, part), part)
  early.toward(late, part)
}
