// Points and convex polygons, with y pointing down.

pub data Point { x: F64 = 0.0, y: F64 = 0.0 }
pub Point is vector

pub fn Point.at_angle(radians: F64) -> Point { Point { x: radians.cos(), y: radians.sin() } }
pub fn Point.length(self) -> F64 { @x.hypot(@y) }
pub fn Point.dot(self, other: Point) -> F64 { @x * other.x + @y * other.y }
pub fn Point.cross(self, other: Point) -> F64 { @x * other.y - @y * other.x }
pub fn Point.down(self, distance: F64) -> Point { Point { x: @x, y: @y + distance } }
pub fn Point.toward(self, other: Point, part: F64) -> Point { self + (other - self) * part }

pub fn blend(from: F64, to: F64, part: F64) -> F64 { from + (to - from) * part }

// Goes from 0 to 1 with a gentle start and end.
pub fn ease(part: F64) -> F64 {
  t = part.clamp(0.0, 1.0)
  t * t * (3.0 - 2.0 * t)
}

// A number from -1 to 1 that looks random, but is always the same for the same seed.
pub fn noise(seed: F64) -> F64 {
  ((seed * 12.9898).sin() * 43758.5453).floor_mod(1.0) * 2.0 - 1.0
}

// The corners go clockwise.
pub data Polygon { corners: List<Point> }

pub fn Polygon.edges(self) -> List<(Point, Point)> {
  List.filled_by(@corners.size, i => (@corners[i], @corners[(i + 1) % @corners.size]))
}

pub fn Polygon.area(self) -> F64 { @edges().sum(((from, to)) => from.cross(to)) / 2.0 }
pub fn Polygon.perimeter(self) -> F64 { @edges().sum(((from, to)) => (to - from).length()) }

// The least and the most that the polygon reaches along a direction.
pub fn Polygon.reach(self, direction: Point) -> (F64, F64) {
  var least = F64.infinity(), most = -F64.infinity()
  for corner in @corners {
    least = min(least, corner.dot(direction))
    most = max(most, corner.dot(direction))
  }

  (least, most)
}

// The middle and the size of the box around the polygon.
pub fn Polygon.box(self) -> (Point, Point) {
  (left, right) = @reach(Point { x: 1.0 })
  (top, bottom) = @reach(Point { y: 1.0 })
  (Point { x: left + right, y: top + bottom } / 2.0, Point { x: right - left, y: bottom - top })
}

// Whether a point is inside, and at least `margin` from every edge.
pub fn Polygon.holds(self, point: Point, margin: F64 = 0.0) -> Bool {
  for i, from in @corners {
    edge = @corners[(i + 1) % @corners.size] - from
    if edge.cross(point - from) < margin * edge.length() { return false }
  }

  true
}

// The part that reaches no further than `limit` along a direction.
fn Polygon.clipped(self, direction: Point, limit: F64) -> Polygon {
  var corners = List<Point>()
  for (from, to) in @edges() {
    (a, b) = (from.dot(direction) - limit, to.dot(direction) - limit)
    if a <= 0.0 { corners.push(from) }
    if a * b < 0.0 { corners.push(from.toward(to, a / (a - b))) }
  }

  Polygon { corners }
}

pub data Halves { near: Polygon, far: Polygon, seam: (Point, Point) }

// Cuts across a direction, so that the near part has `share` of the area.
pub fn Polygon.cut(self, direction: Point, share: F64) -> Halves {
  (least, most) = @reach(direction)
  var low = least, high = most
  wanted = @area() * share
  for _ in 0..30 {
    middle = (low + high) / 2.0
    if @clipped(direction, middle).area() < wanted { low = middle } else { high = middle }
  }

  near = @clipped(direction, low)
  seam = near.edges()
    .min_by(((from, to)) => (2.0 * low - (from + to).dot(direction)).abs().ordered_bits())
  Halves {
    near,
    far: @clipped(direction * -1.0, -low),
    seam: seam else panic("a cut leaves an edge"),
  }
}

// Spreads points evenly, by the R2 sequence. The margin is narrowed for a polygon that's too thin.
pub fn Polygon.scatter(self, count: Size, margin: F64) -> List<Point> {
  (middle, size) = @box()
  inset = min(margin, 0.7 * @area() / @perimeter())
  var points = List<Point>(), step = 0.0
  while points.size < count {
    step += 1.0
    offset = Point {
      x: (step * 0.7548776662).floor_mod(1.0) - 0.5,
      y: (step * 0.5698402910).floor_mod(1.0) - 0.5,
    }

    point = middle + offset * max(size.x, size.y)
    if @holds(point, margin: inset) { points.push(point) }
  }

  points
}
