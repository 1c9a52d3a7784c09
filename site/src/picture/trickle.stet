// Where each held-back row is as it falls from the sieve, through the cracks, to a tray.
import ./geometry { Point, ease, noise }
import ./layout { caption_height }
import ./ribbon { ribbon_to }
import ./scene { Bead, Frame, Scene }

// How long the sieve takes to empty.
const emptying_seconds = 2.8

// A box that holds beads in rows, from the bottom up.
pub data Tray { corner: Point, size: Point, count: Int }

pub fn sieve(scene: Scene, frame: Frame) -> Tray {
  top = frame.stances[0].pose.top_of(scene.parts[0].stone)
  Tray {
    corner: top + Point { x: -110.0, y: -60.0 },
    size: Point { x: 220.0, y: 36.0 },
    count: scene.beads.size,
  }
}

pub fn tray_under(at: Int, scene: Scene, frame: Frame) -> Tray {
  bottom = frame.stances[at].pose.bottom_of(scene.parts[at].stone)
  corner = bottom + Point { x: -54.0, y: caption_height + 4.0 }
  Tray { corner, size: Point { x: 108.0, y: 27.0 }, count: scene.parts[at].bead_count }
}

// The fewest rows that hold all the beads.
fn Tray.row_count(self) -> Int {
  var rows = (@size.y / 9.0).to_int_clamped(1, 100)
  while rows * (@size.x / @size.y * F64(rows)).to_int_clamped() < @count { rows += 1 }
  rows
}

pub fn Tray.pitch(self) -> F64 { @size.y / F64(@row_count()) }

pub fn Tray.slot(self, number: Int) -> Point {
  (rows, pitch) = (@row_count(), @pitch())
  margin = (@size.x - F64(@count.ceil_div(rows)) * pitch) / 2.0
  @corner + Point {
    x: margin + (F64(number / rows) + 0.5) * pitch,
    y: @size.y - (F64(number % rows) + 0.5) * pitch,
  }
}

// Each leg of a fall takes the same time: one to the slab, one for each crack, and one to the tray.
fn legs_to(at: Int, scene: Scene) -> Int { scene.parts[at].piece.route.size + 2 }

fn most_legs(scene: Scene) -> F64 {
  F64(scene.parts.map(part => part.piece.route.size).max() else 0) + 2.0
}

fn leg_seconds(scene: Scene) -> F64 { min(0.45, 3.0 / most_legs(scene)) }

pub fn total_seconds(scene: Scene) -> F64 {
  emptying_seconds + leg_seconds(scene) * most_legs(scene)
}

pub type Stage = waiting | falling | landed
pub data Drop { bead: Bead, stage: Stage, at: Point, radius: F64 }

// Every bead is waiting until the pour has begun.
pub fn drops(scene: Scene, frame: Frame, seconds: F64?) -> List<Drop> {
  (from, leg) = (sieve(scene, frame), leg_seconds(scene))
  List.filled_by(scene.beads.size, number => {
    bead = scene.beads[number]
    legs = ((seconds else -1.0) - emptying_seconds * F64(number) / F64(scene.beads.size)) / leg
    start = from.slot(number)
    if legs <= 0.0 {
      return Drop { bead, stage: :waiting, at: start, radius: from.pitch() * 0.42 }
    }

    tray = tray_under(bead.fragment, scene, frame)
    end = tray.slot(bead.slot)
    if legs >= F64(legs_to(bead.fragment, scene)) {
      return Drop { bead, stage: :landed, at: end, radius: tray.pitch() * 0.42 }
    }

    sway = Point { x: 3.0 * noise(F64(number)) }
    at = along_fall(start, end, bead.fragment, legs, scene, frame) + sway
    Drop { bead, stage: :falling, at, radius: max(from.pitch() * 0.5, 1.6) }
  })
}

fn along_fall(
  start: Point,
  end: Point,
  fragment: Int,
  legs: F64,
  scene: Scene,
  frame: Frame,
) -> Point {
  (leg, part) = (legs.floor().to_int_clamped(), legs.floor_mod(1.0))
  if leg == 0 { return dropping(start, mouth(0, scene, frame), part) }
  if leg == legs_to(fragment, scene) - 1 {
    return dropping(mouth(fragment, scene, frame), end, part)
  }

  var at = fragment
  while scene.parts[at].piece.route.size > leg {
    at = scene.parts[at].parent else panic("it has a route")
  }

  ribbon = ribbon_to(at, scene, frame) else panic("only the slab has no ribbon")
  parent = scene.parts[at].parent else panic("only the slab has no parent")
  if part < 0.2 {
    return mouth(parent, scene, frame).toward(ribbon.from, part / 0.2)
  }

  if part < 0.85 { return ribbon.point((part - 0.2) / 0.65) }
  ribbon.to.toward(mouth(at, scene, frame), (part - 0.85) / 0.15)
}

fn mouth(at: Int, scene: Scene, frame: Frame) -> Point {
  frame.stances[at].pose.top_of(scene.parts[at].stone)
}

fn dropping(from: Point, to: Point, part: F64) -> Point {
  Point { x: from.toward(to, ease(part)).x, y: from.toward(to, part * (0.4 + 0.6 * part)).y }
}
