// Paints the held-back rows, with the sieve that they wait in and the trays that they land in.
import browser
import ../rules/tally { Tally }
import ../rules/wording
import ./geometry { Point }
import ./ink { Pen, add_disc, fill_box, sans, serif, stroke_with, write }
import ./scene { Frame, Scene }
import ./trickle { Drop, Tray }

const tray_ink = "#1f6a6a"

// `seconds` is how long ago the pour began, if it has.
pub fn paint(pen: Pen, scene: Scene, frame: Frame, seconds: F64?) {
  drops = trickle.drops(scene, frame, seconds)
  paint_sieve(pen, trickle.sieve(scene, frame), drops.count(drop => drop.stage == :waiting))
  for at, part in scene.parts {
    if seconds is none or not part.piece.is_fragment() { continue }
    paint_tray(pen, trickle.tray_under(at, scene, frame), landed_in(at, drops))
  }

  // A row's outcome stays hidden until it leaves the sieve.
  paint_drops(pen, drops.filter(drop => drop.stage == :waiting), "#cdbf9f", "#8d7f5f")
  shown = drops.filter(drop => drop.stage != :waiting)
  paint_drops(pen, shown.filter(drop => drop.bead.outcome is none), "#ffffff", ink.faded_ink)
  paint_drops(pen, shown.filter(drop => drop.bead.outcome == false), "#66747f", "#e9edf0")
  paint_drops(pen, shown.filter(drop => drop.bead.outcome == true), ink.gold, "#8a5a0c")
}

fn landed_in(at: Int, drops: [Drop]) -> Tally {
  landed = drops.filter(drop => drop.stage == :landed and drop.bead.fragment == at)
  Tally {
    successes: landed.count(drop => drop.bead.outcome == true),
    failures: landed.count(drop => drop.bead.outcome == false),
  }
}

fn paint_box(pen: Pen, tray: Tray) {
  rim = Point { x: 3.0, y: 3.0 }
  fill_box(pen, tray.corner - rim, tray.size + rim * 2.0, 6.0, "#fbfdf9")
  stroke_with(pen, tray_ink, 1.2)
}

fn paint_sieve(pen: Pen, sieve: Tray, waiting: Int) {
  pen.global_alpha = if waiting == 0 { 0.45 } else { 1.0 }
  paint_box(pen, sieve)
  above = sieve.corner + Point { x: sieve.size.x / 2.0, y: -9.0 }
  write(
    pen,
    "{sieve.count.with_noun("row", "rows")} held back",
    above,
    "italic 14px {serif}",
    tray_ink,
  )
  pen.global_alpha = 1.0
}

fn paint_tray(pen: Pen, tray: Tray, landed: Tally) {
  paint_box(pen, tray)
  below = tray.corner + Point { x: tray.size.x / 2.0, y: tray.size.y + 18.0 }
  text = if landed.total() == 0 {
    "–"
  } else {
    "{wording.percent(landed)} · {wording.out_of(landed)}"
  }

  write(pen, text, below, "600 12px {sans}", tray_ink)
}

fn paint_drops(pen: Pen, drops: [Drop], color: Str, rim: Str) {
  pen.begin_path()
  for drop in drops { add_disc(pen, drop.at, drop.radius) }
  stroke_with(pen, rim, min(1.4, (drops.first()?.radius else 1.0) * 0.4))
  pen.fill_style = color
  pen.fill()
}
