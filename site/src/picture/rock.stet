// Paints stones and their flecks, in the slab's coordinates.
import browser
import math { pi, tau }
import ./geometry { Point, blend, noise }
import ./ink { Pen, add_disc, fill_shape, stroke_with, trace_line }
import ./layout { Pose }
import ./stones { Fleck, Stone }

pub fn paint_stone(pen: Pen, stone: Stone, scale: F64) {
  paint_thickness(pen, stone, scale)
  fill_shape(pen, stone.outline, face_color(stone))

  pen.save()
  pen.clip()
  paint_bedding(pen)
  paint_sheen(pen, stone)
  trace_line(pen, stone.outline)
  pen.close_path()
  stroke_with(pen, "rgb(255 255 255 / 0.2)", 2.4 / scale)
  pen.restore()
}

// A stone turns from slate blue to bronze as it gets rich.
fn face_color(stone: Stone) -> Text {
  warmth = ((stone.tally.share() - 0.5) * 2.0).clamp(0.0, 1.0)
  "rgb({blend(54.0, 84.0, warmth)} {blend(65.0, 63.0, warmth)} {blend(77.0, 38.0, warmth)})"
}

// Slate is made of leaves, which show along its lower edge.
fn paint_thickness(pen: Pen, stone: Stone, scale: F64) {
  leaf = Point { x: 0.7, y: 2.0 } * (1.0 / scale.sqrt())
  for depth, color in [
    "rgb(60 45 20 / 0.08)",
    "rgb(60 45 20 / 0.14)",
    "#1b2129",
    "#4a5561",
    "#222a33",
  ] {
    ink.posed(
      pen,
      Pose { offset: leaf * F64(5 - depth) },
      () => fill_shape(pen, stone.outline, color),
    )
  }
}

// The bands run through the whole slab, so they carry on from one fragment to the next.
fn paint_bedding(pen: Pen) {
  for band in 0..22 {
    seed = F64(band)
    pen.begin_path()
    for step in 0..=20 {
      x = -400.0 + 40.0 * F64(step)
      y = -270.0 + 25.0 * seed + 9.0 * noise(seed + 0.2) - x * 0.11
      pen.line_to(x, y + 7.0 * (x / 90.0 + seed * 0.6).sin() + 1.6 * noise(x + seed))
    }

    color = if band % 2 == 0 { "rgb(255 255 255 / 0.04)" } else { "rgb(0 0 0 / 0.09)" }
    stroke_with(pen, color, 7.0 + 6.5 * noise(seed + 0.9))
  }
}

fn paint_sheen(pen: Pen, stone: Stone) {
  (from, to) = (stone.middle - stone.size / 2.0, stone.middle + stone.size / 2.0)
  sheen = pen.create_linear_gradient(from.x, from.y, to.x, to.y)
  sheen.add_color_stop(0, "rgb(255 255 255 / 0.1)")
  sheen.add_color_stop(0.5, "rgb(255 255 255 / 0)")
  sheen.add_color_stop(1, "rgb(0 0 0 / 0.16)")
  pen.fill_style = sheen
  pen.fill_rect(from.x - 8.0, from.y - 8.0, stone.size.x + 16.0, stone.size.y + 16.0)
}

// Successes are gold ammonites and failures are gray chips, so they differ in more than color.
pub fn paint_flecks(pen: Pen, flecks: [Fleck], radius: F64, scale: F64) {
  pen.begin_path()
  for fleck in flecks {
    if not fleck.is_success { add_chip(pen, fleck, radius) }
  }

  pen.fill_style = ink.gray
  pen.fill()

  pen.begin_path()
  for fleck in flecks {
    if fleck.is_success { add_disc(pen, fleck.at, radius) }
  }

  pen.fill_style = ink.gold
  pen.fill()

  if radius * scale < 3.5 { return }
  pen.begin_path()
  for fleck in flecks {
    if fleck.is_success { add_coil(pen, fleck, radius) }
  }

  stroke_with(pen, "#8a5a0c", radius * 0.14)
}

fn tilt(fleck: Fleck) -> F64 { pi * noise(F64(fleck.row) + 0.1) }

fn add_chip(pen: Pen, fleck: Fleck, radius: F64) {
  for corner, reach in [1.0, 0.55, 0.85, 0.62] {
    point = fleck.at + Point.at_angle(tilt(fleck) + F64(corner) * pi / 2.0) * (radius * reach)
    if corner == 0 { pen.move_to(point.x, point.y) } else { pen.line_to(point.x, point.y) }
  }
}

fn add_coil(pen: Pen, fleck: Fleck, radius: F64) {
  pen.move_to(fleck.at.x, fleck.at.y)
  for step in 1..=22 {
    part = F64(step) / 22.0
    point = fleck.at + Point.at_angle(tilt(fleck) + part * 1.9 * tau) * (radius * part.pow(1.4))
    pen.line_to(point.x, point.y)
  }
}

// What's left of a piece that has been cracked: its two halves, pale and a little apart.
pub fn paint_imprint(pen: Pen, whole: Stone, halves: [Stone], scale: F64) {
  for half in halves {
    away = half.middle - whole.middle
    ink.posed(pen, Pose { offset: away * (2.0 / scale / max(away.length(), 1.0)) }, () => {
      fill_shape(pen, half.outline, "#77828c")
      stroke_with(pen, "#4c5660", 1.0 / scale)
    })
  }
}

pub fn paint_halo(pen: Pen, stone: Stone, scale: F64) {
  trace_line(pen, stone.outline)
  pen.close_path()
  stroke_with(pen, ink.accent, 13.0 / scale)
  stroke_with(pen, ink.paper, 9.0 / scale)
}

pub fn paint_ring(pen: Pen, fleck: Fleck, radius: F64, scale: F64) {
  pen.begin_path()
  add_disc(pen, fleck.at, radius + 3.0 / scale)
  stroke_with(pen, "white", 1.5 / scale)
}
