// Paints a piece as it breaks.
import browser
import ./geometry { Point, ease, noise }
import ./ink { Pen, add_disc, posed, stroke_with, trace_line }
import ./rock
import ./scene { Breaking, Scene }
import ./stones { Fleck }

pub fn paint(pen: Pen, scene: Scene, breaking: Breaking) {
  posed(pen, breaking.pose, () => {
    if breaking.progress < 1.0 {
      paint_strained(pen, scene, breaking)
    } else {
      paint_dust(
        pen,
        scene.parts[breaking.at].stone.seam,
        breaking.progress - 1.0,
        breaking.pose.scale,
      )
    }
  })
}

fn paint_strained(pen: Pen, scene: Scene, breaking: Breaking) {
  part = scene.parts[breaking.at]
  crack = part.piece.crack else return
  crossed = ease(breaking.progress / 0.85)
  flecks = (scene.parts[crack.left].stone.flecks + scene.parts[crack.left + 1].stone.flecks).map(
    fleck => Fleck { ..fleck, at: fleck.from.toward(fleck.at, crossed) }
  )
  rock.paint_stone(pen, part.stone, breaking.pose.scale)
  rock.paint_flecks(pen, flecks, part.stone.fleck_radius, breaking.pose.scale)

  seam = part.stone.seam
  run = (F64(seam.size + 1) * breaking.progress.sqrt()).to_int_clamped(0, seam.size)
  trace_line(pen, seam[..run])
  stroke_with(pen, "#11151a", (2.0 + 4.0 * breaking.progress) / breaking.pose.scale)
  stroke_with(pen, ink.paper, (0.6 + 1.8 * breaking.progress) / breaking.pose.scale)
}

// Grit flies from the crack, falls and fades.
fn paint_dust(pen: Pen, seam: [Point], age: F64, scale: F64) {
  pen.begin_path()
  for grain in 0..48 {
    seed = F64(grain)
    thrown = Point { x: 70.0 * noise(seed + 0.1), y: 50.0 * noise(seed + 0.2) - 30.0 + 110.0 * age }
    add_disc(
      pen,
      seam[grain % seam.size] + thrown * (age / scale),
      (1.6 + noise(seed + 0.3)) / scale,
    )
  }

  pen.fill_style = "rgb(70 80 90 / {max(1.0 - age, 0.0)})"
  pen.fill()
}
