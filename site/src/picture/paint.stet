// Paints one frame of the display.
import browser
import ../rules/wording { Answer, Signpost }
import ./beads
import ./fracture
import ./geometry { Point }
import ./ink { Pen, fill_box, posed, sans, serif, stroke_with, wrap, write }
import ./layout { junction_size }
import ./ribbon { ribbon_to }
import ./rock
import ./scene { Frame, Part, Scene, Stance }

// `lit` is a part to pick out, along with the way to it, and `row` is a fleck to ring. `poured` is
// how many seconds ago the held-back rows were poured.
pub data Marks { lit: Int?, row: Int?, poured: F64? }

pub fn paint(pen: Pen, scene: Scene, frame: Frame, marks: Marks) {
  pen.line_join = :round
  pen.text_align = :center
  posed(pen, frame.camera, () => {
    for at in 0..scene.parts.size { paint_ribbon(pen, at, scene, frame, marks) }
    for at in 0..scene.parts.size { paint_part(pen, at, scene, frame, marks) }
    for breaking in frame.breaking { fracture.paint(pen, scene, breaking) }
    for at, part in scene.parts { paint_words(pen, part, frame.stances[at]) }
    beads.paint(pen, scene, frame, marks.poured)
  })
}

// A ribbon's width follows its rows, and its gold core is the successes among them.
fn paint_ribbon(pen: Pen, at: Int, scene: Scene, frame: Frame, marks: Marks) {
  ribbon = ribbon_to(at, scene, frame) else return
  stone = scene.parts[at].stone
  width = 3.0 + 20.0 * F64(stone.tally.total()) / F64(scene.parts[0].stone.tally.total())
  (first, second) = ribbon.handles()
  pen.global_alpha = frame.stances[at].way_in
  pen.begin_path()
  pen.move_to(ribbon.from.x, ribbon.from.y)
  pen.bezier_curve_to(first.x, first.y, second.x, second.y, ribbon.to.x, ribbon.to.y)

  // It goes on behind a fragment, whose top may be uneven.
  pose = frame.stances[at].pose
  end = if scene.parts[at].piece.is_fragment() {
    pose.apply(stone.middle)
  } else {
    pose.top_of(stone)
  }

  pen.line_to(ribbon.to.x, end.y)
  if marks.lit is some(lit)
      and scene.parts[lit].piece.place.starts_with(scene.parts[at].piece.place) {
    stroke_with(pen, ink.accent, width + 3.5)
  }

  stroke_with(pen, "#c3c4bd", width)
  if stone.tally.successes > 0 { stroke_with(pen, "#e8b648", width * stone.tally.share()) }
  pen.global_alpha = 1.0
}

fn paint_part(pen: Pen, at: Int, scene: Scene, frame: Frame, marks: Marks) {
  (part, pose) = (scene.parts[at], frame.stances[at].pose)
  if frame.breaking.any(it => it.progress < 1.0 and (at == it.at or part.parent == it.at)) {
    return
  }

  posed(pen, pose, () => {
    if marks.lit == at and frame.breaking.is_empty() {
      rock.paint_halo(pen, part.stone, pose.scale)
    }

    if part.piece.crack is some(crack) {
      halves = [scene.parts[crack.left].stone, scene.parts[crack.left + 1].stone]
      pen.global_alpha = frame.stances[at].label.cbrt()
      rock.paint_imprint(pen, part.stone, halves, pose.scale)
    } else {
      rock.paint_stone(pen, part.stone, pose.scale)
      rock.paint_flecks(pen, part.stone.flecks, part.stone.fleck_radius, pose.scale)
      if part.stone.flecks.first_where(it => it.row == marks.row) is some(fleck) {
        rock.paint_ring(pen, fleck, part.stone.fleck_radius, pose.scale)
      }
    }
  })
}

fn paint_words(pen: Pen, part: Part, stance: Stance) {
  pen.global_alpha = stance.way_in
  if part.signpost is some(signpost) {
    paint_signpost(pen, signpost, stance.pose.top_of(part.stone), min(stance.reach * 2.0, 236.0))
  }

  pen.global_alpha = stance.label
  if part.piece.is_fragment() {
    paint_caption(pen, part, stance)
  } else {
    paint_question(pen, part, stance)
  }

  pen.global_alpha = 1.0
}

fn paint_signpost(pen: Pen, signpost: Signpost, top: Point, lane: F64) {
  font = "500 12.5px {sans}"
  pen.font = font
  lines = answer_lines(pen, signpost.answer, lane - 18.0)
  var width = 54.0
  for line in lines { width = max(width, pen.measure_text(line).width + 14.0) }
  height = 14.0 * F64(lines.size + Int(signpost.takes_blanks)) + 6.0

  corner = Point { x: top.x - width / 2.0, y: top.y - height - 6.0 }
  fill_box(pen, corner, Point { x: width, y: height }, 4.0, "#fffdf7")
  stroke_with(pen, "#cfc4aa", 1.0)
  first = Point { x: top.x, y: corner.y + 14.5 }
  for i, line in lines { write(pen, line, first.down(14.0 * F64(i)), font, ink.ink) }
  if signpost.takes_blanks {
    write(
      pen,
      "or blank",
      first.down(14.0 * F64(lines.size) - 0.5),
      "italic 12px {serif}",
      ink.faded_ink,
    )
  }
}

// It gives as many names as fit on two lines. One that's alone is cut short, and not counted.
fn answer_lines(pen: Pen, answer: Answer, width: F64) -> List<Text> {
  var shown = answer.choices.size
  if shown > 1 and not ink.wraps_whole(pen, answer.in_full(), width, 2) {
    shown = 0
    while ink.wraps_whole(pen, answer.naming(shown + 1), width, 2) { shown += 1 }
  }

  wrap(pen, answer.naming(shown), width, 2)
}

fn paint_question(pen: Pen, part: Part, stance: Stance) {
  beside = Point { x: min(part.stone.size.x * stance.pose.scale, junction_size.x) / 2.0 + 9.0 }
  room = min(stance.reach - beside.x + 4.0, 220.0)
  pen.font = "italic 600 16px {serif}"
  font = "italic 600 {if ink.fits(pen, part.question, room) { 16 } else { 14 }}px {serif}"
  pen.font = font
  lines = wrap(pen, part.question, room, 2)
  first = (stance.pose.apply(part.stone.middle) + beside).down(13.0 - 8.5 * F64(lines.size))
  pen.text_align = :left
  for i, line in lines { write(pen, line, first.down(17.0 * F64(i)), font, ink.ink) }
  pen.text_align = :center
}

fn paint_caption(pen: Pen, part: Part, stance: Stance) {
  tally = part.stone.tally
  below = stance.pose.bottom_of(part.stone)
  color = if tally.share() > 0.5 { "#8f5f00" } else { "#46525e" }
  write(pen, wording.percent(tally), below.down(32.0), "600 21px {serif}", color)
  purity = if tally.is_pure() { " · pure" } else { "" }
  write(pen, wording.out_of(tally) + purity, below.down(47.0), "12px {sans}", ink.faded_ink)
}
