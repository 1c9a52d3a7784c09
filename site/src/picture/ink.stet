// The colors, and the small strokes that the rest of the drawing is made from.
import browser
import math { tau }
import ./geometry { Point }
import ./layout { Pose }
import ./onlooker { Onlooker, Words }

pub type Pen = CanvasRenderingContext2D

pub const paper = "#f3ecdd"
pub const ink = "#2b2925"
pub const faded_ink = "#6b6353"
pub const gold = "#f5bd45"
pub const dark_gold = "#b9800f"
pub const gray = "#8c9aa6"
pub const accent = "#b4481f"

pub const serif = "'Iowan Old Style', 'Palatino Linotype', Palatino, Georgia, serif"
pub const sans = "system-ui, sans-serif"

// Draws in a pose's own coordinates, and then puts the pen back as it was.
pub fn posed(pen: Pen, pose: Pose, draw: fn()) {
  pen.save()
  pen.translate(pose.offset.x, pose.offset.y)
  pen.scale(pose.scale, pose.scale)
  draw()
  pen.restore()
}

pub fn trace_line(pen: Pen, points: [Point]) {
  pen.begin_path()
  for point in points { pen.line_to(point.x, point.y) }
}

pub fn fill_shape(pen: Pen, points: [Point], color: Str) {
  trace_line(pen, points)
  pen.close_path()
  pen.fill_style = color
  pen.fill()
}

pub fn stroke_with(pen: Pen, color: Str, width: F64) {
  pen.stroke_style = color
  pen.line_width = width
  pen.stroke()
}

// Adds a disc to the current path.
pub fn add_disc(pen: Pen, middle: Point, radius: F64) {
  pen.move_to(middle.x + radius, middle.y)
  pen.arc(middle.x, middle.y, radius, 0, tau)
}

pub fn fill_box(pen: Pen, corner: Point, size: Point, radius: F64, color: Str) {
  pen.begin_path()
  pen.round_rect(corner.x, corner.y, size.x, size.y, radius)
  pen.fill_style = color
  pen.fill()
}

pub fn write(pen: Pen, text: Str, at: Point, font: Str, color: Str) {
  pen.font = font
  pen.fill_style = color
  pen.fill_text(text, at.x, at.y)

  // The pen is only ever shifted and scaled.
  pose = pen.get_transform()
  on_canvas = Point { x: pose.e + pose.a * at.x, y: pose.f + pose.d * at.y }
  Onlooker.sees(Words { text, at: on_canvas, opacity: pen.global_alpha })
}

// Breaks text into lines in the pen's font. What doesn't fit is replaced by an ellipsis.
pub fn wrap(pen: Pen, text: Str, width: F64, most_lines: Int) -> List<Text> {
  broken(pen, text, width, most_lines).map(line => shortened(pen, line, width))
}

// Whether `wrap` would keep all of the text.
pub fn wraps_whole(pen: Pen, text: Str, width: F64, most_lines: Int) -> Bool {
  broken(pen, text, width, most_lines).all(line => fits(pen, line, width))
}

// The last line takes all that's left.
fn broken(pen: Pen, text: Str, width: F64, most_lines: Int) -> List<Text> {
  var lines = List<Text>()
  for word in text.words() {
    if edit lines.last() is some(line)
        and (lines.size == most_lines or fits(pen, "{line} {word}", width)) {
      line.add(" {word}")
    } else {
      lines.push(word)
    }
  }

  lines
}

pub fn fits(pen: Pen, text: Str, width: F64) -> Bool { pen.measure_text(text).width <= width }

fn shortened(pen: Pen, text: Str, width: F64) -> Text {
  if fits(pen, text, width) { return text }
  var size = min(text.size, 80)
  while size > 1 and not fits(pen, "{text.first_bytes(size)}…", width) { size -= 1 }
  "{text.first_bytes(size)}…"
}
