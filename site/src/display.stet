// What the canvas shows at this moment, and the tasks that keep it moving.
import extra/gestures { Motion, Placement }
import ./picture/geometry { Point }
import ./picture/layout as layouts { Pose }
import ./picture/motion { Snapshot }
import ./picture/scene as scenes { Frame, Scene }
import ./picture/trickle
import ./pouring
import ./work

pub var size = Point { x: 900.0, y: 600.0 }

pub live scene = Scene(work.dig, work.slate)
live layout = layouts.arrange(work.slate.pieces, @scene.parts.map(part => part.stone), @size)

pub fn resize(size: Point) {
  if size == @size { return }
  @size = size

  // A new size is taken up at once.
  @last_drawn = none
  zoom_out()
}

// The display moves on from the last frame that was drawn, even if that was part of another move.
var last_drawn: Snapshot? = none
var start: Snapshot? = none
var elapsed = 0.0

live fitted = if @start is some(start) {
  start.moved(@scene, @layout, @elapsed)
} else {
  Frame.at_rest(@layout)
}

pub live frame = Frame { ..@fitted, camera: zoomed(@fitted.camera, @zoom) }

pub fn note_drawn() { @last_drawn = Snapshot(@scene, @fitted) }

task settle {
  restart on @scene, @layout

  @start = if prefers_stillness() { none } else { @last_drawn }
  @elapsed = 0.0
  began = await Window.next_frame()
  while @start is not none and @elapsed < motion.total_seconds {
    @elapsed = (await Window.next_frame() - began) / 1000.0
  }

  @start = none
}

var fall_seconds = 0.0

// How many seconds ago the held-back rows were poured, if they have been.
pub live poured: F64? = match pouring.phase {
  :held => none
  :falling => @fall_seconds
  :landed => F64.infinity()
}

task fall {
  run while pouring.phase == :falling
  restart on pouring.pours

  @fall_seconds = 0.0
  began = await Window.next_frame()
  while not prefers_stillness() and @fall_seconds < trickle.total_seconds(@scene) {
    @fall_seconds = (await Window.next_frame() - began) / 1000.0
  }

  pouring.finish()
}

fn prefers_stillness() -> Bool { Window.matches_media("(prefers-reduced-motion: reduce)") }

// The person's own zoom, on top of the one that fits everything on the canvas.
var zoom = Placement {}
live closest = max(2.5 / @layout.camera.scale, 2.0)

pub live is_zoomed = @zoom.scale > 1.0
pub live can_zoom_in = @zoom.scale < @closest

fn zoomed(camera: Pose, zoom: Placement) -> Pose {
  Pose {
    offset: Point { x: zoom.x, y: zoom.y } + camera.offset * zoom.scale,
    scale: camera.scale * zoom.scale,
  }
}

// The picture always covers the canvas, so it can't be dragged out of sight.
pub fn follow(gesture: Motion) {
  @zoom.follow(gesture, min_scale: 1.0, max_scale: @closest)
  spare = @size * (1.0 - @zoom.scale)
  @zoom.x = min(max(@zoom.x, spare.x), 0.0)
  @zoom.y = min(max(@zoom.y, spare.y), 0.0)
}

fn zoom_out() { @zoom = Placement {} }

// A new slab is shown whole.
task refit {
  restart on work.table_id, work.slate.fragment_count() == 1

  zoom_out()
}
