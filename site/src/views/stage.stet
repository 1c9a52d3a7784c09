// The canvas, and what a pointer does on it.
import browser
import page
import ../picture/geometry { Point }
import ../picture/layout { arrange }
import ../picture/paint { paint }
import ../picture/scene { Frame, Scene }
import ../picture/motion { Snapshot }
import ../picture/trickle
import ../pouring
import ../rules/slate { Strike }
import ../selection
import ../work
import ./hammer

var size = Point { x: 900.0, y: 600.0 }

live scene = Scene(work.dig, work.slate)
live layout = arrange(work.slate.pieces, @scene.parts.map(part => part.stone), @size)

// The display moves on from the last frame that was drawn, even if that was part of another move.
var last_drawn: Snapshot? = none
var start: Snapshot? = none
var elapsed = 0.0

live frame = if @start is some(start) {
  start.moved(@scene, @layout, @elapsed)
} else {
  Frame.at_rest(@layout)
}

task settle {
  restart on @scene, @layout

  @start = if prefers_stillness() { none } else { @last_drawn }
  @elapsed = 0.0
  began = await Window.next_frame()
  while @start is not none and @elapsed < motion.total_seconds {
    @elapsed = (await Window.next_frame() - began) / 1000.0
  }

  @start = none
}

var fall_seconds = 0.0

live poured: F64? = match pouring.phase {
  :held => none
  :falling => @fall_seconds
  :landed => F64.infinity()
}

task fall {
  run while pouring.phase == :falling
  restart on pouring.pours

  @fall_seconds = 0.0
  began = await Window.next_frame()
  while not prefers_stillness() and @fall_seconds < trickle.total_seconds(@scene) {
    @fall_seconds = (await Window.next_frame() - began) / 1000.0
  }

  pouring.finish()
}

fn prefers_stillness() -> Bool { Window.matches_media("(prefers-reduced-motion: reduce)") }

fn measure(box: page.Rect?) {
  found = box else return
  measured = Point { x: found.width, y: found.height }
  if measured == @size { return }
  @size = measured

  // A new size is taken up at once.
  @last_drawn = none
}

fn tap(event: PointerEvent) {
  target = @scene.target_at(@frame, Point { x: event.x, y: event.y }) else return
  place = copy @scene.parts[target.at].piece.place
  if not target.is_stone { return selection.inspect(place) }
  selection.choose(place)
  hammer.strike(Strike { place })
}

fn redraw() {
  canvas = document.element("canvas#slate")
  ratio = window.device_pixel_ratio
  canvas.width = (@size.x * ratio).round().to_int_clamped(1, 16_000)
  canvas.height = (@size.y * ratio).round().to_int_clamped(1, 16_000)
  pen = canvas.get_context("2d") else return
  pen.scale(ratio, ratio)
  paint(pen, @scene, @frame, @poured)
  @last_drawn = Snapshot(@scene, @frame)
}

pub view Stage() {
  task draw {
    restart on @scene, @frame, @size, @poured

    await next_draw()
    redraw()
  }

  <div class="stage">
    <canvas
      id="slate"
      role="img"
      aria-label="The slate"
      on.mount={await page.watch_rect("#slate", box => measure(box))}
      on.pointerup={tap(event)}
    ></canvas>
  </div>
}
