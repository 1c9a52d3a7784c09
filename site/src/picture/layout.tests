import ./shattered { shattered }
import ./stones { carve }

test "fragments stay on the canvas, apart from each other, with the left side on the left" {
  slate = shattered(each(0, 1, 3, 12))
  canvas = each(Point { x: 1000.0, y: 700.0 }, Point { x: 360.0, y: 480.0 })
  stones = carve(slate)
  layout = arrange(slate.pieces, stones, canvas)

  var edge = 0.0
  for piece in slate.pieces.filter(it => it.is_fragment()).sorted_by(it => it.place[..]) {
    at = slate.find(piece.place) else panic("it's one of the pieces")
    (stone, pose) = (stones[at], layout.berths[at].pose)
    first = layout.camera.apply(pose.apply(stone.middle - stone.size / 2.0))
    last = layout.camera.apply(pose.apply(stone.middle + stone.size / 2.0))
    expect edge < first.x and last.x < canvas.x and 0.0 < first.y and last.y < canvas.y
    edge = last.x
  }
}
