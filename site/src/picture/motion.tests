import ./geometry { Point }
import ./layout { arrange }
import ./shattered { fossils, shattered }

fn staged(depth: Int) -> (Scene, Layout) {
  slate = shattered(depth)
  scene = Scene(fossils(), slate)
  (scene, arrange(slate.pieces, scene.parts.map(part => part.stone), Point { x: 900.0, y: 600.0 }))
}

fn frame_between(from: Int, to: Int, seconds: F64) -> Frame {
  (old_scene, old_layout) = staged(from)
  (scene, layout) = staged(to)
  Snapshot(old_scene, Frame.at_rest(old_layout)).moved(scene, layout, seconds)
}

test "the two halves stay in the slab until the crack has run" {
  frame = frame_between(0, 1, 0.3)
  expect frame.breaking.map(it => it.at) == [0]
  expect frame.stances.all(stance => stance.pose == staged(0).1.berths[0].pose)
}

test "every change ends with each piece in its berth" {
  to = each(0, 1, 3)
  frame = frame_between(each(0, 1, 3), to, total_seconds)
  expect frame.breaking.is_empty()
  for at, berth in staged(to).1.berths {
    stance = frame.stances[at]
    expect (stance.pose.offset - berth.pose.offset).length() < 1e-6
    expect stance.way_in == 1.0 and stance.label == 1.0
  }
}
