import ./layout { arrange }
import ./shattered { fossils, shattered }

test "every held-back row falls without a jump, to a slot of its own under its fragment" {
  (dig, slate) = (fossils(), shattered(each(0, 3)))
  scene = Scene(dig, slate)
  frame = Frame.at_rest(arrange(slate.pieces, scene.parts.map(part => part.stone), Point {
    x: 900.0,
    y: 600.0,
  }))

  var last = drops(scene, frame, none)
  expect last.size == 100 and last.all(drop => drop.stage == :waiting)
  for step in 1..=200 {
    now = drops(scene, frame, total_seconds(scene) * F64(step) / 200.0)
    for i, drop in now { expect (drop.at - last[i].at).length() < 60.0 }
    last = now
  }

  for i, drop in last {
    tray = tray_under(slate.landing(dig.held_back[i]), scene, frame)
    inside = drop.at - tray.corner
    expect drop.stage == :landed and drop.bead.outcome == dig.held_back[i].outcome
    expect 0.0 < inside.x < tray.size.x and 0.0 < inside.y < tray.size.y
    expect last.count(other => other.at == drop.at) == 1
  }
}
