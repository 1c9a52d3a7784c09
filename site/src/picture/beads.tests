import ./layout { arrange }
import ./shattered { fossils, shattered }

test "a tray counts the held-back rows of its fragment, once they've landed" {
  (dig, slate) = (fossils(), shattered(2))
  scene = Scene(dig, slate)
  frame = Frame.at_rest(arrange(slate.pieces, scene.parts.map(part => part.stone), Point {
    x: 900.0,
    y: 600.0,
  }))

  for at, piece in slate.pieces {
    if not piece.is_fragment() { continue }
    expect landed_in(at, trickle.drops(scene, frame, 0.5)) == Tally {}
    expect landed_in(at, trickle.drops(scene, frame, 60.0)) == piece.tally(dig.held_back)
  }
}
