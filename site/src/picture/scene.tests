import ./shattered { fossils, shattered }

test "each crack names its column, and labels the side that its blanks really go to" {
  (dig, slate) = (fossils(), shattered(4))
  scene = Scene(dig, slate)
  var blanks_seen = 0
  for at, part in scene.parts {
    crack = part.piece.crack else continue
    expect part.question == "{dig.codebook.by_topic[crack.question.topic_index].name}?"

    sides = [scene.parts[crack.left], scene.parts[crack.left + 1]]
    labeled = sides.filter(
      side => side.signpost is some(it) and (it.takes_blanks or it.answer.in_full() == "blank")
    )
    expect labeled.size == 1 and sides.all(side => side.parent == at)
    for row in slate.rows + dig.held_back {
      if not part.piece.holds(row) or row.answer(crack.question.topic_index) is not none {
        continue
      }

      expect labeled[0].piece.holds(row)
      blanks_seen += 1
    }
  }

  expect blanks_seen > 20
}
