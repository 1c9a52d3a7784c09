// All that there is to draw of a slate.
import ../rules/dig { Dig }
import ../rules/slate { Piece, Slate }
import ../rules/wording { Signpost }
import ./geometry { Point }
import ./layout { Layout, Pose, caption_height }
import ./stones { Stone, carve }

// A piece with its stone and its words. `question` is empty for a fragment.
pub data Part {
  piece: Piece,
  stone: Stone,
  parent: Int?,
  signpost: Signpost?,
  question: Text,
  bead_count: Int = 0,
}

// A held-back row, the part that it will land in, and its slot in the tray there.
pub data Bead { outcome: Bool?, fragment: Int, slot: Int = 0 }

// The parts are in the same order as the slate's pieces.
pub data Scene { parts: List<Part>, beads: List<Bead> }

pub fn Scene.new(dig: Dig, slate: Slate) -> Scene {
  var parts = List<Part>()
  for at, stone in carve(slate) {
    piece = slate.pieces[at]
    parts.push(Part {
      piece,
      stone,
      parent: slate.pieces.find_where(
        it => it.crack is some(crack) and crack.left <= at <= crack.left + 1
      ),
      signpost: wording.signpost(dig, piece),
      question: if piece.crack is some(crack) {
        wording.as_question(dig.codebook.by_topic[crack.question.topic_index])
      } else {
        ""
      },
    })
  }

  // A tray has its successes first, so that their share can be seen.
  var beads = dig.held_back.map(row => Bead { outcome: row.outcome, fragment: slate.landing(row) })
  for outcome in [some(true), some(false), none] {
    for edit bead in beads {
      if bead.outcome != outcome { continue }
      bead.slot = parts[bead.fragment].bead_count
      parts[bead.fragment].bead_count += 1
    }
  }

  Scene { parts, beads }
}

// Where a part is at one moment. `way_in` is the opacity of its ribbon and its signpost, and
// `label` is that of its caption or its question.
pub data Stance { pose: Pose, reach: F64, way_in: F64 = 1.0, label: F64 = 1.0 }

// A part that has just been struck, and where it was. It snaps when `progress` reaches 1.
pub data Breaking { at: Int, pose: Pose, progress: F64 }

// The display at one moment, with a stance for each part.
pub data Frame { stances: List<Stance>, camera: Pose, breaking: List<Breaking> = [] }

pub fn Frame.at_rest(layout: Layout) -> Frame {
  Frame {
    stances: layout.berths.map(berth => Stance { pose: berth.pose, reach: berth.reach }),
    camera: layout.camera,
  }
}

// A tap on a fragment's stone cracks it. One on its caption, or on a crack, only shows it.
// `row` is that of the fleck that's there, if there is one.
pub data Target { at: Int, is_stone: Bool, row: Int? = none }

pub fn Scene.target_at(self, frame: Frame, on_canvas: Point) -> Target? {
  point = frame.camera.undo(on_canvas)
  for at, part in @parts {
    pose = frame.stances[at].pose
    if part.stone.core.holds(pose.undo(point), margin: -6.0 / pose.scale) {
      if not part.piece.is_fragment() { return Target { at, is_stone: false } }
      fleck = part.stone.flecks.first_where(
        it => (it.at - pose.undo(point)).length() < part.stone.fleck_radius * 1.2
      )
      return Target { at, is_stone: true, row: fleck?.row }
    }

    offset = point - pose.bottom_of(part.stone)
    if part.piece.is_fragment() and offset.x.abs() < 56.0 and 0.0 < offset.y < caption_height {
      return Target { at, is_stone: false }
    }
  }

  none
}
