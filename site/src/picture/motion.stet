// Moves the display from how it last looked to where it now belongs. When a piece has been struck,
// its flecks first cross to their sides while the crack runs, and then the fragments slide apart.
import ../rules/question { Question }
import ./geometry { blend, ease }
import ./layout { Layout, Pose }
import ./scene { Breaking, Frame, Part, Scene, Stance }

const breaking_seconds = 0.6
const sliding_seconds = 0.7
pub const total_seconds = breaking_seconds + sliding_seconds

data Remembered { stance: Stance, question: Question? }

// A frame that's kept by its pieces' places, so that it still means something after a change.
pub type Snapshot { pieces: Map<Text, Remembered>, camera: Pose }

pub fn Snapshot.new(scene: Scene, frame: Frame) -> Snapshot {
  var pieces = Map<Text, Remembered>()
  for at, part in scene.parts {
    pieces[part.piece.place] = Remembered {
      stance: frame.stances[at],
      question: part.piece.crack?.question,
    }
  }

  Snapshot { pieces, camera: frame.camera }
}

pub fn Snapshot.moved(self, scene: Scene, layout: Layout, seconds: F64) -> Frame {
  struck =
    List.filled_by(scene.parts.size, at => at).filter(at => @was_just_struck(scene.parts[at]))
  delay = if struck.is_empty() { 0.0 } else { breaking_seconds }
  progress = ease((seconds - delay) / sliding_seconds)
  starts = @starts(scene, layout)
  var stances = List<Stance>()
  for at, berth in layout.berths {
    stances.push(Stance {
      pose: starts[at].pose.toward(berth.pose, progress),
      reach: berth.reach,
      way_in: blend(starts[at].way_in, 1.0, progress.powi(3)),
      label: blend(starts[at].label, 1.0, progress.powi(3)),
    })
  }

  breaking = if seconds >= total_seconds {
    List<Breaking>()
  } else {
    struck.map(at => Breaking { at, pose: starts[at].pose, progress: seconds / breaking_seconds })
  }

  Frame { stances, camera: @camera.toward(layout.camera, progress), breaking }
}

fn Snapshot.was_just_struck(self, part: Part) -> Bool {
  not part.piece.is_fragment()
    and @pieces.get(part.piece.place) is some(was)
    and was.question is none
}

fn Snapshot.is_unchanged(self, part: Part) -> Bool {
  @pieces.get(part.piece.place) is some(was) and was.question == part.piece.crack?.question
}

// A new piece starts where it was in the piece that it broke from.
fn Snapshot.starts(self, scene: Scene, layout: Layout) -> List<Stance> {
  var starts = List<Stance>()
  for at, part in scene.parts {
    var start = @pieces.get(part.piece.place)?.stance
      else Stance { pose: layout.berths[at].pose, reach: 0.0 }
    if part.parent is some(parent) and not @is_unchanged(scene.parts[parent]) {
      start = Stance { ..starts[parent], way_in: 0.0, label: 0.0 }
    }

    if not @is_unchanged(part) { start.label = 0.0 }
    starts.push(start)
  }

  starts
}
