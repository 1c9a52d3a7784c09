// The fragments as a column of strata, with the richest on top.
import ../pouring
import ../rules/slate { Piece }
import ../rules/wording { conditions, out_of, percent }
import ../selection
import ../work

pub view Layers() {
  if work.slate.fragment_count() == 1 {
    <Introduction/>
  } else {
    <p class="muted">"The fragments, from the richest to the poorest."</p>
    <ol class="layers" on.pointerleave={selection.point_at(none)}>
      for piece in work.slate.richest_first() { <Layer piece={piece}/> }
    </ol>
  }
}

view Layer(piece: Piece) {
  live tally = piece.tally(work.slate.rows)
  live held_back = piece.tally(work.dig.held_back)
  live thickness = 260 * @tally.total() / work.slate.rows.size

  <li>
    <button
      class="plain layer"
      class.pointed={selection.pointed_at == piece.place}
      style.min-height="{@thickness}px"
      on.pointerenter={selection.point_at(piece.place)}
      on.click={
        selection.inspect(piece.place)
        Window.focus("piece")
      }
    >
      <span class="stratum"><span style.width="{@tally.share() * 100.0}%"></span></span>
      <span class="share"><b>{percent(@tally)}</b><small>{out_of(@tally)}</small></span>
      <span class="conditions">
        for i, condition in conditions(work.dig, piece) key i {
          <span class="condition">{condition}</span>
        }
        if pouring.phase == :landed {
          <small class="held">
            if @held_back.total() == 0 {
              "No held-back rows to check"
            } else {
              "Held back: {percent(@held_back)}, {out_of(@held_back)}"
            }
          </small>
        }
      </span>
    </button>
  </li>
}

view Introduction() {
  <h2>"How to split slate"</h2>
  <ol class="steps">
    <li>
      <b>"Every fleck is a row."</b>
      " This slab has {work.slate.rows.size.with_commas()} of them. The gold ones are the successes."
    </li>
    <li>
      <b>"Tap a piece."</b>
      " It cracks along the one question that best separates gold from gray. Keep going until each "
      "fragment is nearly all one or the other."
    </li>
    <li>
      <b>"Pour."</b>
      " {purpose_of_sieve(work.dig.held_back.size)}"
    </li>
  </ol>
}

fn purpose_of_sieve(rows: Int) -> Text {
  match rows {
    0 => "No rows are held back to test the pattern."
    1 => "The one row in the sieve has no say in where it breaks, but it takes more to test the pattern."
    else => "The {rows.with_commas()} rows in the sieve have no say in where it breaks, so "
      + "they show whether the pattern is real."
  }
}
