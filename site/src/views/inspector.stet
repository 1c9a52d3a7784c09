// One piece close up, with the best question that each column can ask of it.
import icons { Icon }
import ../rules/search { Cut }
import ../rules/slate { Piece, Strike }
import ../rules/tally { Tally }
import ../rules/wording { conditions, out_of, percent }
import ../selection
import ../work
import ./hammer
import ./rows { RowsDialog }

pub view Inspector(piece: Piece) {
  live tally = piece.tally(work.slate.rows)
  live title = if piece.route.is_empty() {
    "The whole slab"
  } else if piece.is_fragment() {
    "A fragment"
  } else {
    "A cracked piece"
  }

  <div class="stack inspector" id="piece" tabindex="-1">
    <hgroup>
      <h2>{@title}</h2>
      <p>"{percent(@tally)} successes, {out_of(@tally)}"</p>
    </hgroup>
    if not piece.route.is_empty() {
      <ul class="chips">
        for i, condition in conditions(work.dig, piece) key i { <li>{condition}</li> }
      </ul>
    }
    <Actions piece={piece}/>
    <Questions piece={piece} tally={@tally}/>
  </div>
}

view Actions(piece: Piece) {
  var shows_rows = false

  if @shows_rows {
    <RowsDialog key={work.sheet.names} piece={piece} on.close={@shows_rows = false}/>
  }
  <div class="row">
    <button class="small" on.click={@shows_rows = true}>
      <Icon name={icons.table}/>"Show the rows"
    </button>
    if not piece.route.is_empty() {
      <button
        class="small"
        on.click={selection.choose(piece.place.first_bytes(piece.route.size - 1))}
      >
        <Icon name={icons.arrow_up}/>"Broke from"
      </button>
    }
    if not piece.is_fragment() {
      <button class="small" on.click={work.mend(piece.place)}>
        <Icon name={icons.rotate_ccw}/>"Mend this crack"
      </button>
    }
  </div>
}

view Questions(piece: Piece, tally: Tally) {
  live cuts = work.slate.cuts_by_topic(piece)

  if @cuts.is_empty() {
    <p class="muted">
      {hammer.explain(if tally.is_pure() { :pure } else { :too_small })}
    </p>
  } else {
    <p class="muted">
      "Each column's best question, and how much of the mixing it clears. Choose one to crack along it."
    </p>
    <ol class="questions">
      for rank, cut in @cuts key cut.question.topic_index {
        <li><Choice piece={piece} cut={cut} is_best={rank == 0}/></li>
      }
    </ol>
  }
}

view Choice(piece: Piece, cut: Cut, is_best: Bool) {
  live column = work.dig.codebook.by_topic[cut.question.topic_index]
  live is_used = piece.crack?.question == cut.question
  live gain = cut.split.gain() * 100.0

  fn choose() {
    if @is_used { return }
    topic = work.slate.topics[cut.question.topic_index]
    hammer.strike(Strike(piece.place, if is_best { none } else { topic }))
  }

  <button
    class="plain question"
    aria-label="Crack by {@column.name}"
    aria-pressed={@is_used}
    on.click={choose()}
  >
    <span class="name">
      {wording.as_question(@column)} if is_best { <span class="badge">"best"</span> }
    </span>
    <span class="gain">"clears {@gain.to_fixed(0)}%"</span>
    <span class="meter"><span style.width="{@gain}%"></span></span>
    <Side piece={piece.side(cut.question, true)} tally={cut.split.yes}/>
    <Side piece={piece.side(cut.question, false)} tally={cut.split.no}/>
  </button>
}

view Side(piece: Piece, tally: Tally) {
  signpost = wording.signpost(work.dig, piece) else return

  <span class="answer">
    {signpost.answer.in_full()} if signpost.takes_blanks { <i>" or blank"</i> }
  </span>
  <span class="outcome">"{percent(tally)} of {tally.total().with_commas()}"</span>
}
