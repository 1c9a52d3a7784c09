// Strikes a piece for the person, and tells them if it wouldn't break.
import widgets/toasts
import ../rules/slate { Refusal, Strike, most_fragments }
import ../work

pub fn strike(blow: Strike) {
  if work.strike(blow) is some(refusal) { toasts.show(explain(refusal)) }
}

pub fn explain(refusal: Refusal) -> Text {
  match refusal {
    :pure => "That piece is pure, so there's nothing left to separate."
    :too_small =>
      "No question leaves at least {work.setup.smallest.with_noun("row", "rows")} on both sides."
    :crowded => "The slate can't break into more than {most_fragments} fragments."
    :no_such_piece | :already_cracked => "That piece has already changed."
  }
}
