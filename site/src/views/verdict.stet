// What the held-back rows showed.
import ../rules/drawn_copies { DrawnCopies }
import ../rules/notes { copies_note }
import ../rules/trial { Bed, Trial, Verdict }
import ../rules/wording { out_of, percent }

pub table headline(verdict: Verdict) -> Str {
  :holds      => "The pattern holds"
  :fades      => "The pattern holds, but it's weaker"
  :chance     => "This could be chance"
  :too_few    => "Too few rows to tell"
  :no_pattern => "There's no pattern to test"
}

table explanation(verdict: Verdict, has_seen_some: Bool) -> Str {
  :holds      | true  => "The held-back rows sorted themselves much as the slab's did."
  :holds      | false => "Rows that the slate never saw sorted themselves much as the slab's did."
  :fades      | _     => "The gap is real, but the slab made it look larger. Small pieces often do."
  :chance     | _     => "The held-back rows in rich fragments didn't clearly do better than the others."
  :too_few    | _     => "At least five held-back rows have to land in rich fragments, and five in poor ones."
  :no_pattern | _     => "No fragment is richer than the whole slab."
}

pub view VerdictCard(trial: Trial, copies: DrawnCopies, counts_repeats_once: Bool) {
  live verdict = trial.verdict()

  <section class="verdict" data-verdict={@verdict.name} aria-label="Verdict">
    <h2>{headline(@verdict)}</h2>
    <p>{explanation(@verdict, copies.copied > 0 and not counts_repeats_once)}</p>
    if copies.copied > 0 {
      <p class="copies">{copies_note(copies, counts_repeats_once)}</p>
    }
    if @verdict != :no_pattern {
      <dl>
        <Comparison title="Rich fragments" bed={trial.rich}/>
        <Comparison title="Poor fragments" bed={trial.poor}/>
      </dl>
      <p class="score">
        "Going by the majority in each fragment gets {trial.right} of {trial.judged()} right. "
        "The uncracked slab gets {trial.right_uncracked}."
      </p>
    }
    <p class="caution">
      "Changing the cracks or the draw after seeing this verdict makes the next one less trustworthy."
    </p>
  </section>
}

view Comparison(title: Str, bed: Bed) {
  <div>
    <dt>{title}</dt>
    <dd class="figure">
      if bed.held_back.total() == 0 { "–" } else { {percent(bed.held_back)} }
    </dd>
    <dd>"{out_of(bed.held_back)} held back"</dd>
    <dd class="muted">"{percent(bed.slab)} in the slab"</dd>
  </div>
}
