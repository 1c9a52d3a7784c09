// The choices that make the slab. When one changes, the same pieces are cracked afresh.
import icons { Icon }
import ../rules/column { Column }
import ../rules/draw { Spacing }
import ../rules/notes { description, repeats_note, unread_note }
import ../rules/outcome { Choices }
import ../rules/reading { Reading }
import ../rules/repeats { extra_copies }
import ../rules/search { Smallest }
import ../rules/setup { Setup }
import ../rules/topic { Topic }
import ../work

pub view Settings() {
  <div class="stack">
    <Outcome/>
    <label>
      "Smallest piece"
      <input
        type="number"
        min="1"
        aria-label="Smallest piece"
        value={work.setup.smallest}
        on.change={set_smallest(value)}
      />
      <small>"No crack leaves fewer rows than this on either side."</small>
    </label>
    <HoldingBack/>
    <Repeats/>
    <Columns/>
  </div>
}

fn set_smallest(smallest: Smallest) { work.adjust(Setup { ..work.setup, smallest }) }

view Outcome() {
  live choices = Choices(work.sheet, work.setup)

  <div class="pair">
    <label>
      "Outcome"
      <select value={work.setup.outcome} on.change={work.look_for(value)}>
        for column in @choices.outcomes {
          <option value="{column}">{work.sheet.names[column]}</option>
        }
      </select>
    </label>
    <label>
      "Success is"
      <select
        value={work.setup.success}
        on.change={work.adjust(Setup { ..work.setup, success: value })}
      >
        for success in @choices.successes {
          <option value={success}>{success}</option>
        }
      </select>
    </label>
  </div>
}

const spacings: List<Spacing> = [2, 3, 4, 5, 10]

view HoldingBack() {
  live undecided = work.dig.held_back.count(row => row.outcome is none)

  <div class="pair">
    <label>
      "Hold back"
      <select
        value={work.setup.spacing}
        on.change={work.adjust(Setup { ..work.setup, spacing: value })}
      >
        for spacing in spacings { <option value="{spacing}">"1 row in {spacing}"</option> }
      </select>
    </label>
    <button on.click={work.adjust(Setup { ..work.setup, seed: work.setup.seed +% 1 })}>
      <Icon name={icons.shuffle}/>"Draw again"
    </button>
  </div>
  <small class="muted">
    "A real pattern cracks much the same way whichever rows are drawn."
    if @undecided > 0 {
      " The sieve also has {@undecided.with_noun("row", "rows")} with no outcome, to be poured but not scored."
    }
  </small>
}

view Repeats() {
  live count = extra_copies(work.sheet.rows)

  <label class="repeats">
    <input
      type="checkbox"
      aria-label="Count repeated rows once"
      aria-describedby="repeats-note"
      checked={work.setup.counts_repeats_once}
      on.change={work.adjust(Setup { ..work.setup, counts_repeats_once: checked })}
    />
    <span>
      "Count repeated rows once"
      <span id="repeats-note" class="muted">{repeats_note(@count)}</span>
    </span>
  </label>
}

view Columns() {
  <fieldset class="asking">
    <legend>"Columns to ask about" <small aria-hidden="true">"Read as"</small></legend>
    for at, topic in work.dig.codebook.topics key (topic.column, topic.part.name) {
      if topic.column != work.setup.outcome {
        <ColumnChoices topic={topic} column={work.dig.codebook.by_topic[at]}/>
      }
    }
  </fieldset>
}

view ColumnChoices(topic: Topic, column: Column) {
  <div class="column" class.part={topic.part != :whole}>
    <label>
      <input
        type="checkbox"
        aria-label={column.name}
        checked={work.setup.is_ticked(topic)}
        on.change={work.adjust(work.setup.ticking(topic, checked))}
      />
      <span>{column.name}<span class="muted">{description(column, topic.part)}</span></span>
    </label>
    if topic.part == :whole {
      <select
        aria-label="Read {column.name} as"
        value={work.setup.reading_of(topic.column)}
        on.change={work.adjust(work.setup.reading_as(topic.column, value))}
      >
        for reading in Reading.all { <option value={reading.name}>{reading.title}</option> }
      </select>
    }
    if unread_note(column) is some(note) { <small class="unread">{note}</small> }
  </div>
}
