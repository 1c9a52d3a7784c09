// Asks about a new row, and says how the rows like it turned out.
import ../forecast
import ../rules/column { Column }
import ../rules/notes
import ../rules/wording { conditions, out_of, percent }
import ../work

pub view Outlook() {
  live asked = work.slate.asked_columns()
  live tally = forecast.fragment.tally(work.slate.rows)

  if @asked.is_empty() {
    <p class="muted">
      "Crack the slab first. Then describe a new row here, and see where it would land."
    </p>
  } else {
    <p class="muted">
      "Describe a new row, and follow it down the cracks. Leave blank what you don't know."
    </p>
    <div class="fields">
      for at in @asked {
        <Field at={at} column={work.dig.codebook.by_heading[at]}/>
      }
    </div>
    <output>
      <b class.rich={@tally.share() > 0.5}>{percent(@tally)}</b>
      <span class="record">"{out_of(@tally)} rows like it were successes."</span>
      <span class="muted">
        {conditions(work.dig, forecast.fragment, new_row: forecast.row).join(" · ")}
      </span>
    </output>
  }
}

view Field(at: Int, column: Column) {
  live text = forecast.answer(at)

  <label>
    {column.name}
    if column.kind == :names {
      <select value={@text} on.change={forecast.set_answer(at, value)}>
        <option value="">"(blank)"</option>
        for label in column.labels { <option value={label}>{label}</option> }
      </select>
    } else {
      <input
        aria-label={column.name}
        placeholder={notes.contents(column)}
        value={@text}
        on.input={forecast.set_answer(at, value)}
      />
      if not @text.is_blank() and column.code(@text.trim()) is none {
        <small>"That counts as blank. Write it like {column.labels[0]}."</small>
      }
    }
  </label>
}
