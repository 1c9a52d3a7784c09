// Takes a table of the person's own, from a file or as text.
import browser
import icons { Icon }
import router
import uploads
import widgets/dialog
import ../losses { Draft, Source, loss_from }
import ../plan { OwnTable }
import ../rules/encoding { decoded }
import ../rules/sheet { Unusable }
import ../saving
import ../work

const most_megabytes = 10

var is_open = false
var problem = ""

// It outlasts the dialog, so that a stray click can't lose it.
var draft: Draft? = none

live saved_text = work.own?.text else ""
live text = @draft?.text else @saved_text

task guard_draft {
  run while @draft is some(draft) and not draft.text.is_blank() and draft.text != draft.base

  await router.ask_before_leaving("Leave without the rows that you typed?")
}

pub fn open() {
  @is_open = true
  @problem = ""
}

// Takes a table, once the person has agreed to anything that it would lose.
action adopt(table: OwnTable, source: Source) {
  restart if running

  // Another tab may save more rows while the question is open, and then it's asked again.
  var agreed_for: Text? = none
  while agreed_for != @saved_text {
    agreed_for = @saved_text
    loss = loss_from(table, source, saving.current, @draft) else break
    is_agreed = await dialog.confirm(
      "Replace your table?",
      detail: loss.in_words(),
      accept: "Replace",
      decline: "Keep mine",
      is_destructive: true,
    )
    if not is_agreed {
      if source == :typing and edit @draft is some(draft) { draft.was_declined = true }
      return
    }
  }

  work.adopt(table) catch Unusable(unusable) { return complain(unusable.reason) }
  @is_open = false
  @draft = none
}

fn adopt_text() {
  adopt(OwnTable { name: saving.current.name_for(@text), text: @text }, :typing)
}

fn complain(reason: Str) {
  @is_open = true
  @problem = reason
}

pub action read_file(file: File) {
  restart if running

  if Files.size(file) > most_megabytes * 1_000_000 {
    return complain("That file is over {most_megabytes} MB.")
  }

  bytes = await Files.read_bytes(file) else return complain("That file couldn't be read.")
  if bytes.has(0) {
    return complain("That isn't plain text. Save it as CSV, and try again.")
  }

  adopt(OwnTable { name: Files.name(file), text: decoded(bytes) }, :file)
}

pub view Importer() {
  if not @is_open { return }
  <dialog.Dialog class="importer" aria-label="Your own table" on.close={@is_open = false}>
    <uploads.DropZone on.files={for file in value.first_items(1) { read_file(file) }}>
      <form on.submit={adopt_text()}>
        <h2>"Your own table"</h2>
        <p>
          "It needs a row of headings, and a column that says yes or no. Blanks are fine. "
          "It stays in this browser, and you can come back here to add rows. "
          "Add them at the end, since inserting or deleting a row draws the later rows afresh, "
          "and may change which are held back."
        </p>
        <div class="row">
          <uploads.FileButton
            accept=".csv,.tsv,.txt"
            multiple={false}
            on.files={for file in value { read_file(file) }}
          >
            <Icon name={icons.upload}/>"Choose a CSV file"
          </uploads.FileButton>
          <span class="muted">"or drop one here"</span>
        </div>
        <label>
          "Or paste from a spreadsheet"
          <textarea
            spellcheck="false"
            placeholder="Place,Weather,Tide,Found\nGull Cove,storm,0.8,yes\nMill Bay,sun,,no\n…"
            value={@text}
            on.input={@draft = Draft { text: value, base: @draft?.base else @saved_text }}
          ></textarea>
        </label>
        if not @problem.is_empty() { <p class="alert danger" role="alert">{@problem}</p> }
        <footer>
          if @draft is some(draft) and (draft.was_declined or draft.base != @saved_text) {
            <button type="button" on.click={@draft = none}>
              "Discard this, and show the saved table"
            </button>
          }
          <button type="button" on.click={@is_open = false}>"Close"</button>
          <button class="primary" disabled={@text.is_blank()}>"Make the slab"</button>
        </footer>
      </form>
    </uploads.DropZone>
  </dialog.Dialog>
}
