// Takes a table of the person's own, from a file or as text.
import browser
import charset
import icons { Icon }
import uploads
import widgets/dialog
import ../plan { OwnTable }
import ../rules/sheet { Unusable }
import ../work

const most_megabytes = 10

var is_open = false
var problem = ""

// What has been typed but not used. It outlasts the dialog, so that a stray click can't lose it.
var draft: Text? = none

live text = @draft else work.own?.text else ""

pub fn open() {
  @is_open = true
  @problem = ""
}

fn adopt(table: OwnTable) {
  work.adopt(table) catch Unusable(unusable) { return complain(unusable.reason) }
  @is_open = false
  @draft = none
}

// An edit keeps the table's name, but a table with other headings isn't that file any more.
fn adopt_text() {
  name = if work.own is some(own) and own.text.lines().first() == @text.lines().first() {
    own.name
  } else {
    "My table"
  }

  adopt(OwnTable { name, text: @text })
}

fn complain(reason: Str) {
  @is_open = true
  @problem = reason
}

pub action read_file(file: File) {
  restart if running

  if Files.size(file) > most_megabytes * 1_000_000 {
    return complain("That file is over {most_megabytes} MB.")
  }

  bytes = await Files.read_bytes(file) else return complain("That file couldn't be read.")
  if bytes.has(0) {
    return complain("That isn't plain text. Save it as CSV, and try again.")
  }

  adopt(OwnTable { name: Files.name(file), text: decoded(bytes) })
}

// Spreadsheets still save Windows-1252, which is Latin-1 with a few more signs.
fn decoded(bytes: [u8]) -> Text {
  if bytes.utf8() is some(text) { return text }
  charset.table_for(:windows_1252).decode_lossy(bytes)
}

pub view Importer() {
  if not @is_open { return }
  <dialog.Dialog class="importer" aria-label="Your own table" on.close={@is_open = false}>
    <uploads.DropZone on.files={for file in value.first_items(1) { read_file(file) }}>
      <form on.submit={adopt_text()}>
        <h2>"Your own table"</h2>
        <p>
          "It needs a row of headings, and a column that says yes or no. Blanks are fine. "
          "It stays in this browser, and you can come back here to add rows."
        </p>
        <div class="row">
          <uploads.FileButton
            accept=".csv,.tsv,.txt"
            multiple={false}
            on.files={for file in value { read_file(file) }}
          >
            <Icon name={icons.upload}/>"Choose a CSV file"
          </uploads.FileButton>
          <span class="muted">"or drop one here"</span>
        </div>
        <label>
          "Or paste from a spreadsheet"
          <textarea
            spellcheck="false"
            placeholder="Place,Weather,Tide,Found\nGull Cove,storm,0.8,yes\nMill Bay,sun,,no\n…"
            value={@text}
            on.input={@draft = value}
          ></textarea>
        </label>
        if not @problem.is_empty() { <p class="alert danger" role="alert">{@problem}</p> }
        <footer>
          <button type="button" on.click={@is_open = false}>"Close"</button>
          <button class="primary" disabled={@text.is_blank()}>"Make the slab"</button>
        </footer>
      </form>
    </uploads.DropZone>
  </dialog.Dialog>
}
