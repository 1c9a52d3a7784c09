import widgets/dialog
import widgets/shortcuts
import widgets/toasts
import widgets/tooltips
import ./picture/onlooker { Nobody, Onlooker }
import ./saving
import ./views/controls { Guide, Tools, TopBar }
import ./views/importer { Importer }
import ./views/notebook { Notebook }
import ./views/stage { Stage }

with Onlooker = Nobody {}

type Shortcut = undo | redo

const commands = [
  shortcuts.Command { id: Shortcut.undo, label: "Undo", keys: "mod+z" },
  shortcuts.Command { id: Shortcut.redo, label: "Redo", keys: "mod+shift+z" },
]

view Page() {
  var listener = shortcuts.Listener()

  <div
    class="page light"
    on.keydown={match @listener.press(event, commands) {
      some(:undo) => saving.undo_change()
      some(:redo) => saving.redo_change()
      none => return
    }}
  >
    <TopBar/>
    <main on.drop={for file in event.files.first_items(1) { importer.read_file(file) }}>
      <Guide/>
      <Stage/>
      <Tools/>
    </main>
    <Notebook/>
    <Importer/>
    <dialog.ConfirmDialog/>
    <toasts.ToastList/>
    <tooltips.Tooltips/>
  </div>
}
