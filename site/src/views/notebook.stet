// The panel beside the canvas.
import widgets/tabs
import ../pouring
import ../selection { Section }
import ./inspector { Inspector }
import ./layers { Layers }
import ./outlook { Outlook }
import ./settings { Settings }
import ./verdict { VerdictCard }

pub view Notebook() {
  <aside class="notebook" aria-label="Notebook">
    if pouring.result is some(trial) { <VerdictCard trial={trial}/> }
    <tabs.Tabs
      id="notebook"
      aria-label="Notebook"
      items={Section.all}
      selected={selection.section}
      on.select={selection.open(value)}
    >
      view label(section) { {section.title} }
    </tabs.Tabs>
    <tabs.Panel id="notebook">
      match selection.section {
        :layers => <Layers/>
        :piece => <Inspector piece={selection.piece}/>
        :forecast => <Outlook/>
        :setup => <Settings/>
      }
    </tabs.Panel>
  </aside>
}
