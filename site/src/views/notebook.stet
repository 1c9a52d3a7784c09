// The panel beside the canvas.
import widgets/tabs
import ../pouring
import ../saving
import ../selection { Section }
import ../work
import ./inspector { Inspector }
import ./layers { Layers }
import ./outlook { Outlook }
import ./settings { Settings }
import ./verdict { VerdictCard }

pub view Notebook() {
  <aside class="notebook" aria-label="Notebook">
    // The usual notice would cover the buttons under the canvas, after every crack.
    if saving.is_unsaved {
      <p class="alert warning unsaved" role="alert">
        if saving.is_withheld {
          "Another tab has changed your table, so the work in this one isn't being saved. "
          "A reload will lose it, and show that tab's."
        } else {
          "This browser can't save your work, so a reload will lose it."
        }
      </p>
    }
    if pouring.result is some(trial) {
      <VerdictCard
        trial={trial}
        copies={pouring.copies}
        counts_repeats_once={work.setup.counts_repeats_once}
      />
    }
    <tabs.Tabs
      id="notebook"
      aria-label="Notebook"
      items={Section.all}
      selected={selection.section}
      on.select={selection.open(value)}
    >
      view label(section) { {section.title} }
    </tabs.Tabs>
    <tabs.Panel id="notebook">
      match selection.section {
        :layers => <Layers/>
        :piece => <Inspector piece={selection.piece}/>
        :forecast => <Outlook/>
        :setup => <Settings/>
      }
    </tabs.Panel>
  </aside>
}
