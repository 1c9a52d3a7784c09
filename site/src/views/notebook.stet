// The panel beside the canvas.
import ../pouring
import ./verdict { VerdictCard }

pub view Notebook() {
  <aside class="notebook" aria-label="Notebook">
    <div aria-live="polite">
      if pouring.result is some(trial) { <VerdictCard trial={trial}/> }
    </div>
  </aside>
}
