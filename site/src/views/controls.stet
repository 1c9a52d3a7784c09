// The bar at the top of the page, and the words and buttons around the canvas.
import icons { Icon }
import ../plan
import ../pouring
import ../rules/notes { quote_notes }
import ../samples { Sample }
import ../saving
import ../work
import ./importer
import ./stage { ZoomButtons }
import ./verdict { headline }

pub view TopBar() {
  <header class="top-bar">
    <hgroup>
      <h1>"Splitting the Slate"</h1>
      <p>"Crack a table along its most revealing questions."</p>
    </hgroup>
    <div class="row">
      <select aria-label="Table" value={work.table_id} on.change={work.switch_to(value)}>
        for sample in Sample.all { <option value={sample.name}>{sample.title}</option> }
        if work.own is some(own) { <option value={plan.own_id}>{own.name}</option> }
      </select>
      <button class="ghost" aria-label="Your own table" on.click={importer.open()}>
        <Icon name={icons.table}/><span class="wide-only">"Your own table"</span>
      </button>
      <button
        class="ghost icon"
        aria-label="Undo"
        data-tip="Undo"
        disabled={not saving.can_undo}
        on.click={saving.undo_change()}
      >
        <Icon name={icons.undo_2}/>
      </button>
      <button
        class="ghost icon"
        aria-label="Redo"
        data-tip="Redo"
        disabled={not saving.can_redo}
        on.click={saving.redo_change()}
      >
        <Icon name={icons.redo_2}/>
      </button>
    </div>
  </header>
}

pub view Guide() {
  live fragments = work.slate.fragment_count()
  live advice = if @fragments == 1 and work.mixed_places.is_empty() {
    "This slab won't crack as it's set up. Tap it to see why."
  } else if @fragments == 1 {
    "{work.sample?.hint else "What decides it?"} Tap the slab to crack it."
  } else if pouring.result is some(trial) {
    "{headline(trial.verdict())}. Compare each tray with the stone above it."
  } else if pouring.phase == :falling {
    "Each held-back row follows its own answers down the cracks…"
  } else if work.mixed_places.is_empty() {
    "{@fragments} fragments, each nearly pure or as far as it can go. Now pour."
  } else {
    "{@fragments} fragments. Tap a mixed one to crack it again."
  }

  <div class="guide">
    if work.trouble is some(reason) {
      <p class="alert warning" role="alert">
        "Your table couldn't be read, so this is a sample. {reason} "
        "Its text is still under Your own table."
      </p>
    }
    <div class="quotes" aria-live="polite">
      for note in quote_notes(work.sheet.quotes) { <p class="alert">{note}</p> }
    </div>
    <p role="status">{@advice}</p>
    <p class="legend">
      <span>
        <i class="fleck success"></i>"{work.sheet.names[work.setup.outcome]}: {work.setup.success}"
      </span>
      <span><i class="fleck failure"></i>"the rest"</span>
      if work.dig.held_back.any(row => row.outcome is none) {
        <span><i class="fleck unknown"></i>"blank"</span>
      }
    </p>
  </div>
}

pub view Tools() {
  <div class="tools">
    <button disabled={work.mixed_places.is_empty()} on.click={work.strike_mixed()}>
      <Icon name={icons.pickaxe}/>"Crack all mixed"
    </button>
    <button class="primary" disabled={work.slate.fragment_count() == 1} on.click={pouring.pour()}>
      <Icon name={icons.funnel}/>
      if pouring.phase == :held { "Pour the held-back rows" } else { "Pour again" }
    </button>
    <button class="ghost" disabled={work.slate.fragment_count() == 1} on.click={work.mend("")}>
      <Icon name={icons.rotate_ccw}/>"Mend all"
    </button>
    <ZoomButtons/>
  </div>
}
