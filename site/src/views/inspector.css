.inspector { --gap: 0.7rem; outline: none }
.row { --gap: 0.4rem }
.chips { display: flex; flex-wrap: wrap; gap: 0.3rem; margin: 0; padding: 0; list-style: none }
.chips li { margin: 0; padding: 0.1rem 0.5rem; border: 1px solid var(--rule); border-radius: 4px; background: white }

.questions { display: grid; gap: 0.45rem; margin: 0; padding: 0; list-style: none }
.questions li { margin: 0 }

.question {
  display: grid;
  grid-template-columns: minmax(0, 1fr) auto;
  align-items: baseline;
  gap: 0.1rem 0.75rem;
  width: 100%;
  padding: 0.5rem 0.7rem;
  border: 1px solid var(--rule);
  border-radius: var(--radius);
  background: white;
  font-size: 0.88rem;
  text-align: start;
  white-space: normal;
  overflow-wrap: anywhere;
}

.question:hover { border-color: var(--gray) }
.question[aria-pressed=true] { border-color: var(--rust); box-shadow: 0 0 0 1px var(--rust) }
.name { font: italic 600 1.1rem var(--font-heading) }
.badge { margin-inline-start: 0.5rem; font: 600 0.75rem var(--font-sans); background: var(--gold); color: #3d2a00 }
.gain, .outcome { text-align: end; color: var(--muted-foreground); font-variant-numeric: tabular-nums }
.meter { grid-column: 1 / -1; display: flex; height: 4px; margin-block: 0.15rem 0.25rem; background: #ece4d1 }
.meter span { background: var(--rust) }
