.pair { display: grid; grid-template-columns: minmax(0, 3fr) minmax(0, 2.2fr); align-items: end; gap: 0.6rem }
.pair + small { margin-top: -0.6rem }
.asking legend { display: flex; align-items: baseline; justify-content: space-between; width: 100% }
.asking legend small { width: 7.5rem }
.column { display: grid; grid-template-columns: minmax(0, 1fr) 7.5rem; align-items: start; gap: 0.1rem 0.6rem; width: 100%; margin-top: 0.4rem; overflow-wrap: anywhere }
.column label, .repeats { display: flex; gap: 0.5rem }
:is(.column, .repeats) .muted { display: block; font-size: 0.85rem }
.column .unread { grid-column: 1 / -1; margin-inline-start: 1.5rem; color: var(--rust) }
.column.part { display: block; margin-top: 0; padding-inline-start: 1.5rem }
