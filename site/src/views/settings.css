.pair { display: grid; grid-template-columns: minmax(0, 3fr) minmax(0, 2.2fr); align-items: end; gap: 0.6rem }
.pair + small { margin-top: -0.6rem }
.column { display: flex; align-items: center; gap: 0.5rem; width: 100%; overflow-wrap: anywhere }
.column .muted { flex: none; max-width: 55%; margin-inline-start: auto; font-size: 0.85rem; text-align: end }
.unread { color: var(--rust); overflow-wrap: anywhere }
