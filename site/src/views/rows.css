.rows { width: min(64rem, 100vw - 2rem); max-width: none }
header { display: flex; align-items: center; justify-content: space-between; margin-bottom: 0.75rem }
h2 { margin: 0 }
small { font-weight: 600; color: var(--held) }
