.importer { width: min(38rem, 100vw - 2rem); max-width: none }
form { max-width: none }
h2, p { margin: 0 }
textarea { field-sizing: fixed; height: 12rem; font: 0.85rem ui-monospace, monospace; white-space: pre }
