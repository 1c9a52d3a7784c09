@import "stet/look";

@palette { color: #a8481f; gray: warm; buttons: ink }

/* The canvas has the same colors, in src/picture/ink.stet. */
:root {
  --font-heading: "Iowan Old Style", "Palatino Linotype", Palatino, Georgia, serif;
  --font-size: 14px;
  --radius: 6px;
  --paper: #f3ecdd;
  --sheet: #fcf9f1;
  --rule: #ddd2ba;
  --slate: #2c353f;
  --gold: #f5bd45;
  --dark-gold: #8f5f00;
  --gray: #8c9aa6;
  --held: #1f6a6a;
  --rust: #b4481f;
}

h2 { font-family: var(--font-heading) }

.page {
  display: grid;
  grid-template: auto minmax(0, 1fr) / minmax(0, 1fr) 370px;
  height: 100dvh;
  background: var(--sheet);
}

.top-bar {
  grid-column: 1 / -1;
  display: flex;
  flex-wrap: wrap;
  align-items: center;
  justify-content: space-between;
  gap: 0.5rem 1rem;
  padding: 0.6rem 1.25rem;
  background: var(--slate);
  color: var(--paper);

  hgroup { display: flex; align-items: baseline; gap: 1rem }
  h1 { margin: 0; font-size: 1.5rem; font-weight: 600; color: inherit }
  p { margin: 0; font: italic 1rem var(--font-heading); color: #c5cdd4 }
  .row { --gap: 0.4rem; flex-wrap: nowrap }
  select { width: auto; max-width: 12rem; background-color: var(--sheet); color: var(--foreground) }
  .ghost { color: inherit }
  .ghost:hover:enabled { background: rgb(255 255 255 / 0.14) }
}

main {
  display: grid;
  grid-template: auto minmax(0, 1fr) auto / minmax(0, 1fr);
  background: radial-gradient(ellipse at 50% 40%, #f8f3e7, var(--paper) 55%, #e8dec8);
}

.guide {
  display: flex;
  align-items: baseline;
  justify-content: space-between;
  gap: 0.25rem 1.5rem;
  padding: 0.8rem 1.25rem 0;

  p { margin: 0 }
  &:has(.alert) { flex-wrap: wrap }
  .alert { width: 100%; margin-bottom: 0.4rem; overflow-wrap: anywhere }
  .quotes { display: contents }
  .quotes .alert { padding-block: 0.4rem }
  [role=status] { font: italic 1.15rem / 1.3 var(--font-heading) }
}

.legend {
  display: flex;
  gap: 1rem;
  white-space: nowrap;
  font-size: 0.85rem;
  color: var(--muted-foreground);

  span { overflow: hidden; text-overflow: ellipsis; max-width: 16rem }
}

.fleck { display: inline-block; margin-right: 0.4em; width: 0.85em; height: 0.85em; vertical-align: -0.08em }
.fleck.success { border-radius: 50%; background: var(--gold); box-shadow: inset 0 0 0 1.5px #b9800f }
.fleck.unknown { border-radius: 50%; background: white; box-shadow: inset 0 0 0 1px #6b6353 }
.fleck.failure { background: var(--gray); clip-path: polygon(100% 10%, 75% 80%, 0 90%, 25% 20%) }

.tools > button:not(.primary, .ghost) { background: var(--sheet); box-shadow: inset 0 0 0 1px #b9ab8c }
.tools { display: flex; flex-wrap: wrap; justify-content: center; gap: 0.5rem; padding: 0.4rem 1rem 1rem }
.tools .zoomable-buttons { position: static }

.notebook { overflow-y: auto; border-left: 1px solid var(--rule) }
.notebook .unsaved { margin: 0.75rem 1.25rem }
.notebook [role=tablist] { position: sticky; top: 0; z-index: 1; padding-inline: 1.25rem; background: var(--sheet) }
.notebook [role=tabpanel] { display: grid; gap: 0.8rem; padding: 1rem 1.25rem 1.5rem }
.notebook [role=tabpanel] :is(h2, p) { margin: 0 }
.notebook [role=tabpanel] h2 { font-size: 1.4rem }

/* On a narrow screen, the notebook goes under the canvas, and the page scrolls. */
@media (width < 860px) {
  .page { grid-template: auto max(26rem, 100svh - 9rem) auto / minmax(0, 1fr); height: auto; min-height: 100dvh }
  .top-bar { padding-inline: 0.8rem }
  .top-bar p { display: none }
  .top-bar h1 { font-size: 1.3rem }
  .guide { flex-direction: column; padding-inline: 0.8rem }
  .guide [role=status] { min-height: 2.6em; font-size: 1.05rem }
  .tools { gap: 0.3rem; padding-inline: 0.5rem }
  .notebook { overflow: visible; border-left: 0; border-top: 1px solid var(--rule) }
}
