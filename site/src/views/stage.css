.stage { position: relative }
canvas { position: absolute; inset: 0; width: 100%; height: 100%; touch-action: pan-y; -webkit-tap-highlight-color: transparent }
canvas.zoomed { touch-action: none; cursor: grab }
canvas:focus-visible { outline-offset: -3px }
canvas.pointing { cursor: pointer }

.row-card {
  position: absolute;
  top: 0.6rem;
  left: 1.25rem;
  max-width: 16rem;
  padding: 0.5rem 0.7rem;
  border: 1px solid var(--rule);
  border-radius: var(--radius);
  background: rgb(255 253 247 / 0.95);
  font-size: 0.82rem;
  pointer-events: none;
}

dl { display: grid; grid-template-columns: auto auto; gap: 0 0.7rem; margin: 0.15rem 0 0 }
dt, dd { margin: 0; font-size: inherit; overflow: hidden; text-overflow: ellipsis; white-space: nowrap }
dt { font-weight: normal; color: var(--muted-foreground) }
