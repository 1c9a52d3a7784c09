@import "stet/look";

@palette { color: #9a4a1c; gray: warm; buttons: ink }

:root {
  --font-heading: "Iowan Old Style", "Palatino Linotype", Palatino, Georgia, serif;
  --radius: 6px;
  --paper: #f3ecdd;
}

main { display: grid; grid-template-rows: auto 1fr; height: 100dvh; background: var(--paper) }
.stage { position: relative }
canvas { position: absolute; inset: 0; width: 100%; height: 100% }
