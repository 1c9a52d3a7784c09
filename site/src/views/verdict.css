.verdict {
  --tone: #8a4a12;
  padding: 1rem 1.25rem;
  border-bottom: 1px solid var(--rule);
  background: color-mix(in srgb, var(--tone) 8%, var(--sheet));
}

.verdict[data-verdict=holds] { --tone: var(--held) }
.verdict[data-verdict=chance] { --tone: #a3301c }

h2 { margin: 0; font-size: 1.4rem; color: var(--tone) }
p { margin: 0.25rem 0 0 }
dl { display: grid; grid-template-columns: 1fr 1fr; gap: 1rem; margin: 0.7rem 0 }
dt { font-size: 0.85rem; font-weight: 600; color: inherit }
dd { margin: 0; font-size: 0.85rem }
.figure { font: 600 1.7rem / 1.15 var(--font-heading); color: var(--held) }
.score, .caution { font-size: 0.85rem; color: var(--muted-foreground) }
.copies { margin-top: 0.5rem; padding-left: 0.6rem; border-left: 3px solid var(--rust) }
