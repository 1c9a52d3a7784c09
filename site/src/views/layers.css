.layers { margin: 0; padding: 0; list-style: none; border-top: 1px solid var(--rule) }
.layers li { margin: 0; border-bottom: 1px solid var(--rule) }

.layer {
  display: grid;
  grid-template-columns: 2.2rem 4rem minmax(0, 1fr);
  align-items: center;
  gap: 0.6rem;
  width: 100%;
  padding: 0;
  border-radius: 0;
  text-align: start;
  white-space: normal;
}

.layer.pointed { background: #f1e8d3 }
.stratum { align-self: stretch; display: flex; background: #46525e }
.stratum span { background: var(--gold) }
.share, .conditions { display: grid; padding-block: 0.45rem }
.share b { font: 600 1.35rem / 1.1 var(--font-heading) }
.share small { color: var(--muted-foreground) }
.conditions { font-size: 0.9rem; line-height: 1.3; overflow-wrap: anywhere }
.held { margin-top: 0.15rem; font-weight: 600; color: var(--held) }

.steps { display: grid; gap: 0.9rem; margin: 0; padding-inline-start: 1.4rem; line-height: 1.5 }
.steps li::marker { font: italic 600 1.15rem var(--font-heading); color: var(--dark-gold) }
