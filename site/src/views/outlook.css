.fields { display: grid; grid-template-columns: repeat(2, minmax(0, 1fr)); align-items: start; gap: 0.7rem }
label { overflow-wrap: anywhere }

output {
  display: grid;
  gap: 0.15rem;
  padding: 0.8rem 1rem;
  border: 1px solid var(--rule);
  border-radius: var(--radius);
  background: white;
}

b { font: 600 2.4rem / 1.1 var(--font-heading); color: #46525e }
b.rich { color: var(--dark-gold) }
output .muted { font-size: 0.85rem }
