.sheet {
  display: grid;
  grid-template-columns: minmax(0, 1fr);
  gap: 20px;
  max-width: 1008px;
  margin: 0 auto;
  padding: 28px 24px 64px;
}

header { display: flex; align-items: center; justify-content: space-between; gap: 16px }
section { display: grid; grid-template-columns: minmax(0, 1fr); gap: 12px; margin-top: 14px }
h2, h3, h4, p, ol { margin: 0 }
h2 { font-size: 1.7rem }
h3 { font-size: 1.25rem; break-after: avoid }
h4 { margin-bottom: 6px; font-size: 0.93rem }

.overview { aspect-ratio: 2; overflow: hidden; border-radius: var(--radius) }
.side-drawing { overflow-x: auto; break-inside: avoid }
.side-drawing > :global(svg) { min-width: 620px }

.stock { display: grid; grid-template-columns: repeat(auto-fill, 150px); gap: 12px }

.side-by-side {
  display: grid;
  grid-template-columns: repeat(auto-fill, minmax(225px, 1fr));
  gap: 16px;
  align-items: start;
}

.side-by-side.shopping { grid-template-columns: repeat(auto-fill, minmax(290px, 1fr)) }
.side-by-side > :global(*) { break-inside: avoid }

.hanging { padding-top: 18px; border-top: 1px solid var(--border) }
.hanging h3 { grid-column: 1 / -1; font-size: 1.1rem }

@media (min-width: 980px) {
  .short { grid-template-columns: minmax(0, 1fr) 228px; column-gap: 28px; align-items: start }
}

@media (min-width: 641px) {
  .sheet :global(:is(tr, th, td)) { height: auto }
  .sheet :global(:is(th, td)) { padding-block: 5px }
}

.brackets :global(:is(tr, th, td)) { height: auto; font-size: 0.93rem }
.brackets :global(:is(th, td)) { padding: 2px 6px }

@media print {
  .sheet { display: block; padding: 0; print-color-adjust: exact }
  .sheet > * { margin-top: 16px }
  .screen-only { display: none }
}
