h2 { display: flex; align-items: center; gap: 8px; margin: 0; font-size: 1.05rem }
p { margin: 0 }

.rain { display: grid; grid-template-columns: 1fr 7.5rem; gap: 8px 14px; align-items: center }

.rain header {
  grid-column: 1 / -1;
  display: flex;
  justify-content: space-between;
  align-items: center;
}

.rain > :global(label) { font-size: 0; gap: 0 }
.rain > :global(label > span) { font-size: 1rem }

ol { display: grid; gap: 2px; margin: 6px -8px 0; padding: 0; list-style: none }

.finding {
  display: flex;
  align-items: start;
  gap: 10px;
  width: 100%;
  padding: 7px 8px;
  border-radius: var(--radius);
  text-align: left;
  white-space: normal;
}

.finding:hover { background: var(--accent) }
.finding small { display: block; color: var(--muted-foreground); font-size: 0.93rem }

.count {
  flex: none;
  width: 20px;
  border-radius: 5px;
  background: var(--caution);
  color: #261700;
  font-size: 12px;
  font-weight: 700;
  line-height: 20px;
  text-align: center;
}

.count.spills { background: #d32a22; color: white }

.all-clear {
  display: flex;
  gap: 10px;
  padding: 12px;
  border-radius: var(--radius);
  background: light-dark(#e1f4e5, #15301f);
  color: light-dark(#14562b, #b4ecc4);
}
