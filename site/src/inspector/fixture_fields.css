.sources { padding: 8px 10px; border-radius: var(--radius); background: var(--muted) }
ul { margin: 2px 0 0; padding: 0; font-size: 0.93rem; list-style: none }

li {
  display: flex;
  justify-content: space-between;
  gap: 8px;
  margin: 0;
  font-variant-numeric: tabular-nums;
}
