.inspector {
  display: grid;
  grid-template-columns: repeat(2, minmax(0, 1fr));
  gap: 10px 12px;
  align-content: start;
  outline: none;
}

/* With nothing selected, the problems get the room first. */
.idle { flex-shrink: 100 }

header { display: flex; align-items: center; margin: -4px -6px -4px 0 }
h2 { margin: 0 auto 0 0; font-size: 1.05rem }

.inspector :global(p) { margin: 0; font-size: 0.93rem }
.inspector :global(label) { gap: 3px; font-size: 0.93rem }
.inspector :global(label:has(> [role=switch])) { gap: 8px }
.inspector :global(select) { width: 100%; min-width: 0 }
.inspector :global(.whole-row) { grid-column: 1 / -1 }
.inspector :global(.beside-field) { align-self: end; padding-bottom: 6px }

.inspector :global(.thirds) {
  display: grid;
  grid-template-columns: repeat(3, minmax(0, 1fr));
  gap: 8px;
}
