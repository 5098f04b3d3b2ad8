.toolbar {
  display: flex;
  gap: 2px;
  padding: 6px 8px;
  overflow-x: auto;
  border-bottom: 1px solid var(--border);
  background: var(--card);
}

button { flex: none; padding-inline: 9px }
button[aria-pressed=true] { background: var(--primary); color: var(--primary-foreground) }
.starts-group { margin-left: 14px }

.roof-icon {
  width: 18px;
  height: 18px;
  fill: none;
  stroke: currentColor;
  stroke-width: 2;
  stroke-linecap: round;
  stroke-linejoin: round;
}

/* Where the names don't fit in a row, they go under the icons. */
@media (max-width: 1220px) {
  .toolbar { padding: 4px }
  button { flex: 1 0 auto; flex-direction: column; gap: 1px; height: auto; padding: 4px 6px; font-size: 0.8rem }
  .starts-group { margin-left: 0 }
}

@media (max-width: 560px) {
  .toolbar { display: grid; grid-template-columns: repeat(5, 1fr) }
}
