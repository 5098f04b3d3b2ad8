.toolbar {
  display: flex;
  gap: 2px;
  padding: 6px 8px;
  overflow-x: auto;
  border-bottom: 1px solid var(--border);
  background: var(--card);
}

button { flex: none; padding-inline: 9px }
button[aria-pressed=true] { background: var(--primary); color: var(--primary-foreground) }
.starts-group { margin-left: 14px }

.roof-icon {
  width: 18px;
  height: 18px;
  fill: none;
  stroke: currentColor;
  stroke-width: 2;
  stroke-linecap: round;
  stroke-linejoin: round;
}
