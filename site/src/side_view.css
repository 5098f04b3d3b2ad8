.side-view {
  display: flex;
  min-height: 204px;
  overflow-x: auto;
  border-top: 1px solid var(--border);
  background: var(--card);
}

.gutter { flex: 1; min-width: min(320px, 100%) }
.gutter + .gutter { border-left: 1px solid var(--border) }

header {
  display: flex;
  align-items: baseline;
  gap: 10px;
  padding: 9px 24px 4px;
  white-space: nowrap;
}

h2, p { margin: 0; overflow: hidden; text-overflow: ellipsis }
h2 { font-size: 1.05rem }
p { flex: 1; font-size: 0.93rem }
.nothing { padding: 88px 24px; text-align: center }
