.side-view {
  display: flex;
  min-height: 204px;
  overflow-x: auto;
  border-top: 1px solid var(--border);
  background: var(--card);
}

.gutter { flex: 1; min-width: 240px }
.gutter + .gutter { border-left: 1px solid var(--border) }

header {
  display: flex;
  align-items: baseline;
  gap: 10px;
  padding: 9px 24px 4px;
  white-space: nowrap;
}

h2, p { margin: 0; overflow: hidden; text-overflow: ellipsis }
h2 { font-size: 1.05rem }
p { flex: 1; font-size: 0.93rem }
.several :is(h2, p) { white-space: nowrap }
.nothing { padding: 88px 24px; text-align: center }
