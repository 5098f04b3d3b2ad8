.app { display: flex; flex-direction: column; min-height: 100dvh }

.top-bar {
  display: flex;
  align-items: center;
  gap: 24px;
  height: 52px;
  padding: 0 12px 0 16px;
  border-bottom: 1px solid var(--border);
  background: var(--card);
}

h1 { display: flex; align-items: center; gap: 10px; margin: 0; font-size: 1.15rem; white-space: nowrap }
h1 img { width: 28px; height: 28px }
.actions { display: flex; gap: 2px; margin-left: auto }

.workspace { display: grid; grid-template-rows: auto 1fr; height: calc(100dvh - 52px) }
