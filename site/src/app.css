.app { display: flex; flex-direction: column; min-height: 100dvh }

.top-bar {
  display: flex;
  align-items: center;
  gap: 24px;
  height: 52px;
  padding: 0 12px 0 16px;
  border-bottom: 1px solid var(--border);
  background: var(--card);
}

h1 {
  display: flex;
  align-items: center;
  gap: 10px;
  margin: 0;
  font-size: 1.15rem;
  white-space: nowrap;
}

h1 img { width: 28px; height: 28px }
.actions { display: flex; gap: 2px; margin-left: auto }

.workspace {
  display: grid;
  grid-template-columns: minmax(0, 1fr) 350px;
  height: calc(100dvh - 52px);
}

.drawings {
  display: grid;
  grid-template: auto minmax(200px, 1fr) auto / minmax(0, 1fr);
  min-height: 0;
}

.side-panel {
  display: flex;
  flex-direction: column;
  min-height: 0;
  border-left: 1px solid var(--border);
  background: var(--card);
}

.side-panel > :global(*) { padding: 14px 16px }
.side-panel > :global(* + *) { border-top: 1px solid var(--border) }

.screen { margin: 0; padding: 0 }
.top-bar :global([role=tablist]) { align-self: stretch; margin: 0; border: 0; box-shadow: none }

/* The problems and the fields scroll separately, so that neither pushes the other out of sight. */
.side-panel > :global(* + *) { min-height: 5rem; overflow-y: auto }

/* On a narrow screen the side panel goes below the drawings, and the page scrolls. */
@media screen and (max-width: 900px) {
  .workspace { display: block; height: auto }
  .drawings { grid-template-rows: auto min(52dvh, 85vw) auto }
  .side-panel { border-top: 1px solid var(--border); border-left: 0 }
}

@media screen and (max-width: 760px) {
  .top-bar { gap: 12px; padding-inline: 10px 4px }
  .actions { gap: 0 }
  h1 span { position: absolute; clip-path: inset(50%); width: 1px; overflow: hidden }
}

@media print { .top-bar { display: none } }
