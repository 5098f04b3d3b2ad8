.board { position: relative; min-height: 0; overflow: hidden }
.plot { position: absolute; touch-action: none; user-select: none; outline-offset: -2px }
.plot:focus:not(:focus-visible) { outline: none }
.dragging, .dragging :global(*) { cursor: grabbing !important }
.meters { fill: url(#meters) }

.zoom { position: absolute; right: 10px; bottom: 10px; display: flex; gap: 4px }

.adding, .adding :global(*) { cursor: crosshair !important }
.landing-spot { fill: var(--primary); opacity: 0.6; pointer-events: none }

.hint {
  position: absolute;
  left: 10px;
  bottom: 10px;
  max-width: calc(100% - 150px);
  margin: 0;
  padding: 5px 10px;
  border-radius: var(--radius);
  background: color-mix(in srgb, var(--card) 85%, transparent);
  color: var(--muted-foreground);
  font-size: 0.93rem;
  pointer-events: none;
}

@media (max-width: 760px) {
  .hint { inset: 6px 6px auto; max-width: none; padding: 3px 8px; font-size: 0.85rem }
  .zoom { right: 6px; bottom: 6px }
}
