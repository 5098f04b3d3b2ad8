.board { position: relative; min-height: 0; overflow: hidden }
.plot { position: absolute; touch-action: none; user-select: none; outline-offset: -2px }
.plot:focus:not(:focus-visible) { outline: none }
.dragging, .dragging :global(*) { cursor: grabbing !important }
.meters { fill: url(#meters) }

.zoom { position: absolute; right: 10px; bottom: 10px; display: flex; gap: 4px }
