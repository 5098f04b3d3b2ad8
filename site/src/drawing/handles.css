.handle, .knob { cursor: grab; outline: none }
text { text-anchor: middle; dominant-baseline: central }

.body { fill: transparent; stroke-width: 3; vector-effect: non-scaling-stroke; cursor: pointer }
.handle:hover .body { fill: rgb(255 255 255 / 0.12) }
.handle:focus-visible .body { stroke: var(--ink); stroke-dasharray: 6 4 }
.handle[aria-pressed=true] .body { stroke: var(--primary-text); cursor: move }

.as-drawn {
  fill: none;
  stroke: var(--primary-text);
  stroke-width: 1.5;
  stroke-dasharray: 4 4;
  vector-effect: non-scaling-stroke;
  pointer-events: none;
}

.halo { fill: transparent; stroke-width: 2.5 }
:is(.handle, .knob):hover .halo { fill: rgb(255 255 255 / 0.5) }
.handle:focus-visible .halo { stroke: var(--ink); stroke-dasharray: 4 3 }
.handle[aria-pressed=true] .halo { fill: rgb(255 255 255 / 0.7); stroke: var(--primary-text) }

.peak { fill: white; stroke: #33414f; stroke-width: 1.75; stroke-linejoin: round }
.peak.placed { fill: #33414f; stroke: white }

.grate { fill: #5d6a76; stroke: white; stroke-width: 1.5; stroke-dasharray: 3 2 }
.disc { fill: var(--strong); stroke: white; stroke-width: 2 }
.spout > text { fill: white; font-size: 11px; font-weight: 700 }
.idle .disc { stroke-dasharray: 4 3 }
.idle .peak { opacity: 0.5 }
.load { pointer-events: none }
.load rect { fill: var(--card); stroke: var(--border) }
.load text { fill: var(--foreground); font-size: 11px; font-variant-numeric: tabular-nums }

.opening path { fill: none; vector-effect: non-scaling-stroke }
.reach { stroke: transparent; stroke-width: 16; stroke-linecap: round }
.frame { stroke: var(--outline); stroke-width: 7 }
.pane { stroke: var(--glass); stroke-width: 4 }
.door .pane { stroke: var(--timber) }
.handle:is(:hover, :focus-visible) .reach { stroke: rgb(128 128 128 / 0.4) }
.handle[aria-pressed=true] .reach { stroke: var(--primary-text) }

.knob rect { fill: white; stroke: var(--primary); stroke-width: 2.5 }

.dimensions {
  fill: var(--foreground);
  stroke: var(--card);
  stroke-width: 5;
  stroke-linejoin: round;
  paint-order: stroke;
  font-size: 13px;
  font-weight: 650;
}

@media screen and (max-width: 760px) { .load { display: none } }
