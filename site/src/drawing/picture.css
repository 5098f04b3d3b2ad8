.picture { pointer-events: none }
path, polygon, circle { vector-effect: non-scaling-stroke }
path { fill: none }

.paving { fill: var(--paving); stroke: var(--paving-edge) }
.joints { fill: url(#slabs) }
.shadow { fill: rgb(15 35 30 / 0.2) }

.catchment { fill: var(--tint); stroke: var(--tint); stroke-width: 0.5 }
.tiles { fill: url(#tiles-across) }
:is(.faces-east, .faces-west) .tiles { fill: url(#tiles-down) }

/* The light comes from the top left, as it does on a map. */
.shade { stroke: var(--outline); stroke-width: 1.25; stroke-linejoin: round }
.faces-north .shade { fill: rgb(255 255 255 / 0.16) }
.faces-west .shade { fill: rgb(255 255 255 / 0.05) }
.faces-south .shade { fill: rgb(20 30 50 / 0.07) }
.faces-east .shade { fill: rgb(20 30 50 / 0.14) }

.name {
  fill: var(--ink);
  font-weight: 550;
  stroke: light-dark(rgb(255 255 255 / 0.6), rgb(0 0 0 / 0.35));
  stroke-width: 0.25em;
  stroke-linejoin: round;
  paint-order: stroke;
  text-anchor: middle;
  dominant-baseline: middle;
}

.gutter-rim { stroke: var(--outline); stroke-width: 12 }
.gutter-bed { stroke: var(--gutter); stroke-width: 9 }
.stream { fill: var(--water) }
.overflowing .stream { fill: var(--flood) }
.fault { stroke: var(--caution); stroke-width: 9; stroke-dasharray: 5 5 }
.trail { stroke: var(--water); stroke-width: 7; stroke-linecap: round; opacity: 0.85 }
.lead { stroke: var(--outline); stroke-width: 6; stroke-linecap: round }

.splash circle { fill: var(--water); fill-opacity: 0.22 }
.splash .ripple { fill: none; stroke: var(--water); stroke-width: 1.5 }

.streaks, .current, .spill { stroke-linecap: round }
.streaks { stroke: var(--streak); stroke-width: 1.5; stroke-dasharray: 7 41 }
.current { stroke: white; stroke-width: 1.5; stroke-dasharray: 2 14 }
.spill { stroke: var(--flood); stroke-width: 2.5; stroke-dasharray: 6 6 }
.spill.drip { stroke: var(--water); stroke-width: 1.5 }
.dry :is(.streaks, .current) { display: none }

@media (prefers-reduced-motion: no-preference) {
  .streaks { animation: run 1.4s linear infinite }
  .current, .spill { animation: run 1.1s linear infinite }
  .ripple { animation: ripple 1.6s ease-out infinite }
}

@keyframes run { to { stroke-dashoffset: -48 } }
@keyframes ripple { from { scale: 0.1 } to { opacity: 0 } }
