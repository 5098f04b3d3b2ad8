.elevation { display: block; width: 100% }
text { fill: var(--foreground); font-size: 12px; text-anchor: middle; dominant-baseline: central }

.wall { fill: light-dark(#f5ede0, #35322d); stroke: var(--paving-edge) }
.fascia { fill: light-dark(#fff, #262b31); stroke: var(--paving-edge) }
.opening { fill: var(--glass); stroke: var(--outline) }
.door { fill: var(--timber) }
.eave-name { fill: var(--muted-foreground) }

.slope path { fill: none; stroke: var(--strong); stroke-width: 7; stroke-linecap: round }
.slope text { font-weight: 600 }
.overflowing path { stroke: var(--flood) }
.faulty path { stroke: var(--caution) }
.bracket { fill: white }

.pipe path { stroke: var(--strong); stroke-width: 5 }
.pipe .lower-roof { stroke: var(--outline); stroke-width: 3 }
.pipe circle { fill: var(--strong); stroke: white; stroke-width: 1.5 }
.pipe text { fill: white; font-size: 10px; font-weight: 700 }
.peak { fill: white; stroke: #33414f; stroke-width: 1.5; stroke-linejoin: round }
.peak.placed { fill: #33414f; stroke: white }
