.flag { --color: var(--caution); --text: #261700; pointer-events: none }
.spills { --color: #d32a22; --text: white }

path { stroke: var(--color); stroke-width: 1.5 }
rect { fill: var(--color); stroke: white; stroke-width: 1.5 }

text {
  fill: var(--text);
  font-size: 12px;
  font-weight: 700;
  text-anchor: middle;
  dominant-baseline: central;
}

.ghost-spout { --text: var(--offer); pointer-events: none }

.ghost-spout circle {
  fill: var(--card);
  stroke: var(--offer);
  stroke-width: 2.5;
  stroke-dasharray: 5 2.5;
}
