@import "stet/look";

@palette { color: #17629e; gray: cool }

:root {
  --font-size: 14px;
  --radius: 8px;

  --lawn: light-dark(#e6eedb, #1a2620);
  --paving: light-dark(#ece5d6, #3d3a34);
  --paving-edge: light-dark(#c4b99f, #5e594e);
  --outline: light-dark(#33414f, #0c1116);
  --ink: light-dark(#1d2935, #eef3f7);
  --gutter: light-dark(#d5dee6, #6d7c8a);
  --streak: light-dark(rgb(20 105 200 / 0.5), rgb(170 215 255 / 0.55));
  --glass: #cdeeff;
  --timber: #c9772f;
  --water: light-dark(#1683e0, #45aaff);
  --flood: light-dark(#dc2f26, #ff6155);
  --offer: light-dark(#14743a, #6fdc96);
  --caution: light-dark(#e08a00, #ffb534);
}

/* Each downspout has a strong color for itself, and a tint for the roof that drains to it. */
.tint-0 { --hue: 250; --chroma: 0 }
.tint-1 { --hue: 200 }
.tint-2 { --hue: 60 }
.tint-3 { --hue: 305 }
.tint-4 { --hue: 140 }
.tint-5 { --hue: 260 }
.tint-6 { --hue: 355 }
.tint-7 { --hue: 100 }
.tint-8 { --hue: 170 }

[class*="tint-"] {
  --tint: light-dark(
    oklch(0.85 calc(var(--chroma, 1) * 0.07) var(--hue)),
    oklch(0.45 calc(var(--chroma, 1) * 0.06) var(--hue))
  );
  --strong: oklch(0.5 calc(var(--chroma, 1) * 0.12) var(--hue));
}

.patterns { position: absolute; width: 0; height: 0 }
.patterns path { stroke: light-dark(rgb(30 45 40 / 0.1), rgb(255 255 255 / 0.07)) }

.plot { display: block; width: 100%; height: 100%; background: var(--lawn) }
