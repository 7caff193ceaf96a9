#stage { display: block; width: 100%; }
.pegs { fill: #3a342d; }

.stand-in rect {
  fill: color-mix(in srgb, var(--pencil) 8%, #fffdf6e6);
  stroke: var(--pencil);
  stroke-width: 2;
}

.stand-in text {
  fill: var(--pencil);
  font-family: var(--font-script);
  font-variant-numeric: lining-nums;
  text-anchor: middle;
}

.drawable { cursor: crosshair; touch-action: none; }

.pencil {
  fill: none;
  stroke: var(--pencil);
  stroke-width: 3;
  stroke-linecap: round;
  stroke-linejoin: round;
}

.faint { opacity: 0.35; }
.onion { stroke: #8a8478; stroke-width: 2; stroke-dasharray: 5 5; opacity: 0.6; }
