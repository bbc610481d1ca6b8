.outline { fill: #ffffff80; stroke: var(--program); stroke-width: 3; stroke-dasharray: 9 7 }

.label rect { fill: var(--program) }
.label.refused rect { fill: var(--alarm) }

.label text {
  fill: #fff;
  font: 700 22px var(--font-code);
  text-anchor: middle;
  dominant-baseline: central;
}
