.board {
  position: relative;
  flex: 1;
  min-height: 0;
  background: radial-gradient(var(--paper-dot) 1.3px, transparent 1.6px) 0 0 / 24px 24px, var(--paper);
  overflow: hidden;
}

svg {
  position: absolute;
  inset: 0;
  width: 100%;
  height: 100%;
  user-select: none;
  touch-action: none;
}

.handle { fill: var(--program); opacity: 0; cursor: crosshair; transition: opacity 120ms }
.handle:hover, .dot:hover .handle { opacity: 0.3 }
.moving .dot .handle { opacity: 0.14 }

.pin { fill: var(--ink); stroke: var(--paper); stroke-width: 2.5; pointer-events: none }
.vacant .pin { fill: var(--paper); stroke: var(--ink) }

.tip {
  position: absolute;
  inset: auto 1rem 0.35rem;
  margin: 0;
  color: var(--faint-ink);
  font-size: 0.85rem;
  pointer-events: none;
}

svg:has(~ .tip) { height: calc(100% - 1.3rem) }

@media (max-width: 52rem) {
  .tip { display: none }
  svg:has(~ .tip) { height: 100% }
}

.broom {
  position: absolute;
  inset: 0 auto 0 -30%;
  width: 30%;
  background: linear-gradient(to right, transparent, #ffffffb0 92%, var(--collector) 99%, transparent);
  pointer-events: none;
}

@media (prefers-reduced-motion: no-preference) {
  .broom { animation: sweep 800ms ease-in-out }
}

@keyframes sweep { to { left: 100% } }
