.board {
  position: relative;
  flex: 1;
  min-height: 0;
  background: radial-gradient(var(--paper-dot) 1.3px, transparent 1.6px) 0 0 / 24px 24px, var(--paper);
  overflow: hidden;
}

svg {
  position: absolute;
  inset: 0;
  width: 100%;
  height: 100%;
  user-select: none;
}

.dot circle { fill: var(--ink); stroke: var(--paper); stroke-width: 2.5 }
.dot.empty-slot circle { fill: var(--paper); stroke: var(--ink) }
.dot.faded { opacity: 0.3 }
