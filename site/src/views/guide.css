h2 { margin: 0 0 0.5rem; font-size: 1rem }
p + h2 { margin-top: 1.4rem }
p { margin: 0 0 0.55rem }

.key { position: relative; padding-left: 2rem }

.key::before {
  content: "";
  position: absolute;
  top: 0.15rem;
  left: 0;
  width: 1.4rem;
  height: 1.05rem;
  border: 1.5px solid var(--muted-foreground);
  border-radius: 0.25rem;
}

.white::before { background: var(--heap-white) }
.gray::before { background: var(--heap-gray) }
.black::before { background: var(--heap-black) }
.variable::before { border: none; border-radius: 1rem; background: var(--program) }
.missed::before { top: 0.55rem; height: 0.25rem; border: none; background: var(--alarm) }
