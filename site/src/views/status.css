.collector-status { display: flex; flex: 1; align-items: center; gap: 0.6em; min-width: 0 }

.phase { display: flex; flex: none; align-items: center; gap: 0.45em; font-weight: 600 }
.phase::before { content: ""; width: 0.7em; height: 0.7em; border: 1.5px solid currentColor; border-radius: 50%; background: var(--heap-white) }
.phase[data-phase="marking"]::before { background: var(--heap-gray) }
.phase[data-phase="swept"]::before { background: var(--heap-black) }

.queue { display: flex; flex: 1; gap: 0.3em; margin: 0; padding: 0; overflow: hidden; list-style: none }

.queue li {
  margin: 0;
  padding: 0.05em 0.55em;
  border-radius: 0.35em;
  background: var(--heap-gray);
  color: #101112;
  font-family: var(--font-code);
  font-weight: 700;
  white-space: nowrap;
}

.barrier {
  display: flex;
  flex: none;
  align-items: center;
  gap: 0.4em;
  padding: 0.35em 0.6em 0.35em 0.8em;
  border-radius: 2em;
  background: #fbdcd3;
  color: #8c150e;
  font-size: inherit;
  cursor: pointer;
}

.barrier.is-on { background: #cfeedd; color: #07503a }
.barrier b { text-transform: uppercase }
.barrier input { margin: 0 0 0 0.2em }

@media (max-width: 40rem) {
  .barrier b { display: none }
}
