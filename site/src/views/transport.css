.transport {
  display: flex;
  align-items: center;
  gap: 0.4rem;
  padding: 0 1rem;
  border-top: 1px solid var(--border);
}

.transport > button { flex: none; height: 2.5rem }
.transport > .icon { width: 2.5rem }

.next { justify-content: start; width: 17rem }
.next span { overflow: hidden; font-weight: 400; text-overflow: ellipsis; white-space: nowrap; opacity: 0.9 }

.beads {
  display: flex;
  flex: 1;
  min-width: 0;
  margin: 0 0 0 0.5rem;
  padding: 1.15rem 0.5rem;
  overflow-x: auto;
  list-style: none;
  scroll-padding-inline: 3rem;
  scrollbar-width: thin;
}

.beads li { position: relative; display: flex; flex: none; align-items: center; margin: 0 }
.beads li + li::before { content: ""; width: 0.9rem; height: 3px; background: var(--border) }

/* The thread is red after each moment at which something is hidden. */
.beads .hiding + li::before { background: var(--alarm) }

.beads button {
  display: grid;
  place-items: center;
  width: 1.75rem;
  height: 1.75rem;
  min-height: 0;
  padding: 0;
  border: 2px solid var(--actor);
  border-radius: 50%;
  background: var(--actor);
  color: #fff;
  font-size: 0.8rem;
  font-weight: 700;
}

.beads button:not([data-actor="collector"]) { border-radius: 0.4rem }
.beads .later button { background: var(--background); color: var(--foreground) }
.beads button[aria-current="step"] { box-shadow: 0 0 0 2px var(--background), 0 0 0 5px var(--foreground); z-index: 1 }

.flag { position: absolute; top: -1.2rem; right: 0.45rem; color: #c98a00; line-height: 1 }
.flag :global(svg) { width: 0.85rem; height: 0.85rem; fill: currentColor }

@media (max-width: 52rem) {
  .transport { flex-wrap: wrap; padding-top: 0.7rem }
  .transport > .next { flex: 1; width: 10rem }
  .beads { flex-basis: 80%; margin: 0 }
}
