.correction-bar {
  display: flex;
  align-items: center;
  gap: 0.5rem;
  padding: 0.4rem 1rem;
  outline: none;
  background: var(--chalk);
  color: #1d1a0c;
}

.correction-bar p { flex: 1; margin: 0 }
.correction-bar strong { margin-right: 0.4rem }
.correction-bar button { flex: none }
.correction-bar button:not(.primary) { background: #fff; color: inherit }

.outcome { flex: none; border-top: 3px solid var(--chalk) }

/* It has room for two warnings, so that the board seldom changes size between edits. */
.findings { min-height: 5.2rem; max-height: 25dvh; padding: 0.4rem 1rem; overflow-y: auto; outline-offset: -2px }
.findings p { margin: 0 }
.caution { font-weight: 600 }
.caution::before { content: "▲ " / ""; color: var(--alarm) }
.reach { color: var(--muted-foreground) }

.pictures { display: flex; gap: 0.5rem; margin: 0; padding: 0.2rem 1rem 0.6rem; overflow-x: auto; list-style: none; scrollbar-width: thin }
.pictures li { display: flex; flex: none; gap: 0.25rem; margin: 0 }
.pictures b { font-size: 0.8rem }
.warned :global(svg) { outline: 2px solid var(--alarm) }
.unreached { opacity: 0.45 }
