/* Everything is sized by the window, and each band has room to spare, so that the board holds still
   for the recording. A recording can't be scrolled, so a band that needs more takes it from the
   board. */
.presentation {
  position: relative;
  display: flex;
  flex-direction: column;
  height: 100dvh;
  outline: none;
  background: var(--slate);
  color: #fff;
  font-size: max(14px, min(1.4vw, 2.5vh));
}

header { display: flex; align-items: center; gap: 0.4em 1.2em; padding: 0.35em 1.1em }

/* The title only gets the room that all else can spare, and has the first claim on that. */
h1 {
  flex: 1000 0 0;
  max-width: max-content;
  margin: 0;
  overflow: hidden;
  color: var(--chalk);
  font-size: 1.2em;
  text-overflow: ellipsis;
  white-space: nowrap;
}

header :global(.collector-status) { flex-basis: auto }

.account { display: grid; flex: none; min-height: 3.7em; background: #00000038 }
.account :global(.commentary) { min-height: 0; padding-block: 0.2em }
.account :global(.losses) { padding-block: 0.2em; line-height: 1.4 }
.account :global(.losses ul) { max-height: none }

/* Several traces take the width that the button can spare, and a long report has smaller type. */
.account :global(.losses.long ul) { font-size: max(14px, 0.78em) }
.account :global(.losses.long li span) { display: inline }

@media (width > 52rem) {
  .account :global(.losses:has(li + li) > button) { max-width: 10em; height: auto; padding-block: 0.3em; white-space: normal }
}

.caption {
  display: grid;
  flex: none;
  align-content: center;
  margin: 0;
  overflow-wrap: anywhere;
  --size: 1.85;
  min-height: calc(5.4em / var(--size));
  padding: 0.15em 4vw;
  font-size: calc(1em * var(--size));
  font-weight: 600;
  line-height: 1.22;
  text-align: center;
  text-wrap: balance;
  white-space: pre-line;
}

.caption.long { --size: 1.35 }
.caption.run-together { white-space: normal }

.controls { display: flex; flex: none; align-items: center; margin-right: -0.6em; color: #a9c7bc; font-size: 0.8em }
.controls button { color: inherit }
.position { font-variant-numeric: tabular-nums; white-space: nowrap }

.screen { position: relative; display: flex; flex: 1; flex-direction: column; min-height: 0 }

/* The hint is for the teacher, and bows out before he starts to record. */
.hint {
  position: absolute;
  right: 0.8em;
  bottom: 0.6em;
  margin: 0;
  padding: 0.3em 0.9em;
  border-radius: 2em;
  background: var(--slate);
  font-size: 0.75em;
  pointer-events: none;
  animation: bow-out 1s 4s forwards;
}

@keyframes bow-out { to { opacity: 0 } }

@media (max-width: 52rem) and (orientation: portrait) {
  header { flex-direction: column; align-items: stretch }
  h1 { flex: none; max-width: none }
  .account { min-height: 8.5em }
  .caption { --size: 1.3; min-height: calc(10.4em / var(--size)) }
  .caption.long { --size: 1 }
  .controls { justify-content: space-between }
  .hint { display: none }
}
