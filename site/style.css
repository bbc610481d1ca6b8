@import "stet/look";

@palette { color: #0d6b52; gray: warm }

/* The board is the same in light and dark, since white, gray and black have to keep their meaning. */
:root {
  --paper: #f1e4c3;
  --paper-dot: #dccba0;
  --ink: #2b2a26;
  --faint-ink: #6a5e42;
  --heap-white: #ffffff;
  --heap-gray: #999da1;
  --heap-black: #17181a;
  --program: #1d56c4;
  --collector: #0b8a5f;
  --alarm: #c9231a;
  --slate: #10342b;
  --chalk: #ffd95e;
  --font-code: ui-monospace, "SF Mono", "Cascadia Mono", Menlo, Consolas, "DejaVu Sans Mono", monospace;
}

#page { outline: none }

.editor {
  display: grid;
  grid-template: "top top" auto "stage side" minmax(0, 1fr) / minmax(0, 1fr) clamp(19rem, 25vw, 25rem);
  height: 100dvh;
  min-height: 34rem;
}

.top-bar { grid-area: top }
.stage { display: flex; flex-direction: column; grid-area: stage }
.side-panel { display: flex; flex-direction: column; grid-area: side; border-left: 1px solid var(--border) }

.side-panel [role="tablist"] { flex: none; margin: 0; padding: 0.35rem 1rem 0 }
.side-panel [role="tabpanel"] { flex: 1; min-height: 0; margin: 0; padding: 1rem; overflow-y: auto }
.side-panel [data-panel="bookmarks"] { display: flex; flex-direction: column; padding: 0 }

[data-actor="teacher"] { --actor: #6b6354 }
[data-actor="collector"] { --actor: #0a7853 }
[data-actor="program"] { --actor: var(--program) }
[data-actor="barrier"] { --actor: #96590a }

.toolbar { display: flex; flex-wrap: wrap; align-items: center; gap: 0.5rem; padding: 0.5rem 1rem }
.toolbar .phase { margin-left: 1rem }
.toolbar .collector-status { flex-wrap: wrap }

/* The status takes a row of its own unless its longest words fit, so no step makes the board jump. */
@media (width > 52rem) {
  .toolbar .collector-status { flex-basis: 21.5rem }
  .toolbar .collector-status:lang(pt) { flex-basis: 26rem }
}

/* On a narrow screen the panel goes under the board, and the page scrolls. */
@media (max-width: 52rem) {
  .editor { display: block; height: auto }
  .editor .board { flex: none; aspect-ratio: 2 }
  .side-panel { border-top: 1px solid var(--border); border-left: none }
  .toolbar > :last-child { flex-basis: 20rem }
  .toolbar .phase { margin-left: 0 }
}
