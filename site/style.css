@import "stet/look";

@palette { color: #0d6b52; gray: warm }

/* The board is the same in light and dark, since white, gray and black have to keep their meaning. */
:root {
  --paper: #f1e4c3;
  --paper-dot: #dccba0;
  --ink: #2b2a26;
  --faint-ink: #75694c;
  --heap-white: #ffffff;
  --heap-gray: #999da1;
  --heap-black: #17181a;
  --program: #1d56c4;
  --collector: #0b8a5f;
  --alarm: #c9231a;
  --font-code: ui-monospace, "SF Mono", "Cascadia Mono", Menlo, Consolas, "DejaVu Sans Mono", monospace;
}

.stage {
  display: flex;
  flex-direction: column;
  height: 100dvh;
}

[data-actor="teacher"] { --actor: #6b6354 }
[data-actor="collector"] { --actor: #0a7853 }
[data-actor="program"] { --actor: var(--program) }
[data-actor="barrier"] { --actor: #96590a }

.toolbar { display: flex; flex-wrap: wrap; align-items: center; gap: 0.5rem; padding: 0.5rem 1rem }
