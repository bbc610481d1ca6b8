.this-moment {
  position: relative;
  display: grid;
  flex: none;
  align-content: center;
  gap: 0.5rem;
  height: 8.6rem;
  padding: 0 1rem;
  border-bottom: 1px solid var(--border);
}

.this-moment textarea { height: 5.4rem; min-height: 0; field-sizing: fixed; resize: none }
.again { position: absolute; top: 0.45rem; right: 1rem }

.bookmark-list { flex: 1; padding: 0.6rem; overflow-y: auto }
.bookmark-list :global(ul) { gap: 0.3rem }
.bookmark-list :global(li) { gap: 0; padding: 0; border-color: transparent; background: none }
.bookmark-list :global(li:has(.here)) { border-color: var(--primary); background: var(--accent) }

.waiting { margin: 0.3rem 0.4rem 0.6rem; font-size: 0.85rem }

.bookmark { display: flex; flex: 1; align-items: center; min-width: 0; scroll-margin: 0.6rem }
.bookmark > .icon { flex: none; color: var(--muted-foreground) }

.visit { display: flex; flex: 1; align-items: center; justify-content: start; gap: 0.6rem; min-width: 0; padding: 0.35rem 0; text-align: start }

.summary {
  display: -webkit-box;
  overflow: hidden;
  overflow-wrap: anywhere;
  font-size: 0.82rem;
  line-height: 1.25;
  -webkit-box-orient: vertical;
  -webkit-line-clamp: 3;
}

.thumbnail { flex: none; width: 6.4rem; height: 3.2rem; border-radius: 0.35rem; background: var(--paper) }

path { fill: none; stroke: var(--ink); stroke-width: 10 }
path:is([data-stroke="missed"], [data-stroke="dangling"]) { stroke: var(--alarm); stroke-width: 20 }
path[data-stroke="severed"] { stroke: none }

rect { fill: var(--heap-white); stroke: var(--ink); stroke-width: 10 }
rect[data-fill="gray"] { fill: var(--heap-gray) }
rect[data-fill="black"] { fill: var(--heap-black) }
rect[data-fill="freed"] { fill: none; stroke: var(--paper-dot) }
rect[data-fate="hidden"] { stroke: var(--alarm); stroke-width: 22 }
rect[data-fate="lost"] { fill: var(--alarm); stroke: var(--alarm) }
rect.variable { fill: var(--program); stroke: none }
