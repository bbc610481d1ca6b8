.top-bar {
  display: flex;
  align-items: center;
  gap: 0.3rem;
  padding: 0.5rem 1rem;
  background: var(--slate);
  color: #fff;
}

h1 { display: flex; flex: none; align-items: center; gap: 0.5rem; margin: 0 0.8rem 0 0; color: var(--chalk); font-size: 1.05rem }

.title { flex: 1; min-width: 4rem; margin-right: 0.5rem; border-color: transparent; background: #ffffff14; color: #fff; font-weight: 600 }

.present { margin-left: 0.5rem; background: var(--chalk); color: #1d1a0c; font-weight: 700 }
.present:hover { filter: brightness(1.06) }

@media (max-width: 68rem) {
  h1 span { display: none }
}

@media (max-width: 52rem) {
  .top-bar { flex-wrap: wrap; row-gap: 0.5rem }
  h1 { margin: 0 auto 0 0 }
  .title { flex-basis: 100%; order: 1; margin: 0 }
}
