.top-bar {
  display: flex;
  align-items: center;
  gap: 0.3rem;
  padding: 0.5rem 1rem;
  background: var(--slate);
  color: #fff;
}

.present { margin-left: 0.5rem; background: var(--chalk); color: #1d1a0c; font-weight: 700 }
.present:hover { filter: brightness(1.06) }
