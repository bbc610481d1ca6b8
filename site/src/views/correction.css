.correction-bar {
  display: flex;
  align-items: center;
  gap: 0.5rem;
  padding: 0.4rem 1rem;
  outline: none;
  background: var(--chalk);
  color: #1d1a0c;
}

.correction-bar p { flex: 1; margin: 0 }
.correction-bar strong { margin-right: 0.4rem }
.correction-bar button { flex: none }
.correction-bar button:not(.primary) { background: #fff; color: inherit }
