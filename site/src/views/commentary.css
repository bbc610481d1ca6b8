.commentary {
  display: flex;
  align-items: center;
  gap: 0.4em 0.8em;
  min-height: 3.9em;
  margin: 0;
  padding: 0.4em 1em;
  font-size: 1.1em;
  line-height: 1.35;
}

.commentary strong {
  flex: none;
  padding: 0.3em 0.7em;
  border-radius: 0.45em;
  background: var(--actor);
  color: #fff;
}

.commentary strong[data-actor="program"] { font-family: var(--font-code) }

.losses {
  display: flex;
  align-items: center;
  gap: 0.7em;
  padding: 0.55em 1.1em;
  background: #a81c14;
  color: #fff;
}

.losses ul { flex: 1; max-height: 6.5em; margin: 0; padding: 0; overflow-y: auto; list-style: none }
.losses li span { display: inline-block }
.losses > button { flex: none; background: #fff; color: #8c150e; font-size: 0.95em }
.losses .link { color: inherit; font-size: inherit }
.losses code { padding: 0; background: none; color: inherit; font: 700 1em var(--font-code) }

@media (max-width: 52rem) {
  .commentary { flex-direction: column; align-items: start; min-height: 6.6em; font-size: 1em }
  .commentary strong { flex: initial }
  .losses { flex-wrap: wrap }
  .losses ul { flex-basis: 80%; max-height: none }
}
