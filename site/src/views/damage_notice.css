.damage { display: flex; flex-wrap: wrap; align-items: center; gap: 0.5rem; margin: 0.5rem 1rem 0 }
.words { flex: 1 1 16rem }
p { margin: 0 }
