.transport { display: flex; align-items: center; gap: 8px }
.play { min-width: 6.4rem }
input { flex: 1; min-width: 0 }
.today { width: 4.2rem; font: 700 17px var(--font-heading); white-space: nowrap }
