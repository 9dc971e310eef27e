.transport { display: flex; flex-wrap: wrap; align-items: center; gap: 8px }
.play { min-width: 6.4rem }
input { flex: 1; width: 6rem }
.today { width: 4.2rem; font: 700 17px var(--font-heading); white-space: nowrap }
