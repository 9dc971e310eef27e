/* On a phone, where there's one column, these come after the controls. */
.so-far { display: flex; flex: 1; flex-direction: column; order: 1 }

.diary { flex: 1 0 12rem; height: 12rem; margin: 0; padding: 0; overflow-y: auto; list-style: none }
li { --portrait: 30px; display: flex; align-items: center; gap: 8px; margin: 0 0 2px }
time { flex: 0 0 3.5rem; color: var(--muted-foreground); font-size: 13px }
