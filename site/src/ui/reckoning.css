.reckoning {
  width: min(38rem, 100vw - 16px);
  max-width: none;
  border-top: 8px solid var(--berry);
}

hgroup { text-align: center }
hgroup p { font-size: 12px; letter-spacing: 0.1em; text-transform: uppercase }
h2 { font-size: 27px; outline: none }
h3 { margin: 18px 0 4px; font-size: 18px }
ul { margin: 0; padding: 0; list-style: none }
li { display: flex; align-items: center; gap: 8px; margin: 0 }

.prizes { display: flex; gap: 12px; margin-bottom: 14px; font-size: 13px; text-align: center }
.prizes li { flex: 1; flex-direction: column; gap: 2px }
