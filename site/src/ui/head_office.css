aside {
  display: grid;
  grid-template: "words words" "go-to hint" / minmax(0, 1fr) auto;
  align-items: center;
  gap: 6px 8px;
  min-height: 60px;
  padding: 6px 12px;
  border: 1px solid #e3c56b;
  border-radius: 12px;
  background: #fdf0bd;
}

/* An unseen copy of the longest advice sets the height, so nothing below moves under a finger. It's
   bold to leave some slack, as a shorter text can wrap worse. */
aside::before { content: attr(data-longest); visibility: hidden; font-weight: 700 }
aside::before, .advice { grid-area: words; margin: 0; line-height: 1.35 }

.small { background: var(--paper) }
.go-to { grid-area: go-to; justify-self: end }
.hint { grid-area: hint }

@media (min-width: 560px) {
  aside { grid-template: "words go-to hint" / minmax(0, 1fr) 7.5rem auto }
}
