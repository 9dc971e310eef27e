.page {
  min-height: 100dvh;
  padding: 10px max(12px, 2vw, (100vw - 1440px) / 2) 40px;
  background: #f6eed9;
  color: var(--ink);
}

.masthead {
  display: flex;
  flex-wrap: wrap;
  align-items: center;
  gap: 4px 12px;
  margin-bottom: 10px;
}

h1 { margin: 0; font-size: min(30px, 7.4vw); white-space: nowrap }
h1 em { color: var(--berry); font-weight: 400 }

main { display: grid; grid-template-columns: minmax(0, 1fr); gap: 8px 20px }
.half { display: contents }

@media (min-width: 940px) {
  main { grid-template-columns: minmax(0, 1fr) minmax(420px, 41%) }
  .half { display: flex; flex-direction: column; gap: 8px }
}

.page :global([role="tabpanel"]) { margin: 0; padding: 0 }
