ul, ol {
  margin: 0;
  padding: 0;
  list-style: none;
}

ul { display: grid; gap: 6px }

.animal-card, .fitter-card {
  --portrait: 58px;
  display: flex;
  align-items: center;
  gap: 10px;
  margin: 0;
  padding-right: 10px;
  overflow: hidden;
  border: 1px solid var(--rule);
  border-radius: 12px;
  background: var(--paper);
}

.picture {
  display: grid;
  flex: none;
  align-self: stretch;
  place-items: center;
  padding: 3px 7px;
  border-left: 5px solid var(--species);
  background: var(--species-tint);
}

.text { flex: 1; padding-block: 4px }

h3 {
  display: flex;
  flex-wrap: wrap;
  align-items: baseline;
  column-gap: 8px;
  margin: 0;
  color: var(--species);
  font-size: 17px;
  line-height: 1.2;
}

button { background: var(--species); color: white; font-weight: 700 }
button:hover { filter: brightness(1.15) }
small { color: var(--muted-foreground); font: 12px var(--font-sans); letter-spacing: 0 }
ol { display: flex; flex-wrap: wrap; column-gap: 6px; font-size: 13px; line-height: 1.3 }
ol li { margin: 0 }
ol li:not(:last-child)::after { content: "›" / ""; margin-left: 6px; color: var(--species) }
p { margin: 0; font-size: 13px; line-height: 1.3 }
