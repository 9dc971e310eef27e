@import "stet/look";

@palette { color: #2f6b3c; gray: warm }

:root {
  --font-heading: "Iowan Old Style", "Palatino Linotype", Palatino, Georgia, serif;
  --font-size: 15px;
  --radius: 9px;
  --ink: #3b2f2a;
  --paper: #fffcf3;
  --rule: #dccfae;
  --berry: #9c2f55;
  --gold: #f2bd3c;
}

h1, h2, h3 { font-family: var(--font-heading) }

.panel {
  container-type: inline-size;
  padding: 8px 12px;
  border: 1px solid var(--rule);
  border-radius: 14px;
  background: var(--paper);
}

.panel > header { display: flex; align-items: center; gap: 2px; min-height: 32px }
.panel h2 { margin: 0 auto 0 0; font-size: 19px }

/* Each species has a color, which its card, its bookings and its trails share. */
.species-goat { --species: #8a6a2f; --species-tint: #f5e9c8 }
.species-bossy_goat { --species: #7a4a9e; --species-tint: #eadcf5 }
.species-goose { --species: #1f739c; --species-tint: #d3ebf5 }
.species-dog { --species: #b4500f; --species-tint: #fde0c4 }
.species-postie { --species: #bd2f43; --species-tint: #fbdadd }

/* The fitter is no species, but his card and his bookings are colored in the same way. */
.fitter { --species: #2f6b5e; --species-tint: #d5ebe1 }

/* The outline that all the drawings have. */
.ink {
  stroke: var(--ink);
  stroke-width: 1.7;
  stroke-linecap: round;
  stroke-linejoin: round;
}

/* Data tables here are short and read like paperwork, so their rows are tight and their text wraps. */
.ledger :is(table, thead, tr, th, td), .ledger { background: var(--paper) }
.ledger :is(tr, th, td) { height: auto }
.ledger :is(th, td) { padding-block: 4px; border-color: var(--rule); white-space: normal }
.ledger table { width: 100%; min-width: 0 !important }

dialog { background: var(--paper); color: var(--ink) }
