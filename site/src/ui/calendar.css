.days {
  display: grid;
  grid-template-columns: repeat(7, minmax(0, 1fr));
  gap: 3px;
}

.weekday {
  color: var(--muted-foreground);
  font-size: 11px;
  letter-spacing: 0.08em;
  text-align: center;
  text-transform: uppercase;
}

.day {
  position: relative;
  height: 47px;
  overflow: hidden;
  border-radius: 7px;
  background: #f3ebd6;
  user-select: none;
}

.day:hover { background: #ebdfbf }
.day[aria-pressed="true"] { background: white; box-shadow: 0 0 0 2.5px var(--ink) }
.day.target { outline: 2.5px dashed var(--berry) }
.date { position: absolute; z-index: 1; top: 1px; left: 5px; font-size: 11.5px }

.booking {
  --portrait: min(44px, 80%);
  position: absolute;
  inset: 0;
  display: grid;
  place-items: center;
  background: var(--species-tint);
}

.booking b { position: absolute; right: 3px; bottom: 4px; font-size: 12px }
.wasted { background: #e6e0d8 }

.wasted b {
  right: 50%;
  bottom: 9px;
  translate: 50% 0;
  rotate: -12deg;
  padding: 0 2px;
  border-radius: 3px;
  background: var(--berry);
  color: white;
  font-size: 10px;
  line-height: 1.3;
}

.stripes { position: absolute; inset: auto 0 0; display: grid }
.stripe { height: 3px; background: var(--species) }

.key {
  grid-column: span 5;
  align-self: center;
  margin: 0 8px;
  color: var(--muted-foreground);
  font-size: 12px;
  line-height: 1.3;
}

.in-hand {
  --portrait: 60px;
  position: fixed;
  z-index: 2;
  translate: -50% -70%;
  rotate: -10deg;
  pointer-events: none;
}
