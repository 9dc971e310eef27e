.map {
  position: relative;
  overflow: hidden;
  border: 2px solid var(--ink);
  border-radius: 14px;
  user-select: none;
}

svg { display: block; width: 100%; height: auto }
.animals { position: absolute; inset: 0; will-change: transform }

/* Nobody runs on the spot while the month is paused. */
.map.paused :global(:is(.leg, .pose-running, .walking .ink)) { animation-play-state: paused }

.gap-button {
  position: absolute;
  width: max(7%, 40px);
  height: auto;
  aspect-ratio: 1;
  translate: -50% -50%;
  border-radius: 50%;
  background: none;
  cursor: pointer;
}

/* A finger would leave the ring behind, even after a tap that picked an animal. */
@media (hover: hover) {
  .gap-button:hover { box-shadow: 0 0 0 3px white }
}

.tag {
  position: absolute;
  left: 50%;
  translate: -50% 0;
  padding: 0 4px;
  border-radius: 6px;
  background: var(--paper);
  color: var(--ink);
  font-size: clamp(9px, 1.6vw, 12px);
  line-height: 1.25;
  white-space: nowrap;
  pointer-events: none;
}

.gap-name { bottom: 85%; font-weight: 700 }
.starting { top: 85% }
.gates-key { margin: -4px 0 0; color: var(--muted-foreground); font-size: 12px; line-height: 1.3; text-align: center }

.caption {
  position: absolute;
  bottom: 8px;
  left: 8px;
  margin: 0;
  padding: 3px 12px;
  border-radius: 14px;
  background: var(--ink);
  color: var(--paper);
  pointer-events: none;
}
