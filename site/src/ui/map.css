.map {
  position: relative;
  overflow: hidden;
  border: 2px solid var(--ink);
  border-radius: 14px;
  user-select: none;
}

svg { display: block; width: 100%; height: auto }

/* Nobody runs on the spot while the month is paused. */
.map.paused :global(:is(.leg, .pose-running)) { animation-play-state: paused }
