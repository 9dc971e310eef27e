.lane-name {
  fill: #8a7447;
  font: 700 14px var(--font-heading);
  letter-spacing: 0.16em;
  text-anchor: end;
}
