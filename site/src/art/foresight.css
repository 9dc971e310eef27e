.trail {
  fill: none;
  stroke: var(--species);
  stroke-width: 6;
  stroke-dasharray: 0 12;
  stroke-linecap: round;
}

.blind-spots { fill: #1c2440; opacity: 0.42; shape-rendering: crispEdges }
