.rosette { flex: none; width: var(--rosette, 2.4rem); height: auto; fill: var(--paper); opacity: 0.3 }
.won { fill: var(--gold); opacity: 1 }
.won .ribbons { fill: var(--berry) }
