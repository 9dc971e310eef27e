.portrait { flex: none; width: var(--portrait, 2.2rem); height: auto }
