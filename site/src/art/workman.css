.portrait { flex: none; width: var(--portrait, 2.2rem); height: auto }
.mallet { transform-origin: 12px -3px }
.working .mallet { rotate: 40deg }

@media (prefers-reduced-motion: no-preference) {
  .working .mallet { animation: knock 0.16s infinite alternate ease-out }
  .walking .ink { animation: hurry 0.1s infinite alternate }
}

@keyframes knock { to { rotate: -10deg } }
@keyframes hurry { to { translate: 0 -5px } }
