.portrait {
  flex: none;
  width: var(--portrait, 2.2rem);
  height: auto;
}

.leg, .head, .tail { transform-box: fill-box }
.leg { transform-origin: top }
.head { transform-origin: 25% 75% }
.tail { transform-origin: bottom right }
.pose-swimming { translate: 0 5px }
.pose-swimming .leg { display: none }
.pose-chewing .head { rotate: 22deg }

@media (prefers-reduced-motion: no-preference) {
  .pose-walking .leg { animation: swing 0.2s infinite alternate ease-in-out }
  .pose-running :is(.leg, .tail) { animation: swing 0.1s infinite alternate }
  :is(.pose-walking, .pose-running) .leg.offbeat { animation-direction: alternate-reverse }
  .pose-running { animation: gallop 0.14s infinite alternate }
  .pose-chewing .head { animation: chew 0.22s infinite alternate }
  .pose-trembling { animation: tremble 0.07s infinite alternate }
  .pose-bouncing { animation: bounce 0.34s infinite alternate ease-out }
}

@keyframes swing { from { rotate: -24deg } to { rotate: 24deg } }
@keyframes gallop { to { translate: 0 -4px; rotate: -4deg } }
@keyframes chew { to { rotate: 36deg } }
@keyframes tremble { to { translate: 1.5px 0 } }
@keyframes bounce { from { translate: 0 -9px } to { translate: 0 -28px } }
