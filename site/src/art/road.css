.road { display: block; width: 100%; min-height: 9.5rem; background: var(--dusk) 0 0 / 100% 125% }
.inked { stroke: var(--ink); stroke-width: 3.5; stroke-linejoin: round; stroke-linecap: round }

.far { --distance: 180px }
.middle { --distance: 620px }
.near { --distance: 1300px }
.walking .far, .walking .middle, .walking .near { animation: pass var(--walk-time) cubic-bezier(0.3, 0.3, 0.7, 1) }

.leg { transform-origin: 0 -52px; rotate: -8deg }
.leg.behind { rotate: 10deg }
.walking .leg { animation: stride 0.3s ease-in-out infinite alternate }
.walking .leg.behind { animation-direction: alternate-reverse }
.walking .body { animation: bob 0.15s ease-out infinite alternate }
.worn-crown { animation: crowning 0.6s ease-out }

@keyframes pass { from { translate: var(--distance) 0 } }
@keyframes stride { from { rotate: -32deg } to { rotate: 32deg } }
@keyframes bob { from { translate: 0 4px } to { translate: 0 -3px } }
@keyframes crowning { from { translate: 0 -60px; opacity: 0 } }
