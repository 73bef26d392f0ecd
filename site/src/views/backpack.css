.backpack { display: block; width: 100%; height: 100%; overflow: visible }

.canvas { stroke: var(--ink); stroke-width: 5; stroke-linejoin: round }
.shadow { fill: #0006; stroke: none; pointer-events: none }
.cloth { fill: #a8844e }
.leather { fill: #7d4526 }
.strap { fill: #55301c }
.buckle { fill: none; stroke: var(--gold); stroke-linecap: round }
.stitch { fill: none; stroke: #f3dcae; stroke-width: 2.5; stroke-dasharray: 9 8; opacity: 0.75 }
.lining { fill: #2a1d18 }
.cells { fill: none; stroke: none }
.cell { fill: #392921; stroke: none }

.piece, .tag { transition: translate 0.16s ease-in }
.piece.held { --tile-edge: var(--gold); --tile-edge-width: 6; filter: brightness(1.15) }
.piece.lifted { opacity: 0.2 }
.misfit { --tile-edge: var(--alarm); --tile-edge-width: 6; --tile-dashes: 14 10; opacity: 0.75 }
.piece.overloaded { --tile-edge: var(--alarm); --tile-edge-width: 6 }

.mark { pointer-events: none }
.mark circle { fill: var(--mark); stroke: var(--ink); stroke-width: 3 }
.mark path { fill: none; stroke: var(--ink); stroke-width: 6; stroke-linecap: round; stroke-linejoin: round }

text { font: 700 16px var(--font-figures); text-anchor: middle; fill: var(--ink) }
.tag, .arrow { pointer-events: none }
.tag rect { fill: var(--paper); stroke: var(--ink); stroke-width: 2 }
.tag.overloaded rect { fill: #c8281e; stroke: white }
.tag.overloaded text { fill: white }
.arrow path { fill: #1d2440; stroke: #b9cdf5; stroke-width: 2; stroke-linejoin: round }
.arrow text { fill: white }
.arrow .long { font-size: 14px }
.arrow.large { visibility: hidden }
.arrow.large text { font-size: 34px }

/* On a phone there's no room to read every figure, so only the held thing's arrows have theirs. */
@media (max-width: 30rem) {
  .tag { scale: 1.5; transform-origin: 0 16px }
  .arrow:not(.large) path { scale: 0.7 }
  .arrow:not(.large) text { display: none }
  .arrow.held { visibility: hidden }
  .arrow.large { visibility: visible }
}

.piece.overloaded :global(.tile) { animation: strain 0.5s ease-in-out 3 alternate forwards }
@keyframes strain { to { fill: #9c241c } }
