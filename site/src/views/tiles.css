.tile {
  stroke: var(--tile-edge, #fff3);
  stroke-width: var(--tile-edge-width, 2);
  stroke-dasharray: var(--tile-dashes, none);
}

.art { pointer-events: none }
.cutaway { fill: #2a1d18e0; stroke: var(--paper); stroke-width: 2.5; stroke-dasharray: 7 6 }
.portrait { display: block; width: 100%; height: var(--portrait-height, 4rem) }
