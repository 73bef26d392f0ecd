.tile { stroke: var(--tile-edge, #fff3); stroke-width: var(--tile-edge-width, 2) }
