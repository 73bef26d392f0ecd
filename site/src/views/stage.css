.stage { grid-area: stage; display: grid; grid-template: minmax(16rem, 1fr) auto / minmax(0, 1fr) }

#pack {
  contain: size;
  outline: none;
  user-select: none;
  -webkit-user-select: none;
}

/* Only what's drawn is the pack. A press beside it goes through to the scenery, which scrolls. */
#pack :global(.backpack) { touch-action: none; pointer-events: none }
#pack :global(:is(.canvas, .piece, .misfit)) { pointer-events: auto }

#pack :global(.piece) { cursor: grab }
#pack.holding, #pack.holding :global(.piece) { cursor: grabbing }

/* Long news takes its room from the hand bar, which is idle then. So this keeps its height, and
   picking something up never moves the pack from under the pointer. */
.foot { display: flex; flex-direction: column; min-height: 8.7rem }

.news {
  display: grid;
  place-items: center;
  min-height: 2.5rem;
  margin: 0;
  padding-block: 0.09rem;
  color: var(--paper);
  font: italic 1.05rem / 1.1 var(--font-heading);
  text-align: center;
}

.dragged {
  position: fixed;
  max-width: none;
  translate: -50% -50%;
  filter: drop-shadow(0 0.6rem 0.6rem #0008);
  pointer-events: none;
  transition: opacity 0.15s;
}

.dragged.faded { opacity: 0.4 }

@media (max-width: 26rem) {
  .foot { min-height: 8.1rem }
}
