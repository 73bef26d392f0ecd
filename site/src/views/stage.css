.stage { grid-area: stage; display: grid; grid-template: minmax(16rem, 1fr) auto auto / minmax(0, 1fr) }

#pack {
  contain: size;
  outline: none;
  user-select: none;
  -webkit-user-select: none;
  touch-action: none;
}

#pack :global(.piece) { cursor: grab }
#pack.holding, #pack.holding :global(.piece) { cursor: grabbing }

.news {
  display: grid;
  place-items: center;
  height: 2.5rem;
  margin: 0;
  color: var(--paper);
  font: italic 1.05rem / 1.1 var(--font-heading);
  text-align: center;
}

.dragged {
  position: fixed;
  max-width: none;
  translate: -50% -50%;
  filter: drop-shadow(0 0.6rem 0.6rem #0008);
  pointer-events: none;
  transition: opacity 0.15s;
}

.dragged.faded { opacity: 0.4 }
