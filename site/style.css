@import "stet/look";

@palette { color: #a3472a; gray: warm }

:root {
  --ink: #26170f;
  --paper: #f8ecd0;
  --gold: #f5c33b;
  --alarm: #ff5343;
  --mark: #a8ecff;
  --dusk: linear-gradient(#161a38, #3d3060 32%, #a5566a 56%, #f0a068 70%);
  --font-size: 0.95rem;
  --font-heading: "Iowan Old Style", "Palatino Linotype", Palatino, Georgia, "Times New Roman", serif;
  --font-figures: "Helvetica Neue", Arial, sans-serif;
}

h2, h3 { font-family: var(--font-heading) }

html, body { background: #1b2430 }

dialog { border: none; background: var(--paper); color: var(--ink) }
dialog::backdrop { background: #0d0c1ac0 }

:is(dialog, .panel) :is(button, .button):not(.primary, .plain) {
  border: 1px solid #c7a769;
  background: #fffaf0;
  color: var(--ink);

  &:hover:not(:disabled) { background: #ffe9ad }
}

.page {
  isolation: isolate;
  display: grid;
  grid-template: auto 1fr / minmax(0, 86rem);
  justify-content: center;
  min-height: 100dvh;
  padding: 0.75rem 1.5rem 1rem;
}

.backdrop {
  position: fixed;
  inset: 0;
  z-index: -1;
  width: 100%;
  height: 100%;
  background: var(--dusk);
}

.camp { display: grid; grid-template: "stage panel" / minmax(0, 1fr) minmax(27rem, 46%); gap: 2rem }

@media (max-width: 56rem) {
  .page { padding: 0.25rem 0.6rem 0.5rem }
  .camp { grid-template: "brief" auto "stage" 1fr "packing" auto / minmax(0, 1fr); gap: 0.4rem }
}

@media (prefers-reduced-motion: reduce) {
  * { animation: none !important; transition: none !important }
}
