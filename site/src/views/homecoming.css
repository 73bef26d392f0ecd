.homecoming { width: min(50rem, 100vw - 1rem); max-width: none; padding: 0; gap: 0 }
.scene { margin: 0 0 0.5rem }
.scene :global(.tag), .scene :global(.arrow), .scene :global(.shadow) { display: none }
.report { margin: 0; padding: 0 1rem; text-align: center }

.verdict { --star-size: 1.7rem; display: grid; gap: 0.15rem; place-content: center; min-height: 6.2rem }
.hurry { justify-self: center }
h2 { margin: 0; font-size: clamp(1.3rem, 5vw, 1.9rem) }
p { margin: 0; font-style: italic }

ul { display: flex; flex-wrap: wrap; gap: 0.4rem; justify-content: center; margin: 0.5rem 0 0; padding: 0 }

.unpacked {
  --portrait-height: 2.9rem;
  display: grid;
  align-content: start;
  width: 7rem;
  min-height: 7.3rem;
  margin: 0;
  padding: 0.5rem 0.2rem 0.2rem;
  border-radius: 0.6rem;
  background: #fffaf0;
  font-size: 0.85rem;
  line-height: 1.3;
}

strong { margin-top: 0.2rem; font-family: var(--font-heading); font-size: 0.95rem }
small { color: inherit; font-size: 0.72rem }
.fate { font-weight: 700 }
.unpacked :global(.portrait) { transform-origin: bottom; transition: transform 0.35s 0.3s cubic-bezier(0.6, -0.6, 0.5, 1.3) }
[data-fate="intact"] .fate { color: #3c6a33 }
[data-fate="crushed"] { background: #fbd9cd; color: #9c1c14 }
.unpacked[data-fate="crushed"] :global(.portrait) { transform: scale(1.15, 0.4) skewX(-14deg) }
[data-fate="left_behind"] { outline: 2px dashed #c7a769; outline-offset: -2px; background: none }
[data-fate="left_behind"] :global(.portrait) { filter: grayscale(1); opacity: 0.4 }

.choices {
  position: sticky;
  bottom: 0;
  display: flex;
  flex-wrap: wrap;
  gap: 0.4rem;
  justify-content: center;
  min-height: 3.6rem;
  padding: 0.75rem 0;
  background: var(--paper);
}

@media (max-width: 30rem) {
  .report { padding: 0 0.4rem }
  .unpacked { width: 31.5% }
  .choices > * { padding-inline: 0.6rem; font-size: 0.9rem }
}
