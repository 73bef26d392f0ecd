.belongings {
  display: grid;
  grid-template-columns: repeat(auto-fill, minmax(7.6rem, 1fr));
  gap: 0.85rem 0.5rem;
  align-content: start;
  max-height: max(14rem, 100dvh - 16.5rem);
  margin: 0 -0.25rem;
  padding: 0.6rem 0.25rem 0.25rem;
  overflow: auto;
  list-style: none;
}

li { margin: 0 }

.belonging {
  --portrait-height: clamp(2.5rem, 18dvh - 5rem, 4.5rem);
  position: relative;
  display: grid;
  gap: 0;
  width: 100%;
  padding: 0.8rem 0.25rem 0.4rem;
  border: 2px solid #b98a3c;
  border-radius: 0.7rem;
  background: #fffaf0;
  box-shadow: 0 3px 0 #b98a3c;
  color: var(--ink);
  line-height: 1.25;
  text-align: center;
  cursor: grab;
  user-select: none;
  -webkit-user-select: none;
  touch-action: pan-y;
}

.belonging.packed { border-color: #dcc9a0; background: #eeddb9; box-shadow: none }
.belonging.marked { background-image: repeating-linear-gradient(135deg, var(--mark) 0 5px, transparent 5px 16px) }
.belonging.overloaded { border-color: #c8281e }
.belonging[aria-pressed="true"] { border-color: var(--ink); background: #ffe18a; box-shadow: 0 3px 0 var(--ink) }

strong { margin-top: 0.25rem; font-family: var(--font-heading); font-size: 1rem }
.figures { font-size: 0.76rem; white-space: nowrap }
.figures b { font-size: 0.88rem }

.place, .hollow, .take-out {
  position: absolute;
  top: -0.6rem;
  left: 0.25rem;
  padding: 0.05rem 0.35rem;
  border-radius: 1rem;
  background: var(--gold);
  font-size: 0.72rem;
  font-weight: 700;
}

.hollow { right: 0.25rem; left: auto; background: #3d3060; color: white }
.take-out { top: 1.1rem; display: flex; align-items: center; border: 1px solid var(--ink); background: var(--mark) }
.packed .place { background: #4c7343; color: white }
.overloaded .place { background: #c8281e; color: white }

/* On a phone the cards are one row. A sideways swipe scrolls it, and an upward one lifts a card.
   pointer.stet has this width too. */
@media (max-width: 56rem) {
  .belongings { grid: none / auto-flow 7.6rem }
  li:has(.packed) { order: 1 }
  .belonging { --portrait-height: 2.5rem; touch-action: pan-x }
}
