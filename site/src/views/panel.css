.panel {
  grid-area: panel;
  align-self: center;
  padding: 1.2rem 1.25rem;
  border-radius: 1rem;
  background: var(--paper);
  box-shadow: inset 0 0 3rem #c99b4f55, 0 1rem 2.5rem #0007;
  color: var(--ink);
}

.eyebrow {
  display: flex;
  justify-content: space-between;
  margin: 0;
  color: #8a4a1e;
  font-size: 0.76rem;
  font-weight: 700;
  letter-spacing: 0.04em;
}

h2 { margin: 0.1rem 0 0.25rem; color: inherit; font-size: 1.8rem }
.advice { margin: 0 0 0.6rem; line-height: 1.4 }
.actions { display: flex; flex-wrap: wrap; gap: 0.4rem; margin-top: 0.8rem }
.walk { flex: 1; font-weight: 700; white-space: nowrap }
.walk.ready { background: #3c6a33; animation: beckon 1.4s ease-out 4 }

@keyframes beckon {
  from { box-shadow: 0 0 0 0 #3c6a33aa }
  to { box-shadow: 0 0 0 0.7rem #3c6a3300 }
}

/* Without their icons, the buttons still fit in one row. */
@media (max-width: 76rem) {
  .actions button:not(.icon) { padding-inline: 0.55rem }
  .actions button:not(.icon) :global(svg) { display: none }
}

@media (max-width: 56rem) {
  .panel { display: contents }
  .brief { grid-area: brief; color: var(--paper) }
  .eyebrow { color: var(--gold) }
  h2 { font-size: 1.25rem }
  .advice { margin: 0; font-size: 0.82rem; line-height: 1.3 }
  .packing { grid-area: packing; padding: 0.4rem 0.5rem 0.5rem; border-radius: 1rem; background: var(--paper) }
  .actions { gap: 0.25rem; margin-top: 0.3rem }
}

@media (max-width: 26rem) {
  .actions { gap: 0.8vw }
  .actions button:not(.icon) { padding-inline: 1.3vw; font-size: min(1em, 3.9vw) }
}
