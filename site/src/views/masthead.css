.masthead { display: flex; gap: 0.1rem; align-items: center; background: none }

h1 {
  display: flex;
  gap: 0.5rem;
  align-items: center;
  margin: 0 auto 0 0;
  color: var(--gold);
  font-size: clamp(1.05rem, 4.6vw, 1.8rem);
}

button { color: var(--paper) }
.total { margin-right: 0.75rem; color: var(--gold); font-weight: 700 }

/* The title and four buttons share one row. */
@media (max-width: 26rem) {
  .masthead { gap: 0 }
  h1 { gap: 0.3rem; font-size: 4.6vw }
  .masthead button { flex: none; width: 10.5vw; min-width: 0; padding-inline: 0 }
}
