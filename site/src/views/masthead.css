.masthead { display: flex; gap: 0.1rem; align-items: center; background: none }

h1 {
  display: flex;
  gap: 0.5rem;
  align-items: center;
  margin: 0 auto 0 0;
  color: var(--gold);
  font-size: clamp(1.05rem, 4.6vw, 1.8rem);
}

button { color: var(--paper) }
.total { margin-right: 0.75rem; color: var(--gold); font-weight: 700 }
