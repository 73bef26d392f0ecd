/* It has whatever height the news leaves, and never any more for what's in it. */
.hand-bar {
  container-type: size;
  flex: 1;
  display: flex;
  gap: 0.6rem;
  align-items: center;
  justify-content: center;
  width: min(100%, 35rem);
  margin-inline: auto;
  padding: 0.5rem;
  border: 1px solid #fff2;
  border-radius: 1rem;
  background: #120f1cb8;
  color: var(--paper);
}

p { margin: 0; text-align: center; line-height: 1.8 }
.keys { display: block; color: #cdbfa6 }
kbd { border-color: #fff6; color: var(--paper) }
.forms { display: flex; flex: 1; gap: 0.3rem; min-width: 0 }

.form {
  --portrait-height: 3.1rem;
  display: grid;
  flex: 1;
  gap: 0.1rem;
  min-width: 0;
  padding: 0.3rem 0.2rem 0.1rem;
  border: 2px solid #fff2;
  border-radius: 0.6rem;
  color: var(--paper);
  font-size: 0.8rem;
  text-align: center;
  white-space: nowrap;
}

.form[aria-pressed="true"] { border-color: var(--gold); background: #f5c33b22 }
.moves { display: grid; grid-template-columns: 1fr 1fr; gap: 0.3rem }
.moves button { height: 2.4rem; min-height: 0; padding-inline: 0.6rem; white-space: nowrap }

@media (hover: none) {
  .keys { display: none }
}

/* Under long news, the advice gives way. */
@container (max-height: 4.8rem) {
  .keys { display: none }
}

@container (max-height: 2.4rem) {
  p { display: none }
}

@media (max-width: 26rem) {
  .hand-bar { gap: 0.3rem; padding: 0.2rem 0.3rem }
  p { line-height: 1.4 }
  .form { font-size: 0.68rem }
  .moves button { gap: 0.2rem; padding-inline: 0.35rem; font-size: 0.8rem }
}
