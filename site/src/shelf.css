.shelf {
  grid-area: shelf;
  display: flex;
  flex-direction: column;
  gap: 0.25rem;
  padding: 0.6rem;
  overflow: auto;
  border-right: var(--hairline);
}

button {
  display: grid;
  flex: 1 1 0;
  grid-template: minmax(0, 1fr) auto / minmax(0, 1fr);
  justify-items: center;
  gap: 0.3rem;
  width: 6rem;
  min-height: 3.75rem;
  max-height: 7rem;
  padding: 0.6rem 0.4rem 0.3rem;
  border-radius: 0.6rem;
  color: var(--faded);
  font-size: 0.8rem;
}

button:hover { background: rgb(244 236 221 / 0.05) }
button[aria-pressed="true"] { background: var(--slate); color: var(--chalk) }

span { display: flex; align-items: center; gap: 0.2rem }
.won span { color: var(--gold) }

/* A mask earns its full color by being solved. */
.portrait { width: 4rem; height: 100%; filter: saturate(0.45) brightness(0.6); transition: filter 0.25s }
:is(.won, button:hover, [aria-pressed="true"]) .portrait { filter: none }

/* Stacked, as in style.css. */
@media (width <= 60rem) and ((height > 34rem) or (orientation: portrait)) {
  .shelf { flex-direction: row; gap: 0; padding: 0.3rem; border-right: 0; border-bottom: var(--hairline) }
  button { width: auto; min-width: 3.2rem; height: 3.75rem; padding: 0.35rem 0 0.15rem; font-size: 0.68rem }
  .portrait { width: 2.4rem }
}

/* Sideways. */
@media (height <= 34rem) and (orientation: landscape) {
  .shelf { gap: 0; padding: 0.2rem }
  button { gap: 0; width: 3.9rem; min-height: 2.75rem; padding: 0.2rem 0 0; font-size: 0.68rem }
  .portrait { width: 2.4rem }
}
