/* Only the list scrolls, so the form stays in reach however long that is. */
.book { display: flex; flex-direction: column; gap: 0.6rem; width: 30rem; max-height: min(44rem, 100dvh - 1rem); padding: 0.75rem 1rem 1rem }
.book > * { margin: 0 }

header { display: flex; align-items: center; justify-content: space-between }
h2 { margin: 0; color: var(--gold); font-family: var(--font-heading); font-size: 1.3rem; font-weight: 500 }

form { display: flex; flex-flow: row wrap; align-items: center; gap: 0.5rem }
form input { flex: 1 1 6rem; width: 0 }
form p { width: 100%; margin: 0; color: var(--faded); font-size: 0.85rem }

ul { min-height: 4.5rem; padding: 0; overflow-y: auto; border-top: var(--hairline); list-style: none }
li { margin: 0 }

.entry {
  display: flex;
  align-items: center;
  gap: 0.9rem;
  width: 100%;
  height: 4.5rem;
  padding: 0 0.6rem;
  border-radius: 0.6rem;
  outline-offset: -2px;
  text-align: start;
}

.entry:hover { background: rgb(244 236 221 / 0.05) }
.entry[aria-current] { box-shadow: inset 3px 0 var(--gold) }
.entry div { display: grid; flex: 1 }
.entry small { color: var(--faded) }
.thumbnail { flex: none; width: 4rem; height: 3.9rem }
.check { color: var(--gold) }

@media (max-width: 26rem) {
  .segmented { width: 100% }
  .segmented button { flex: 1 }
}
