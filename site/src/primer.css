aside {
  grid-area: rules;
  width: 19.5rem;
  padding: 0 1.25rem 1.25rem;
  overflow-y: auto;
  border-left: var(--hairline);
  color: var(--faded);
  font-size: 0.9rem;
  line-height: 1.45;
}

h2 { margin: 1.5rem 0 0.3rem; color: var(--gold); font-family: var(--font-heading); font-size: 1.3rem; font-weight: 500 }
p { margin: 0 0 0.5rem }
strong { color: var(--chalk) }
details { margin-top: 1.25rem }

.shades { display: flex; justify-content: space-around; margin: 0; padding: 0; list-style: none }
.shades li { display: grid; grid-template-rows: 4.2rem auto; place-items: center }
.swatch { height: 1.9rem }
.dark-swatch { height: 3.8rem }

.depths { display: grid; grid-template-columns: 8rem 1fr; align-items: center; gap: 0.75rem }
.arrow { fill: var(--ink) }
.compass circle { fill: var(--ink); stroke: var(--chalk) }
.compass text { fill: var(--chalk); font-size: 13px; font-weight: 600; text-anchor: middle }

/* Stacked or sideways, as in style.css. */
@media (width <= 60rem), (height <= 34rem) and (orientation: landscape) {
  aside { width: auto; padding-inline: max(1.25rem, 50% - 17rem); border-top: var(--hairline); border-left: 0 }
}
