/* The height is fixed, so that the field doesn't move when the words change. */
footer {
  position: relative;
  display: grid;
  grid-template-columns: auto 1fr auto auto;
  align-items: center;
  gap: 0 0.35rem;
  height: 3.75rem;
  padding: 0 1rem;
  border-top: 3px solid var(--gold);
}

hgroup { display: grid; gap: 0 }
h1, p { margin: 0; line-height: 1.25 }
h1 { font-size: 1.05rem }
.rating { color: #cfc4e8; font-size: 0.85rem }
.stars { color: var(--gold) }
.hint { padding: 0 0.9rem; font-size: 1rem; font-style: italic; text-align: center }
.buttons { display: flex; gap: 0.35rem }

button {
  min-height: 2.4rem;
  padding: 0 0.8rem;
  border: 1px solid #5b4b94;
  border-radius: 0.3rem;
  background: #35285e;
  color: var(--cream);
}

button:hover { background: #4b3a85 }

.scrapbook {
  display: grid;
  place-content: center;
  gap: 0;
  border-color: var(--gold);
  font-size: 0.85rem;
  line-height: 1.15;
}

.scrapbook small { color: var(--gold); font-size: 0.9em; font-weight: bold }
.scrapbook.celebrating { background: var(--gold); color: var(--ink) }
.scrapbook.celebrating small { color: inherit }

@media (prefers-reduced-motion: no-preference) {
  .celebrating { animation: celebrate 0.55s 3 }
}

@keyframes celebrate {
  30% { translate: 0 -0.6rem; rotate: -5deg; box-shadow: 0 0 1.2rem var(--gold) }
  65% { rotate: 4deg }
}

/* The bar has no room for these, so they appear above it while a keyboard is in use. */
.spare { grid-area: 1 / 1; place-self: end; z-index: 2; padding: 0.5rem 1rem }
.spare button { flex: none; padding: 0 0.8rem }
.spare:not(:focus-within, :has(+ footer :focus-visible)) { clip-path: inset(50%) }

/* The title and the buttons give up some width, since the bar only holds three lines of hint. */
@media (50rem <= width < 64rem) {
  footer { padding: 0 0.6rem }
  h1 { font-size: 0.88rem }
  .rating { font-size: 0.75rem }
  .hint { padding: 0 0.25rem; font-size: 0.8rem }
  button, .scrapbook { padding: 0 0.45rem; font-size: 0.8rem }
}

@media (width < 50rem) {
  footer { grid-template-columns: minmax(0, 1fr) auto; height: 6.6rem; padding: 0.25rem 0.6rem 0.4rem }
  hgroup { display: flex; flex-direction: row; align-items: baseline; justify-content: space-between }
  h1 { font-size: min(1rem, 3.4vw) }
  .rating { font-size: min(0.85rem, 2.9vw) }
  hgroup, .hint { grid-column: 1 / -1 }
  .hint { padding: 0; font-size: min(0.9rem, 3.3vw) }
  button { flex: 1; min-width: 0; padding: 0; font-size: 0.85rem }
  .scrapbook { padding: 0 0.6rem }
}

/* A phone has no room for a seventh button in the row, so it goes beside the hint. */
@media (width < 30rem) {
  footer { padding-block: 0.1rem 0.25rem }
  .hint { grid-area: 2 / 1; font-size: min(0.8rem, 3.3vw) }
  .buttons { grid-column: 1 / -1 }
  .scrapbook { grid-area: 2 / 2; min-height: 2.15rem; font-size: 0.78rem }
}
