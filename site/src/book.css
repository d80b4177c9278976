.book {
  --red: #c2213f;
  --page: #f3e2bb;

  width: min(62rem, 100vw - 1rem);
  max-width: none;
  max-height: calc(100dvh - 1rem);
  margin: auto;
  padding: 0;
  overflow-y: auto;
  scroll-padding-block: 4.5rem 1rem;
  border: 3px solid var(--gold);
  border-radius: 0.8rem;
  background: var(--page);
  color: var(--ink);
  box-shadow: 0 0 0 3px var(--ink), 0 1rem 3rem #1c1230aa;
}

.book::backdrop { background: #1c1230a0 }
.book > * { margin: 0 }
h2, h3, h4, p, ul, ol { margin: 0; padding: 0; line-height: 1.25 }
ul, ol { list-style: none }

header {
  position: sticky;
  top: 0;
  z-index: 1;
  display: flex;
  align-items: center;
  gap: 0.75rem;
  padding: 0.4rem 0.5rem 0.4rem 1rem;
  border-bottom: 3px solid var(--gold);
  background: var(--ink);
  color: var(--cream);
}

h2 { flex: none; font-size: min(1.4rem, 5.4vw) }
header p { flex: 1; color: var(--gold); font-style: italic; white-space: nowrap }
button { min-width: 2.75rem; min-height: 2.75rem }
header button { padding: 0; border: 1px solid #5b4b94; background: #35285e; color: var(--cream) }
header button:focus-visible { outline: 2px solid var(--gold) }

canvas {
  position: static;
  display: block;
  width: 100%;
  height: auto;
  min-height: 4.5rem;
  border-bottom: 3px solid var(--ink);
  background: #9b8b96;
  object-fit: cover;
  touch-action: auto;
}

.unsaved { padding: 0.7rem 1rem; background: var(--red); color: white; text-align: center }

.twitch { --dye: #11806a }
.droop { --dye: #2f62c4 }
.boing { --dye: #b8500c }
.lash { --dye: #c2213f }
.wave { --dye: #7c3cb8 }
.shake { --dye: #55751a }
.spin { --dye: #b02a7c }

/* Each chapter has a row of its own tiles down its edge. */
.chapter {
  padding: 1.1rem clamp(0.6rem, 2.5vw, 1.5rem) 1.4rem clamp(1.4rem, 4vw, 2.4rem);
  border-bottom: 2px dotted #b99a62;
  background:
    linear-gradient(var(--dye) 10px, var(--ink) 0 12px, var(--gold) 0 22px, var(--ink) 0)
      0 0 / 11px 24px repeat-y,
    linear-gradient(var(--ink) 0 0) 0 0 / 13px 100% no-repeat;
}

hgroup { display: flex; flex-flow: row wrap; align-items: center; gap: 0.4rem 0.8rem }
hgroup p { color: var(--ink); font-size: 1rem; font-style: italic }

h3 {
  padding: 0.3em 1.6em 0.3em 0.7em;
  background: var(--dye);
  color: white;
  font-size: 1.1rem;
  clip-path: polygon(0 0, 100% 0, calc(100% - 0.8em) 50%, 100% 100%, 0 100%);
}

ul {
  display: grid;
  grid-template-columns: repeat(auto-fit, minmax(min(100%, 15rem), 1fr));
  gap: 1.4rem 1.2rem;
  margin-top: 1.3rem;
}

.gap {
  display: grid;
  place-content: center;
  justify-items: center;
  min-height: 6rem;
  border: 2px dashed color-mix(in srgb, var(--dye) 55%, var(--page));
  border-radius: 0.4rem;
  background: color-mix(in srgb, var(--dye) 7%, var(--page));
  color: #66502a;
  font-style: italic;
}

.gap::before { content: "☆" / ""; color: var(--dye); font-size: 2rem; font-style: normal; line-height: 1.1 }

.cutting {
  position: relative;
  display: flex;
  flex-direction: column;
  gap: 0.35rem;
  padding: 1rem 0.8rem 0.8rem;
  background: #fffcf2;
  box-shadow: 0 1px 2px #4a1c2a55, 0 5px 10px #4a1c2a22;
  rotate: -0.8deg;
}

.cutting:nth-child(even) { rotate: 0.9deg }

/* This is the tape that holds it in. */
.cutting::before {
  content: "";
  position: absolute;
  top: -0.6rem;
  left: calc(50% - 2.5rem);
  width: 5rem;
  height: 1.2rem;
  background: repeating-linear-gradient(120deg, var(--dye) 0 7px, var(--gold) 0 14px);
  opacity: 0.75;
  rotate: -3deg;
}

.stars { color: #b97800; letter-spacing: 0.1em; text-align: center }

h4 {
  display: grid;
  flex: 1;
  place-content: center;
  padding-bottom: 0.5rem;
  border-bottom: 3px double var(--ink);
  font-size: 1.1rem;
  text-align: center;
}

ol li { display: flex; align-items: center; gap: 0.6rem; margin: 0; padding: 0 0.4rem; font-size: 0.92rem }
ol li:nth-child(3) { background: #ffedc2 }
ol li:nth-child(4) { background: #ffe19e }
ol li:nth-child(5) { background: #ffd066; font-weight: bold }
ol li:nth-child(6) { background: var(--red); color: white; font-weight: bold }
ol li:nth-child(6) svg { stroke: #ffe19e }

ol svg {
  flex: none;
  width: 2.7rem;
  height: 2.7rem;
  fill: none;
  stroke: var(--red);
  stroke-width: 3.5;
  stroke-linejoin: round;
}

.cutting button {
  margin-top: 0.3rem;
  border: 2px solid var(--ink);
  background: var(--gold);
  color: var(--ink);
  font-weight: bold;
}

.cutting button:hover { background: #ffe19e }
.cutting button:focus-visible { outline: 3px solid var(--ink); outline-offset: 2px }

footer { display: flex; justify-content: center; padding: 1.2rem }
footer button { border: 2px solid var(--red); background: #fffcf2; color: var(--red) }
footer button:focus-visible { outline: 3px solid var(--ink); outline-offset: 2px }
