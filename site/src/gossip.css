.gossip {
  margin: 0;
  padding: 0;
  list-style: none;
}

.sketch {
  flex: none;
  width: 3.5em;
  height: 3.5em;
  fill: none;
  stroke: #c2213f;
  stroke-width: 3;
  stroke-linejoin: round;
}

.rank-2 { --paper: #ffedc2 }
.rank-3 { --paper: #ffe19e }
.rank-4 { --paper: #ffd066; font-weight: bold }
.rank-5 { --paper: #c2213f; color: white; font-weight: bold }
.rank-5 .sketch { stroke: #ffe19e }

/* Old news turns as gray as newsprint. It stays solid, or the sky would show through its words. */
.stale { filter: grayscale(0.85) contrast(0.85) brightness(0.92) }

/* The punch line is the longest, and takes the room that's left on the right. */
li.rank-5 { --tail: 38%; max-width: 19.5cqw }

/* A narrow window has no room for six in a row, so every other bubble goes higher. */
@container (aspect-ratio < 0.76) or ((width < 540px) and (aspect-ratio < 1.2)) {
  li.bubble { max-width: 29.5cqw; font-size: max(10px, min(2.5cqw, 1.6cqh)) }
  .sketch { width: 2.3em; height: 2.3em }
  li.rank-1, li.rank-3, li.rank-5 { --tail: 60%; --rise: 5.2em }
  li.rank-0, li.rank-2, li.rank-4 { --tail: 40%; z-index: 1 }
  .gossip { isolation: isolate; position: absolute; inset: 0 }
}

/* In a small window, the words need all the room. */
@container (width < 350px) or (height < 460px)
  or ((width < 760px) and ((aspect-ratio >= 0.76) or (height < 530px))) {
  .sketch { display: none }
  li.bubble { padding: 0.1em 0.3em; text-align: center }
}

@container (width < 350px) or (height < 260px) {
  li.bubble { font-size: 9px }
}
