.gossip {
  margin: 0;
  padding: 0;
  list-style: none;
}

/* A bubble is placed by its tail, which is --tail of the way along its bottom edge. One that's too
   tall for the --sky above that place slides down. */
.bubble {
  --tail: 50%;
  --sky: 100cqh;
  --rise: 0px;
  --paper: var(--cream);

  position: absolute;
  display: flex;
  align-items: center;
  gap: 0.35em;
  width: max-content;
  max-width: 14.4cqw;
  margin: 0;
  padding: 0.25em 0.6em 0.25em 0.35em;
  border: 2px solid var(--ink);
  border-radius: 0.8em;
  background: var(--paper);
  color: var(--ink);
  font-size: max(10px, min(1.12cqw, 2.1cqh));
  line-height: 1.15;
  translate: calc(-1 * var(--tail)) max(-100% - var(--rise), 1px - var(--sky));
  transform-origin: var(--tail) 100%;
  transition: filter 0.6s;
  animation: speak 0.3s cubic-bezier(0.3, 1.7, 0.6, 1);
}

/* A bubble that has had to --rise comes back down to its tail by a stem. */
.bubble::before {
  content: "";
  position: absolute;
  top: 100%;
  left: calc(var(--tail) - 8px);
  box-sizing: border-box;
  width: 16px;
  height: calc(var(--rise) + 1px);
  border-inline: 2px solid var(--ink);
  background: var(--paper);
}

.tail {
  position: absolute;
  top: calc(100% + var(--rise));
  left: var(--tail);
  width: 1px;
  height: 1px;
  overflow: visible;
  fill: var(--paper);
  stroke: var(--ink);
  stroke-width: 2;
  stroke-linejoin: round;
}

.sketch {
  flex: none;
  width: 3.5em;
  height: 3.5em;
  fill: none;
  stroke: #c2213f;
  stroke-width: 3;
  stroke-linejoin: round;
}

.rank-2 { --paper: #ffedc2 }
.rank-3 { --paper: #ffe19e }
.rank-4 { --paper: #ffd066; font-weight: bold }
.rank-5 { --paper: #c2213f; color: white; font-weight: bold }
.rank-5 .sketch { stroke: #ffe19e }

/* Old news turns as gray as newsprint. It stays solid, or the sky would show through its words. */
.stale { filter: grayscale(0.85) contrast(0.85) brightness(0.92) }

.review {
  --tail: 34%;

  max-width: min(13em, 34cqw);
  padding: 0.5em 0.8em;
  font-size: max(13px, min(1.5cqw, 2.6cqh));
  font-style: italic;
}

/* This one hangs from its tail, on one line. It slides up if it's too tall for the --ground below,
   and along if it's too wide for the room --beside the pumpkin. */
.review.low {
  --tail: min(34%, var(--beside) - 6px);

  max-width: calc(100cqw - 12px);
  padding-block: 0.3em;
  translate: calc(-1 * var(--tail)) min(0px, var(--ground) - var(--spare-height, 0px) - 100% - 3px);
  transform-origin: var(--tail) 0;
}

.low::before { top: auto; bottom: 100% }
.low .tail { top: -1px; scale: 1 -1 }

/* The punch line is the longest, and takes the room that's left on the right. */
li.rank-5 { --tail: 38%; max-width: 19.5cqw }

/* A narrow window has no room for six in a row, so every other bubble goes higher. */
@container (aspect-ratio < 0.76) or ((width < 540px) and (aspect-ratio < 1.2)) {
  li.bubble { max-width: 29.5cqw; font-size: max(10px, min(2.5cqw, 1.6cqh)) }
  .sketch { width: 2.3em; height: 2.3em }
  li.rank-1, li.rank-3, li.rank-5 { --tail: 60%; --rise: 5.2em }
  li.rank-0, li.rank-2, li.rank-4 { --tail: 40%; z-index: 1 }
  .gossip { isolation: isolate; position: absolute; inset: 0 }
}

/* In a small window, the words need all the room. */
@container (width < 350px) or (height < 460px)
  or ((width < 760px) and ((aspect-ratio >= 0.76) or (height < 530px))) {
  .sketch { display: none }
  li.bubble { padding: 0.1em 0.3em; text-align: center }
}

@container (width < 350px) or (height < 260px) {
  li.bubble { font-size: 9px }
}

@keyframes speak {
  from { scale: 0.3; opacity: 0 }
}
