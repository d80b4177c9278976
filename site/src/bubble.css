/* gossip.css and review.css build on these rules, and :where lets theirs win. */

/* A bubble is placed by its tail, which is --tail of the way along its bottom edge. One that's too
   tall for the --sky above that place slides down. */
:global(:where(.bubble)) {
  --tail: 50%;
  --sky: 100cqh;
  --rise: 0px;
  --paper: var(--cream);

  position: absolute;
  display: flex;
  align-items: center;
  gap: 0.35em;
  width: max-content;
  max-width: 14.4cqw;
  margin: 0;
  padding: 0.25em 0.6em 0.25em 0.35em;
  border: 2px solid var(--ink);
  border-radius: 0.8em;
  background: var(--paper);
  color: var(--ink);
  font-size: max(10px, min(1.12cqw, 2.1cqh));
  line-height: 1.15;
  translate: calc(-1 * var(--tail)) max(-100% - var(--rise), 1px - var(--sky));
  transform-origin: var(--tail) 100%;
  transition: filter 0.6s;
  animation: speak 0.3s cubic-bezier(0.3, 1.7, 0.6, 1);
}

/* A bubble that has had to --rise comes back down to its tail by a stem. */
:global(:where(.bubble))::before {
  content: "";
  position: absolute;
  top: 100%;
  left: calc(var(--tail) - 8px);
  box-sizing: border-box;
  width: 16px;
  height: calc(var(--rise) + 1px);
  border-inline: 2px solid var(--ink);
  background: var(--paper);
}

.tail {
  position: absolute;
  top: calc(100% + var(--rise));
  left: var(--tail);
  width: 1px;
  height: 1px;
  overflow: visible;
  fill: var(--paper);
  stroke: var(--ink);
  stroke-width: 2;
  stroke-linejoin: round;
}

@keyframes speak {
  from { scale: 0.3; opacity: 0 }
}
