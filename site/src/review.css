.review {
  --tail: 34%;

  max-width: min(13em, 34cqw);
  padding: 0.5em 0.8em;
  font-size: max(13px, min(1.5cqw, 2.6cqh));
  font-style: italic;
}

/* This one hangs from its tail, on one line. It slides up if it's too tall for the --ground below,
   and along if it's too wide for the room --beside the pumpkin. */
.review.low {
  --tail: min(34%, var(--beside) - 6px);

  max-width: calc(100cqw - 12px);
  padding-block: 0.3em;
  translate: calc(-1 * var(--tail)) min(0px, var(--ground) - var(--spare-height, 0px) - 100% - 3px);
  transform-origin: var(--tail) 0;
}

.low::before { top: auto; bottom: 100% }
.low :global(.tail) { top: -1px; scale: 1 -1 }

/* In a narrow window, it has to keep above the keyboard's spare buttons. */
@media (width < 50rem) {
  :global(main:has(.spare:focus-within, footer :focus-visible)) .low { --spare-height: 2.9rem }
}
