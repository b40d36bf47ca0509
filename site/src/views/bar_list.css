/* However many bars there are, the score and its buttons stay put. */
.bars { height: 11rem; overflow-y: auto }
.bar-rows { display: flex; flex-wrap: wrap; gap: 3px }

.bar {
  display: flex;
  gap: 0.3rem;
  align-items: baseline;
  width: auto;
  padding: 0 0.35rem;
  border-bottom: 2px solid var(--tint);
  border-radius: 4px;
  outline-offset: -2px;
  background: color-mix(in oklab, var(--tint) 20%, #0e1411);
  color: var(--tint);
}

.bar:hover { background: color-mix(in oklab, var(--tint) 36%, #0e1411) }
.bar b { font: 0.95rem/1.35rem var(--font-heading); color: var(--ivory) }
.bar small { font-size: 0.72rem; color: inherit }
.position { font-size: 0.65rem; color: var(--muted-foreground) }

.bar[aria-current="true"] { background: var(--tint); color: var(--ink) }
.bar[aria-current="true"] :is(b, .position) { color: inherit }

@media (min-width: 66rem) {
  .bars { height: clamp(5.1rem, 100dvh - 46rem, 16rem) }
}

@media (pointer: coarse) {
  .bar { padding-block: 0.35rem }
}
