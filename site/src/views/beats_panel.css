.beats { max-height: 11.5rem; margin: 0; padding: 0; overflow-y: auto; list-style: none }

/* The panel keeps its size, so that the page doesn't jump from one chord to the next. */
.panel { height: 14rem }

li {
  display: grid;
  grid-template-columns: 6.6rem minmax(0, 1fr) 3rem auto;
  gap: 0.4rem;
  align-items: center;
  height: 2.3rem;
  margin: 0;
  line-height: 1.1;
}

b { display: block; font: 1rem/1.1 var(--font-heading) }
small { font-size: 0.72rem; color: var(--muted-foreground) }
svg { width: 100%; height: 2rem; stroke-width: 2 }
.rate { text-align: end; font-variant-numeric: tabular-nums }
