.choices { display: grid; margin-inline: -0.5rem }

.choices button {
  display: flex;
  gap: 0.4rem;
  align-items: baseline;
  padding: 0.2rem 0.5rem;
  border-radius: var(--radius);
}

.choices button:hover { background: #ffffff12 }
.choices button[aria-pressed="true"] { background: #d9b36226; color: var(--gold) }
.choices small { margin-inline-start: auto; color: var(--muted-foreground) }

h2 { display: flex; justify-content: space-between; align-items: baseline }
h2 small { font-family: var(--font-sans); line-height: 1 }

.figure {
  flex: none;
  width: 3.2rem;
  padding-inline-end: 0.25rem;
  border-radius: 4px;
  color: var(--tint);
  font-variant-numeric: tabular-nums;
  text-align: end;
  white-space: nowrap;
}

.lowest { background: var(--tint); color: var(--ink) }
.lowest::before { content: "★ "; line-height: 1 }

@media (max-height: 46rem) {
  .choices button { padding-block: 0.1rem }
}

@media (pointer: coarse) {
  .choices button { padding-block: 0.5rem }
}
