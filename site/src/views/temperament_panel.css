.wolf-report { min-height: 6.4em; color: var(--muted-foreground) }
.wolf-report strong { display: block; font: 1.3rem var(--font-heading); color: var(--sour) }
.wolf-report .calm { color: var(--sweet) }

.choices { display: grid; margin-inline: -0.5rem }

.choices button {
  display: flex;
  justify-content: space-between;
  align-items: baseline;
  padding: 0.2rem 0.5rem;
  border-radius: var(--radius);
}

.choices button:hover { background: #ffffff12 }
.choices button[aria-pressed="true"] { background: #d9b36226; color: var(--gold) }
.choices small { color: var(--muted-foreground) }

@media (max-height: 46rem) {
  .choices button { padding-block: 0.1rem }
}

@media (pointer: coarse) {
  .choices button { padding-block: 0.5rem }
}
