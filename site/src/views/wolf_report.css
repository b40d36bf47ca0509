.wolf-report { min-height: 6.4em; color: var(--muted-foreground) }
.wolf-report strong { display: block; font: 1.3rem var(--font-heading); color: var(--sour) }
.wolf-report .calm { color: var(--sweet) }
