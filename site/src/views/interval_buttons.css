.interval-buttons { display: inline-flex; gap: 2px }
button[aria-pressed="true"] { background: var(--gold); color: var(--ink) }
button[aria-pressed="true"] :global(svg) { color: inherit }
