.ledger { grid-template-columns: minmax(0, 1fr) }
.ledger :global(td) { padding: 0.2rem 0.4rem; vertical-align: middle }
.ledger :global(th) { padding-inline: 0.4rem }
.ledger :global(td:last-child), .ledger :global(th:last-child) { text-align: end }

b { color: var(--tint) }
