.piece-box { display: grid; grid-template-columns: minmax(0, 1fr) auto; column-gap: 0.4rem }
.piece-buttons { grid-area: 3 / 2; display: grid; gap: 0.25rem; align-content: start }
.sheet { grid-area: 3 / 1 }

label { font-size: 0.8125rem; line-height: 1.1rem }

/* A long piece scrolls, so that the score stays in view. */
textarea { width: 100%; max-height: 10rem; padding: 0.15rem 0.5rem; line-height: 1.3; resize: none }

.refusal {
  grid-area: 2 / 1;
  max-height: 4.5em;
  overflow-y: auto;
  overflow-wrap: anywhere;
  font-size: 0.8125rem;
  color: var(--sour);
}

/* There's room for only two lines, so while she writes, the box opens out over the list. */
@media (min-width: 66rem) {
  .piece-buttons { grid-row: 1 / 4 }
  .sheet { position: relative; height: 2.7rem }
  textarea { position: absolute; min-height: 100% }
  textarea:not(:focus) { max-height: 100% }
  textarea:focus { z-index: 1; background: #1b1712 }
}
