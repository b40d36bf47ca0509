.controls {
  display: grid;
  grid-auto-flow: column;
  grid-template-columns: minmax(0, 1fr);
  gap: 0.4rem;
}

.transpose { display: flex; gap: 0.4rem; align-items: center; margin-inline-start: 0.3rem }
