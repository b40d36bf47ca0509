.keyboard {
  --naturals: 29;
  display: flex;
  height: 6.5rem;
  border-top: 4px solid #7d1f1c;
  background: #050403;
  touch-action: none;
  user-select: none;
  -webkit-user-select: none;
}

.key {
  display: flex;
  flex: 1 1 0;
  align-items: end;
  justify-content: center;
  min-width: 0;
  padding: 0 0 0.3rem;
  border: 1px solid #050403;
  border-bottom: 6px solid #a9814a;
  border-radius: 0 0 3px 3px;
  background: linear-gradient(#1b1612, #3a3029);
  color: #b3a48b;
  font-size: 0.7rem;
  transition: none;
}

/* A sharp takes up no room in the row, so it lies across the join of two naturals. */
.key.sharp {
  z-index: 1;
  flex: 0 0 calc(58% / var(--naturals));
  height: 60%;
  margin-inline: calc(-29% / var(--naturals));
  border-bottom-color: #b3a584;
  background: linear-gradient(#cfc2a2, var(--ivory));
  color: #5c4e36;
}

.key[aria-pressed="true"] {
  border-bottom-width: 2px;
  background: linear-gradient(#96702c, #e9bd5c);
  color: var(--ink);
}

@media (max-width: 44rem) {
  .keyboard { --naturals: 12 }
  .key.outer { display: none }
}

@media (max-height: 46rem) {
  .keyboard { height: 4.75rem }
}

@media (hover: none) {
  .key { font-size: 0 }
}
