/* There's room for a full list, so the buttons below stay put while chords arrive. */
.played {
  display: flex;
  flex-wrap: wrap;
  gap: 4px;
  align-content: start;
  align-items: baseline;
  height: 5.1rem;
  overflow-y: auto;
  outline: none;
}

.chord {
  display: inline-flex;
  gap: 0.3rem;
  align-items: center;
  width: auto;
  padding: 0 0 0 0.4rem;
  border: 1px solid var(--tint);
  border-radius: 1rem;
  font: 0.9rem/1.35rem var(--font-heading);
  color: var(--tint);
}

/* Right beside a name, a cross would read as a double sharp, so it has its own end of the button. */
.forget {
  display: grid;
  place-items: center;
  align-self: stretch;
  width: 1.05rem;
  border-left: 1px solid var(--tint);
  border-radius: 0 1rem 1rem 0;
  background: #ffffff1f;
  color: var(--muted-foreground);
}

.cross { width: 11px; height: 11px }
.chord:hover .forget { color: var(--ivory) }

.score { display: grid; grid-template-columns: 5.2rem 1fr; gap: 0.5rem; align-items: center }
.score strong { font: 2.4rem/1 var(--font-heading); text-align: center; color: var(--tint) }
.score b { color: var(--ivory) }

.retunings { display: grid; grid-template-columns: 1fr 1fr; gap: 0.5rem }
