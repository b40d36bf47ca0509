.nameboard { display: grid; grid-template-columns: minmax(0, 1fr) 6.5rem; gap: 0.5rem 0.75rem }
.pads { display: grid; grid-template-columns: repeat(12, minmax(0, 1fr)); gap: 4px }
.hold { display: grid; align-content: center }

.pad {
  display: flex;
  flex-wrap: wrap;
  gap: 0 0.4em;
  align-items: baseline;
  place-content: center;
  padding: 0.25rem 0;
  border-bottom: 3px solid var(--tint);
  border-radius: 4px;
  background: color-mix(in oklab, var(--tint) 20%, #0e1411);
  color: var(--tint);
}

.pad span { font: 600 1.05rem var(--font-heading); color: var(--ivory) }
.pad small { font-size: 0.72rem; color: inherit }
.pad:hover { background: color-mix(in oklab, var(--tint) 36%, #0e1411) }
.pad.sounding { background: var(--tint); color: var(--ink) }
.pad.sounding span { color: inherit }

@media (max-width: 66rem) {
  .nameboard { grid-template-columns: minmax(0, 1fr) }
  .hold { display: flex; gap: 0.75rem; align-items: center }
  .pad { flex-direction: column; align-items: center }
}

@media (max-width: 44rem) {
  .pads { gap: 2px }
  .pad span { font-size: 0.72rem; letter-spacing: -0.04em; white-space: nowrap }
  .pad small { font-size: 0.62rem }
}
