.picture {
  display: block;
  width: 100%;
  height: auto;
  overflow: visible;
  touch-action: manipulation;
  user-select: none;
  -webkit-user-select: none;
}

text { text-anchor: middle; dominant-baseline: central }

.underside { fill: #21120a; stroke: #21120a; stroke-width: 4 }
.tabletop { stroke: #a9773c; stroke-width: 3 }
.inlay { stroke: var(--gold); stroke-opacity: 0.45; stroke-width: 1.5 }

.seat circle { fill: var(--ivory); stroke: #8a6a35; stroke-width: 3 }
.seat.sounding circle { fill: #f3c65f; filter: drop-shadow(0 0 12px #f3c65f) }
.seat text { font: 600 25px var(--font-heading); fill: var(--ink) }

.plate circle { fill: #19130d; stroke: var(--tint); stroke-width: 2 }
.plate text { font-size: 16px; font-weight: 600; fill: var(--tint) }
.plate { cursor: pointer; outline: none }
.plate:hover circle { fill: #33271a }
.plate[aria-pressed="true"] circle { stroke: var(--gold); stroke-width: 4 }
.plate:focus-visible circle { stroke: white; stroke-width: 4 }

/* Chromium ignores touch-action on what's inline. */
.movable { display: block; touch-action: none; cursor: grab; outline: none }
.movable:active { cursor: grabbing }
.movable:hover .seat circle, .seat.held circle { stroke: white; stroke-width: 6 }
.reach { fill: transparent }
.movable:focus-visible:has(.seat) .reach { stroke: white; stroke-width: 3 }

.wolf-ring { display: none; fill: none; stroke: white; stroke-width: 5; pointer-events: none }
.wolf-ring .casing { stroke: var(--ink); stroke-width: 8 }
.movable:focus-visible:has(.portrait) ~ .wolf-ring { display: inline }

/* The wolf draws back, so that its ears are inside the ring even when it howls. */
.movable:focus-visible .portrait { transform: translate(1px, 5px) scale(0.82) }

@media (max-width: 38rem) {
  .plate circle { r: 31px }
  .plate text { font-size: 20px; letter-spacing: -0.5px }
}
