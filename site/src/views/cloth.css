.cloth { stroke: var(--gold); stroke-opacity: 0.25; stroke-width: 1.5 }
.peg { fill: var(--gold) }

text { text-anchor: middle; dominant-baseline: central }
.total { font: 44px var(--font-heading); fill: var(--gold); opacity: 0.8 }
.caption { font: italic 17px var(--font-heading); fill: var(--muted-foreground) }

.wire { opacity: 0.25; stroke-width: 1.5; transition: opacity 0.2s }
.wire.fifth { opacity: 0.6 }
.wire.sounding { opacity: 1; stroke-width: 3.5 }

.padlock { color: var(--ink) }
.padlock circle { fill: var(--gold) }
