.fur { fill: #8b929c }
.ruff { fill: #59606b }
.pale { fill: #e4e2dc }
.dark { fill: #1d1f25 }
.throat { fill: #611a1c }
.eye { fill: #ffc53d; stroke: #1d1f25; stroke-width: 1.5; stroke-linejoin: round }
.lid { fill: none; stroke: #1d1f25; stroke-width: 2; stroke-linecap: round }
.snore { font: italic 20px var(--font-heading); fill: var(--muted-foreground) }

.head { transition: transform 0.25s }
.howling .head { transform: rotate(-10deg) scale(1.12) }
.asleep .head { transform: rotate(-18deg) scale(0.85); opacity: 0.7 }

.howl { fill: none; stroke: var(--sour); stroke-width: 2; pointer-events: none }

@media (prefers-reduced-motion: no-preference) {
  .howl { animation: howl 1.4s ease-out infinite }
  .howl.later { animation-delay: -0.7s }
}

@keyframes howl {
  to { transform: scale(1.8); opacity: 0 }
}
