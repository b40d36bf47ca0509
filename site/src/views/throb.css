.throb { fill: var(--tint); fill-opacity: 0.55; stroke: var(--tint); stroke-linejoin: round }
.blurred { fill-opacity: 0.4; stroke-dasharray: 2 3; stroke-width: 7 }
