.drawing { display: grid; flex: none; place-items: center; background: oklch(.94 .035 var(--hue)) }
svg { width: 100%; height: 100%; min-height: 0; fill: none; stroke: oklch(.33 .05 var(--hue)); stroke-width: 2.2; stroke-linecap: round; stroke-linejoin: round }

.bold { fill: oklch(.72 .11 var(--hue)) }
.soft { fill: oklch(.85 .07 var(--hue)) }
.paper { fill: #fffaf3 }
.gold { fill: #f6cd61 }

.kind-carrying { --hue: 40 }
.kind-bathing { --hue: 220 }
.kind-sleeping { --hue: 295 }
.kind-seats { --hue: 145 }
.kind-wheels { --hue: 185 }
.kind-feeding { --hue: 85 }
.kind-clothes { --hue: 0 }
.kind-play { --hue: 260 }

@media (prefers-color-scheme: dark) {
  .drawing { background: oklch(.56 .045 var(--hue)) }
}
