.chart { display: grid; gap: 0.5rem; width: 100%; max-width: 28rem; margin: 0.5rem auto 0 }
svg { width: 100%; height: auto }
figcaption { display: flex; flex-wrap: wrap; justify-content: center; gap: 0.25rem 1rem; font-size: 0.9rem }

text { fill: var(--muted-foreground); font-size: 13px; text-anchor: middle; dominant-baseline: middle }
.ring-label, .wind-label { text-anchor: end }

.water { fill: light-dark(#eaf4fb, #142433) }
.no-go { fill: light-dark(#d7e2ea, #0c151e) }
.ring { fill: none; stroke: light-dark(#c3d6e4, #2b4155) }
.wind { fill: none; stroke: var(--primary-text); stroke-width: 2.5; stroke-linecap: round; stroke-linejoin: round }
.wind-label { fill: var(--primary-text); font-weight: 600 }

.curve { stroke: var(--series); stroke-width: 2.5; stroke-linecap: round; pointer-events: none }

/* The stroke is only a glow, so the pointer goes through it to whatever is beneath. */
.point { fill: var(--series); stroke: transparent; stroke-width: 8; pointer-events: visibleFill }
a:is(:hover, :focus-visible) .point { stroke: var(--series); stroke-opacity: 0.4 }
.rim { fill: transparent }
.rim:hover { fill: var(--series); fill-opacity: 0.4 }

.reading { fill: var(--card); stroke: var(--series); stroke-width: 1.75 }
.key { flex-basis: 100%; text-align: center }

.triangle { fill: var(--series); fill-opacity: 0.14; stroke: var(--series); stroke-dasharray: 4 4 }
.made-good { stroke: var(--series); stroke-width: 4; stroke-linecap: round }
.halo { fill: none; stroke: var(--foreground); stroke-width: 1.5 }
.progress text { fill: var(--foreground); font-size: 15px; font-weight: 700; text-anchor: end }
.progress text + text { font-size: 13px; font-weight: 400 }
