.welcome { display: grid; gap: 2rem 4rem; place-content: center; align-items: center; min-height: 100dvh; padding: 1.5rem; background: linear-gradient(var(--background) 40%, var(--selected)) }
h1 { font-size: clamp(1.9rem, 4vw, 2.75rem) }
svg { width: clamp(7rem, 20vw, 15rem) }

.main-sail { fill: light-dark(#a9cdea, #cfe4f5) }
.jib { fill: #e07b39 }
.hull { fill: var(--primary-text) }
.waves { fill: none; stroke: var(--ring); stroke-width: 3; stroke-linecap: round }

@media (min-width: 56rem) {
  .welcome { grid-template-columns: 26rem 22rem }
}
