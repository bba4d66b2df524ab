.welcome { display: grid; gap: 1.5rem 4rem; align-content: center; min-height: 100dvh; max-width: 64rem; margin-inline: auto; padding: 1.5rem }
.gear { display: grid; gap: .75rem; grid-template-columns: repeat(4, minmax(0, 7rem)) }
.gear > :global(.drawing) { aspect-ratio: 1; border-radius: 28% }
h1 { font-size: clamp(2.1rem, 5vw, 3.4rem); line-height: 1.05 }
.lead { font-size: 1.2rem; color: var(--muted-foreground) }
.promises { display: grid; gap: .75rem; align-content: start; padding: 0; list-style: none }
.promises li { display: flex; gap: .75rem; align-items: center }
.promises :global(svg) { flex: none; width: 1.4rem; height: 1.4rem; color: var(--primary-text) }

@media (min-width: 50rem) {
  .welcome { grid-template-columns: 1fr 24rem }
  .welcome > :global(.sign-in) { grid-area: 1 / 2 / 3; align-self: center }
}
