.heading { display: flex; gap: clamp(1rem, 3vw, 1.75rem); align-items: start; padding-bottom: .5rem }
.heading > :global(.drawing) { width: clamp(5rem, 18vw, 11rem); aspect-ratio: 6 / 5; border-radius: calc(var(--radius) * 1.5) }
.words { display: grid; flex: 1; gap: .375rem; align-self: center }
.words > *, .tag > * { margin: 0 }
.panels { display: grid; gap: 1.5rem; align-items: start }

.next-step > .row:first-child { align-items: start; justify-content: space-between }
.next-step hgroup { flex: 1 1 16rem }
.next-step h2 { font-size: 1.45rem }
.buttons:empty { display: none }
.message { width: fit-content; max-width: 90%; padding: .5rem .875rem; border-radius: var(--radius); background: var(--muted) }
.message.mine { margin-inline-start: auto }

.tag { display: grid; gap: .875rem; padding: 1rem 1.5rem 1.5rem; border-radius: 0 0 var(--radius) var(--radius); background: #f3e2c3; color: #46331b; clip-path: polygon(2rem 0, calc(100% - 2rem) 0, 100% 2rem, 100% 100%, 0 100%, 0 2rem) }
.tag::before { content: ""; justify-self: center; width: 1.4rem; height: 1.4rem; border: 4px solid #cfb27f; border-radius: 50%; background: var(--background) }
.tag ul { display: grid; gap: .625rem; padding: 0 }
.tag li { display: flex; gap: .625rem }
.tag li :global(svg) { flex: none; margin-top: .2em }
.tag small { padding-top: .75rem; border-top: 1px dashed #cfb27f; color: inherit }

@media (min-width: 50rem) {
  .panels { grid-template-columns: minmax(0, 1fr) 21rem; grid-template-rows: auto auto auto 1fr }
  .tag { grid-area: 1 / 2 / 5 }
}
