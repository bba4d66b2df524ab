.chain { padding: 0; list-style: none }
.chain li { position: relative; display: grid; gap: .375rem 1rem; grid-template-columns: 2.5rem minmax(0, 1fr); align-items: center; padding-bottom: 1.25rem }
.chain li:last-child { padding-bottom: 0 }
.chain li > :first-child, .chain li > :global(.avatar) { align-self: start; width: 2.5rem; height: 2.5rem; font-size: .95rem }

/* The line between two parents is dotted for the handover that's still to come. */
.chain li:not(:last-child)::before { content: ""; position: absolute; top: 2.7rem; bottom: .2rem; left: calc(1.25rem - 1px); border-left: 2px solid var(--primary) }
.chain li.current::before { border-left-style: dotted }

.home { display: grid; place-items: center; border-radius: 50%; background: var(--foreground); color: var(--background) }
.who { display: grid }
.who small { color: var(--muted-foreground) }
.current strong { color: var(--primary-text) }

.track { position: relative; grid-column: 2; height: .875rem; overflow: hidden; border-radius: 1rem; background: var(--muted) }
.track i { position: absolute; min-width: .875rem; height: 100%; border-radius: inherit }
.agreed { background: var(--primary); opacity: .28 }
.held { background: var(--primary) }
.held.late { background: repeating-linear-gradient(135deg, var(--destructive) 0 6px, transparent 6px 9px) }
.legend { display: flex; gap: .375rem; align-items: center; color: var(--muted-foreground) }
.legend i { width: 1.25rem; height: .625rem; margin-inline-start: .5rem; border-radius: 1rem }

@media (min-width: 68rem) {
  .chain li { grid-template-columns: 2.5rem 17rem minmax(0, 1fr) }
  .track { grid-column: 3 }
}
