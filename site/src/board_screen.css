.filters { display: flex; flex-wrap: wrap; gap: .75rem; align-items: center }
.filters input { flex: 1 1 11rem; width: auto }
.kinds { display: flex; gap: .375rem; overflow-x: auto; padding: 3px }
.kinds button { flex: none; border-radius: 2rem }
.kinds [aria-pressed=true] { background: var(--foreground); color: var(--background) }

.tiles, .taken { display: grid; gap: 1.25rem; grid-template-columns: repeat(auto-fill, minmax(min(100%, 17rem), 1fr)); padding: 0; list-style: none }
.tile { position: relative; display: flex; flex-direction: column; overflow: hidden; padding: 0; transition: translate .15s, box-shadow .15s }
.tile:hover { translate: 0 -2px; box-shadow: 0 8px 20px #0002 }
.tile > :global(.drawing) { height: 9.5rem; padding: .75rem }
.words { display: grid; gap: .25rem; align-content: center; padding: 1rem }
.words > * { margin: 0 }
.words h3 { font-size: 1.2rem }
.words .row { --gap: .375rem; margin-top: .5rem }
.muted { font-size: .9rem }

@media (max-width: 37rem) {
  .tiles { gap: .75rem }
  .tile { flex-direction: row }
  .tile > :global(.drawing) { width: 6rem; height: auto; padding: .25rem }
}
