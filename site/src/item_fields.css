.kinds { display: grid; gap: .75rem; grid-template-columns: repeat(4, minmax(0, 1fr)); align-items: start }
.kinds label { position: relative; display: grid; gap: .25rem; grid-template-columns: 1fr; font-size: .85rem; text-align: center }
.kinds > :global(:not(label)) { grid-column: 1 / -1 }
.kinds input { position: absolute; inset: 0; width: 100%; height: 100%; margin: 0; opacity: 0; cursor: pointer }
.kinds :global(.drawing) { height: 4.5rem; border-radius: var(--radius) }
.kinds input:checked + :global(.drawing) { outline: 3px solid var(--primary); outline-offset: 1px }
.kinds label:has(:focus-visible) { text-decoration: underline }
