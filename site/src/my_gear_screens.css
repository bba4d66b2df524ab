.gear { display: grid; gap: .75rem; padding: 0; list-style: none }
.gear li { padding: .875rem 1.25rem .875rem .875rem }
.gear h3 { font-size: 1.15rem }
.gear .muted { font-size: .9rem }
.needs-me { border-color: var(--primary) }
.parts { display: grid; flex: 1; gap: .375rem 1.5rem; align-items: center }
.parts .row { --gap: .375rem }
.headline { font-weight: 600 }

@media (min-width: 50rem) {
  .parts { grid-template-columns: 2fr 3fr 12.5rem }
  .parts .row { justify-content: end }
}
