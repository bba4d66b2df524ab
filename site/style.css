@import "stet/look";

/* The build works out the page's colors from this one. `stet doc PAGE-PARTS.look` has the other settings, and the classes. */
@palette { color: #b4492d; gray: warm }

:root {
  --radius: 14px;
  --font-size: 16px;
  --spacing: 4.5px;
  --font-heading: "Iowan Old Style", Charter, "Bitstream Charter", Georgia, serif;
}

@media (prefers-color-scheme: light) {
  :root { --background: #fdf9f4 }
}

/* A name can be 100 characters with no space, so text may break anywhere. The bar with the nav shows
   no name, and its labels should stay whole. */
body { overflow-wrap: anywhere }
.shell > header { overflow-wrap: normal }

/* A long run of joined emoji or marks can't wrap even so, and mustn't widen what holds it. The parts
   of a list's row keep the look's least width, or on a phone its buttons would squeeze the name
   instead of moving below it. */
:where(div:not(.list > li > *), li, hgroup, section, aside, h1, h2, h3, p, p > span, strong) { min-width: 0 }

/* Such a run is cut short. An h3 and an update's row are left out, since any name there is in a .covering
   link that's cut itself, and cutting round that link would take the sides off its focus ring. */
h1, h2, p, p > span, strong, bdi, .covering, .avatar, .list:not(.updates) > li > div { overflow-x: clip; text-overflow: ellipsis }

.brand, h2, h3 { font-family: var(--font-heading) }
h2 { font-size: 1.3rem }
.flow > section { border-top: 1px solid var(--border) }
.flow > form.card { max-width: none }
.list > li { position: relative; column-gap: .75rem; align-items: center }
.updates a { font-weight: inherit }
.class-code { padding: 1rem; border-radius: var(--radius); background: var(--muted); font: 600 clamp(1.2rem, 6vw, 1.8rem) ui-monospace, monospace; letter-spacing: .08em; text-align: center; user-select: all }

.sign-in { width: 100%; max-width: 24rem; margin-inline: auto }
.signed-out { visibility: hidden }
.sign-in-again { width: 26rem; border: 0; background: none; box-shadow: none }
.sign-in-again[open] { display: grid; gap: 1rem }
.sign-in-again > .row { order: -1 }
.sign-in-again::backdrop { background: var(--background) }
fieldset[name=code] { display: contents }

/* A link that makes the whole of its tile or row clickable. */
.covering { display: block; color: inherit; font-weight: 600; text-decoration: none }
.covering::after { content: ""; position: absolute; inset: 0 }
.covering:hover { color: var(--primary-text) }

.thumbnail-row { position: relative; display: flex; gap: 1rem; align-items: center }
.thumbnail-row :is(h3, p) { margin: 0 }
.thumbnail-row > .drawing { width: 4rem; height: 4rem; border-radius: var(--radius) }

/* Text that someone wrote, with their line breaks. */
.typed { white-space: pre-line }

/* A name in a chain. Inline, a hidden direction mark in it could still turn round the names after it. */
bdi { display: inline-block; max-width: 100% }

.shell nav a { position: relative }
.count { min-width: 1.15rem; padding-inline: .3rem; border-radius: 1rem; background: var(--primary); color: var(--primary-foreground); font-size: .72rem; font-weight: 700; line-height: 1.15rem; text-align: center }

@media (max-width: 48rem) {
  .count { position: absolute; top: .125rem; left: calc(50% + .4rem) }
}

/* A tablet has no room for the name beside the nav. */
@media (min-width: 48.01rem) and (max-width: 66rem) {
  .brand span { display: none }
}
