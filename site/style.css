@import "stet/look";

/* Blueprint blue on plaster grays. */
@palette { color: #1f5fae; gray: warm }

:root {
  --font-size: 15px;
  --radius: 8px;
}

/* ## Tones
   Each status has one color everywhere: orange for work to do, blue for work to check, and green
   for work that's accepted. Open work that's held is violet. A room takes the color of what it's waiting for. */

.open, .in_progress { --tone: light-dark(#b4480a, #fba15f) }
.done, .ready { --tone: light-dark(#1f5fae, #8bbcf7) }
.accepted, .signed_off { --tone: light-dark(#1c7343, #6fd39a) }
.withdrawn, .no_defects { --tone: var(--muted-foreground) }
.held { --tone: light-dark(#6b4aa8, #c2a9f2) }

.toned { color: var(--tone); background: color-mix(in srgb, var(--tone) 11%, transparent) }
.keyed::before { content: ""; display: inline-block; width: .6em; height: .6em; margin-inline-end: .45em; border-radius: 2px; background: var(--tone) }

/* ## The frame */

.me { display: flex; align-items: center; gap: .5rem; color: inherit; text-decoration: none }
.count, .stats small { color: var(--muted-foreground); font-weight: 400 }
.stats small { display: inline; font-size: 1rem; letter-spacing: 0 }
.typed { white-space: pre-line }
main { overflow-wrap: break-word }
:is(.tile, .verdict, .repair, .timeline) p { max-width: none; margin: 0 }

/* ## Rooms */

.tiles { display: grid; grid-template-columns: repeat(auto-fill, minmax(min(18rem, 100%), 1fr)); gap: .75rem; padding: 0; list-style: none }
.tile { position: relative; display: flex; flex-direction: column; gap: .5rem; margin: 0; padding: 1rem; border: 1px solid var(--border); border-radius: var(--radius); background: var(--card) }
.tile:hover { border-color: var(--tone) }
.tile > .row { justify-content: space-between }
.tile-link { color: inherit; text-decoration: none }
.tile-link::after { content: ""; position: absolute; inset: 0 }

/* A room that's ready is drawn as a sheet of blueprint. */
.ready-room {
  --line: rgb(255 255 255 / 7%);
  border-color: transparent;
  color: white;
  background: linear-gradient(var(--line) 1px, transparent 0) 0 0 / 1rem 1rem, linear-gradient(90deg, var(--line) 1px, transparent 0) 0 0 / 1rem 1rem, #184b8b;
  print-color-adjust: exact;
}
.ready-room:hover { background-color: #1c559c }
.ready-room h3 { font-size: 1.25rem }
.ready-room p { color: #cfe1f8 }
.ready-room ul { padding-inline-start: 1.1rem; list-style: square }
.ready-room a { display: flex; align-items: center; gap: .4rem; margin-top: auto; padding-top: .25rem; font-weight: 600 }

.pips { display: flex; flex-wrap: wrap; gap: 3px; margin-top: auto; padding-top: .25rem; print-color-adjust: exact }
.pips span { width: 1.75rem; height: .45rem; border-radius: 2px; background: var(--tone) }

.visit h2 a { color: inherit; text-decoration: none }
.visit h2 a:hover { text-decoration: underline }

.verdict { display: flex; flex-wrap: wrap; align-items: center; gap: .75rem; padding: .9rem 1rem; border-radius: var(--radius) }
.verdict > svg { width: 1.75rem; height: 1.75rem }
.verdict > div { flex: 1 1 12rem }
.verdict a { background: var(--card) }
.verdict p:first-child { font-size: 1.1rem; font-weight: 600 }
.verdict p + p { color: var(--foreground) }

/* ## Repairs */

.repairs { display: grid; gap: .5rem; padding: 0; list-style: none }
.repair { display: flex; flex-wrap: wrap; align-items: center; gap: .6rem 1rem; margin: 0; padding: .75rem 1rem; border: 1px solid var(--border); border-inline-start: 4px solid var(--tone); border-radius: var(--radius); background: var(--card) }
.repair .about { flex: 1 1 20rem; display: grid; gap: .25rem; justify-items: start; overflow-wrap: anywhere }
.repair .about h3 { margin: 0; font-size: 1rem }
.repair h3 a { color: inherit; text-decoration: none }
.repair h3 a:hover { text-decoration: underline }
.repair :is(.buttons, .facts):not(:has(*)) { display: none }
.repair-number { color: var(--muted-foreground); font-weight: 400; font-variant-numeric: tabular-nums }

.facts { display: flex; flex-wrap: wrap; align-items: center; gap: .2rem 1rem; color: var(--muted-foreground); font-size: .875rem }
.lineage { color: var(--muted-foreground); font-size: .875rem }
:is(.lineage, .open-wait) svg { display: inline; width: 1em; height: 1em; margin-inline-end: .35em; vertical-align: -.12em }
.lineage a, .lineage .repair-number { color: var(--primary-text); text-decoration: none }
.lineage a:hover { text-decoration: underline }
.open-waits { display: grid; gap: .25rem; justify-items: start }
.open-wait { max-width: none; margin: 0; padding: .25rem .6rem; border-radius: 6px; font-size: .875rem }
.open-wait a, .open-wait .repair-number { color: inherit; font-weight: 600 }
.overdue { color: var(--destructive); font-weight: 600 }
.setback { padding: .35rem .6rem; border-radius: 6px; background: color-mix(in srgb, var(--destructive) 9%, transparent); white-space: pre-line }
.setback strong { color: var(--destructive) }

.accept { color: white; background: #1c7343 }
.accept:hover { background: #165e36 }

.repair-panels { display: grid; grid-template-columns: minmax(0, 1fr); gap: 2rem 3rem }
.repair-panels section { padding-top: .9rem; border-top: 1px solid var(--border) }
@media (width >= 56rem) {
  .repair-panels { grid-template-columns: minmax(0, 3fr) minmax(0, 2fr); align-items: start }
}

/* These are pressed on site, with one thumb. */
@media (width < 40rem) {
  .repair .buttons, .verdict a { width: 100% }
  .repair .buttons > button { flex: 1; min-height: 2.75rem }
  .chain .chain-link { flex-direction: column; align-items: start }
  .chain .chain-link .about { flex: none }
}

.timeline { padding: 0; list-style: none }
.timeline li { position: relative; display: flex; flex-wrap: wrap; align-items: baseline; gap: .25rem .5rem; margin: 0 0 0 .25rem; padding: 0 0 .9rem 1.1rem }
.timeline li:not(:last-child)::before { content: ""; position: absolute; inset: .7rem auto -.7rem 0; border-left: 1px solid var(--border) }
.timeline li::after { content: ""; position: absolute; top: .45rem; left: -4px; width: 9px; height: 9px; border-radius: 50%; background: var(--input) }
.timeline time { color: var(--muted-foreground); font-size: .8rem }
.timeline .note { width: 100% }
.note { padding: .4rem .65rem; border-radius: 6px; background: var(--muted) }

/* ## Photos */

.photos { display: grid; grid-template-columns: repeat(auto-fill, minmax(9rem, 1fr)); gap: .6rem }
.photos button { display: grid; grid-template-columns: 100%; gap: .2rem; text-align: start }
.photos img { width: 100%; aspect-ratio: 4 / 3; border-radius: var(--radius); object-fit: cover }
.viewer { width: 56rem }
.viewer img { width: 100%; max-height: 70dvh; object-fit: contain }
.viewer > .row { margin-top: .75rem }

/* ## Chains of follow-ups */

.chain { padding: .35rem; border: 1px solid var(--border); border-radius: var(--radius); background: var(--card) }
.chain [role=treeitem] { height: auto; white-space: normal }
.chain [aria-current] { background: color-mix(in srgb, var(--primary-text) 11%, transparent) }
/* A long chain stops stepping in before its words run out of room. Each row names its cause. */
.chain [role=treeitem] { padding-inline-start: min(.75rem + var(--depth) * 1rem, 100% - 13rem) }
/* Branches don't fold, so an elbow takes the place of a row's arrow. */
.chain [role=treeitem] > :first-child { display: none }
.chain-link { position: relative; display: flex; flex: 1; flex-wrap: wrap; align-items: center; gap: .2rem .75rem; padding-block: .45rem; white-space: normal }
.chain-link .about { display: grid; flex: 1 1 14rem }
.chain-link.follow-up::before { content: ""; position: absolute; top: .1rem; left: -1rem; width: .6rem; height: 1rem; border: solid var(--input); border-width: 0 0 2px 2px; border-radius: 0 0 0 6px }

/* ## Waits */

.related a { color: inherit; font-weight: 600; text-decoration: none; overflow-wrap: anywhere }
.related a:hover { text-decoration: underline }
.wait-picker { display: grid; grid-template-columns: minmax(0, 1fr); gap: .35rem }
.wait-picker button { min-width: 2rem; min-height: 2rem }
/* The list hangs from the field that's typed in, so that has a line of its own below the chips. */
.wait-picker [role=combobox] { flex-basis: 100% }
.wait-picker [role=listbox] { width: var(--anchor-width) }
.wait-picker .field-error { padding-inline: .5rem }
.candidate { display: flex; flex: 1; align-items: center; gap: .75rem; min-height: 2.75rem; white-space: normal }
.candidate .about { display: grid; flex: 1; overflow-wrap: anywhere }

/* ## Forms */

.form-dialog { width: 34rem }
.field-pair { display: grid; grid-template-columns: repeat(auto-fit, minmax(12rem, 1fr)); gap: .75rem }
.damage { position: relative; display: grid; gap: .75rem; padding: .9rem; border: 1px solid var(--border); border-radius: var(--radius); background: var(--muted) }
.damage > button { position: absolute; top: .3rem; inset-inline-end: .3rem }
.damage .earlier { min-height: 2rem; overflow-wrap: anywhere }
.password-form { max-width: 26rem }

.sign-in { width: 100%; max-width: 24rem; margin: 8vh auto 0 }
.sign-in > svg { width: 2.25rem; height: 2.25rem; color: var(--primary-text) }
.signed-out { visibility: hidden }
.sign-in-again { width: 26rem; border: 0; background: none; box-shadow: none }
.sign-in-again[open] { display: grid; gap: 1rem }
.sign-in-again > .row { order: -1 }
.sign-in-again > .sign-in { margin-top: 0 }
.sign-in-again::backdrop { background: var(--background) }

/* ## Paper */

@media screen {
  .narrowed { display: none }
}

@media print {
  /* A column's heading and a photo are each inside a button. */
  main button:not(th *, .photos *), main .button { display: none }
  main th svg, main input[type=search] { display: none }
  .narrowed ul { margin: 0 }
  .repair, .tile { break-inside: avoid }
}
