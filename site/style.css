@import "stet/look";

/* The build works out the page's colors from this one, which is a well-watered green. */
@palette { color: #35762b; gray: warm }

:root { --font-heading: "Iowan Old Style", Charter, "Bitstream Charter", Georgia, serif }

/* The frame */
.who { flex-wrap: nowrap; justify-content: space-between }
.who a { display: flex; align-items: center; gap: .6rem; min-width: 0; color: inherit; text-decoration: none; line-height: 1.2 }
.who small { display: block; color: var(--muted-foreground); text-transform: capitalize }
.alert a { color: inherit }
.flow > .stats { margin-bottom: 1.5rem }
.flow > .alert + .stats { margin-top: 1.5rem }

/* Forms */
.short-form { max-width: 28rem }
.lot-form { max-width: 44rem }
.fields { display: grid; grid-template-columns: repeat(auto-fill, minmax(11rem, 1fr)); gap: 1rem }
.tight { --gap: .35rem }

/* Signing in. The stripes are those of a mown lawn. */
.welcome { display: grid; grid-template-columns: repeat(auto-fit, minmax(min(100%, 24rem), 1fr)); min-height: 100dvh }
.welcome > * { display: flex; flex-direction: column; justify-content: center; gap: 1rem; padding: 2rem clamp(1rem, 6vw, 6rem) }
.welcome > .stack { align-items: center }
.pitch { color: white; background: repeating-linear-gradient(105deg, #24561d 0 5rem, #2b6323 5rem 10rem) }
.pitch > * { margin: 0 }
.pitch svg { width: 3.5rem; height: 3.5rem }
.pitch h1 { font-size: 2.75rem; color: inherit }
.pitch p { max-width: 26rem; font-size: 1.2rem }
.sign-in { width: 100%; max-width: 24rem; margin-inline: auto }
.signed-out { visibility: hidden }
.sign-in-again { width: 26rem; border: 0; background: none; box-shadow: none }
.sign-in-again[open] { display: grid; gap: 1rem }
.sign-in-again > .row { order: -1 }
.sign-in-again::backdrop { background: var(--background) }
fieldset[name=code] { display: contents }

/* A lot. Its bar has a block for each order, and an outline for the seed that's on hand. */
.stock { display: grid; gap: .5rem; margin: 0 0 .5rem; color: var(--muted-foreground) }
.bar { position: relative; display: flex; height: 2.25rem; padding-block: .4rem }
.bar span { background: var(--chart-1); border-inline-end: 2px solid var(--background) }
.bar .short { background: repeating-linear-gradient(135deg, var(--destructive) 0 3px, var(--destructive-soft) 3px 8px) }
.bar i { position: absolute; inset-block: 0; border: 2px solid var(--foreground); border-radius: .3rem }
.chart { width: 100%; max-width: 30rem }
.chart line { stroke: var(--border) }
.chart .trend { stroke: var(--chart-1); stroke-width: 2 }
.chart circle { fill: var(--chart-1); stroke: var(--background) }
.chart text { font-size: 11px; fill: var(--muted-foreground) }
.preview .number { white-space: nowrap }

/* Orders. The weight of a packet is the largest thing on its card, to be read from the scale. */
.row-link { font-weight: 600 }
.varieties { display: block; color: var(--muted-foreground) }
.subtitle { display: flex; flex-wrap: wrap; align-items: center; gap: .25rem .6rem }
.note { margin-block: 1.5rem; padding-inline-start: 1rem; border-inline-start: 3px solid var(--border); overflow-wrap: anywhere }
.line { display: flex; flex-wrap: wrap; align-items: center; gap: .75rem 2rem }
.source { flex: 0 1 16rem; display: grid; gap: .15rem; overflow-wrap: anywhere }
.line :is(h2, p, div, ul), .line > button { margin: 0 }
.source h2 { font-size: 1.2rem }
.packets { flex: 1 1 22rem; display: grid; gap: .5rem; margin: 0; padding: 0; list-style: none }
.packets li { display: flex; flex-wrap: wrap; align-items: baseline; gap: 0 1rem }
.weight { min-width: 9.5rem; font-size: 1.1rem; font-variant-numeric: tabular-nums; white-space: nowrap }
.weight strong { font-size: 1.6rem }
.plot-numbers { order: 1; flex: 1 1 100%; font-weight: 600; font-variant-numeric: tabular-nums }
.packets .total { margin-inline-start: auto }
.line > .alert { flex: 1 1 100%; display: flex; flex-wrap: wrap; align-items: center; gap: .5rem 1rem }
.line > .alert p { flex: 1 1 20rem; max-width: none }
.line > .alert button { background: var(--card) }
.plan { padding-block: .75rem }
.plan h2 { flex: none; margin: 0; font-size: 1.2rem }
.plan p { flex: 1 1 10rem; margin: 0; max-width: none }
.pack-bar { position: sticky; bottom: 1rem; padding-block: .75rem; box-shadow: 0 2px 16px rgb(0 0 0 / .14) }
.line.done { background: var(--success-soft) }
.tick[aria-pressed=true] { color: var(--success) }
.pack-bar p { margin: 0 }

/* On a phone, the navigation has the bottom of the window. */
@media (width < 48rem) { .pack-bar { position: static } }

/* Labels */
.labels { display: grid; grid-template-columns: repeat(auto-fill, minmax(58mm, 1fr)); gap: 3mm; padding: 0; list-style: none }
.labels li { display: grid; gap: 1mm; margin: 0; padding: 3mm; border: 1px dashed var(--input); background: var(--card); break-inside: avoid; overflow-wrap: anywhere }
.labels p { margin: 0; flex-wrap: nowrap }
.labels strong { font-size: 1.15rem }
.labels .plot-number { font-size: 2.25rem; line-height: 1 }
.labels .end { flex: none }
@media print { .screen-only, .pack-bar { display: none } }

/* The map */
.block h2 { break-after: avoid }
.block h2 small { margin-inline-start: .5rem; color: var(--muted-foreground); font: 1rem var(--font-sans) }
.map { display: grid; grid-template-columns: repeat(auto-fill, minmax(38mm, 1fr)); gap: 2mm; padding: 0; list-style: none }
.map li { position: relative; display: grid; align-content: start; margin: 0; padding: 2mm 3mm; border: 1px solid var(--input); background: var(--card); break-inside: avoid; overflow-wrap: anywhere }
.map p { margin: 0 }
.map strong { font-size: 1.3rem; font-variant-numeric: tabular-nums }
.map .gap { border-style: dashed; background: none; color: var(--muted-foreground) }

/* A plot's button covers it, and has all that marks it as picked, so that none of that is printed. */
.map button { position: absolute; inset: -1px; width: auto; height: auto; border-radius: 0; background: none; scroll-margin-top: 12rem }
.map button:hover { box-shadow: inset 0 0 0 1px var(--primary) }
.map button[aria-pressed=true] { border: 4px solid var(--primary) }
@media screen {
  .swap-bar { position: sticky; top: .5rem; z-index: 1; display: flex; flex-flow: row wrap; align-items: end; gap: .5rem .75rem; max-width: none; padding-block: .75rem; box-shadow: 0 2px 16px rgb(0 0 0 / .14) }
}
.swap-bar > * { margin: 0 }
.swap-bar > p { flex: 1 1 16rem; align-self: center }
.swap-bar > div { width: 6rem }
.swap-bar > button { align-self: end }
.swap-bar > .form-error { flex: 1 1 100% }

/* On a phone, the header has the top of the window. */
@media (width < 48rem) { .swap-bar { top: 3.5rem } }

/* The order form */
.order-form { max-width: 58rem }
.trial-fields { display: flex; flex-wrap: wrap; gap: 1rem }
.trial-fields > * { flex: 2 1 16rem }
.trial-fields > :nth-child(2) { flex: 1 1 10rem }
.item { display: grid; gap: .75rem }
.item > * { margin: 0 }
.item h2 { flex: none; margin: 0; font-size: 1.2rem }
.plot-row { display: grid; grid-template-columns: repeat(5, 1fr) 2rem; gap: .75rem; align-items: start }
.plot-row > button { margin-top: 1.7rem }
.each { display: grid; gap: .3rem; text-align: end; white-space: nowrap }
.each span { color: var(--muted-foreground) }
.each output { font-size: 1.4rem; font-weight: 600; font-variant-numeric: tabular-nums }
.picker { max-width: 28rem }
[role=option] small { margin-inline-start: auto; padding-inline-start: 1rem }

@media (width < 48rem) {
  .plot-row { grid-template-columns: 1fr 1fr }
  .plot-row > button { margin-top: 0; justify-self: end }
  .each { display: flex; align-items: baseline; gap: .5rem }
}
