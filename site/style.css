@import "stet/look";

/* The build works out the page's colors from this one, which is the blue of deep, clean water. */
@palette { color: #0b6aa2; gray: cool }

/* The frame */
nav .count { padding-inline: .45rem; border-radius: 1rem; background: var(--primary); color: var(--primary-foreground); font-weight: 600 }
.row-link { color: var(--primary-text); font-weight: 500 }
.account a { display: flex; align-items: center; gap: .5rem; min-width: 0; color: inherit; text-decoration: none }
.account span { overflow: hidden; text-overflow: ellipsis; white-space: nowrap }

.facts { --gap: .25rem 1rem; margin-top: .35rem }
.facts > span { display: inline-flex; align-items: center; gap: .35rem }

.columns.top { align-items: start }
.list.scrolling { max-height: 24rem; overflow-y: auto }

.cards { display: grid; grid-template-columns: repeat(auto-fill, minmax(min(24rem, 100%), 1fr)); gap: 1rem }
.cards:empty, .list:empty { display: none }
.cards .card > .row:last-of-type { margin-top: auto }
blockquote { margin-block: .25rem; padding-inline-start: .75rem; border-inline-start: 3px solid var(--border); white-space: pre-line; overflow-wrap: anywhere }

.history li > svg { flex: none; align-self: start; margin-top: .2rem; color: var(--muted-foreground) }
.history li > svg.success { color: var(--success) }
.history li > svg.danger { color: var(--destructive) }
.history p, .overbooked hgroup p { max-width: none }

p.alert { max-width: none }
.list > li > .change { flex: none }
.counting li > *, .risks > li > * { align-self: center }
.list.catalog { max-width: 40rem }

/* Forms */
.short-form { max-width: 28rem }
.hinted { display: grid; gap: .25rem }

/* Cover has the same three colors everywhere, and differs in pattern too. */
.firm { --tone: var(--success-mark); --fill: var(--tone) }
.contested { --tone: var(--warning-mark); --fill: repeating-linear-gradient(135deg, var(--tone) 0 5px, color-mix(in srgb, var(--tone) 55%, var(--card)) 5px 8px) }
.unbacked { --tone: var(--destructive-fill); --fill: color-mix(in srgb, var(--tone) 22%, var(--card)) }
.bar { display: flex; gap: 2px; height: .625rem; min-width: 7rem; print-color-adjust: exact }
.bar > span, .cover dt::before { border-radius: 3px; background: var(--fill); box-shadow: inset 0 0 0 1px var(--tone) }
.bar > span { flex-basis: 0; min-width: 4px }
.cover .bar { height: 1.25rem }
.cover dl { display: grid; grid-template-columns: repeat(3, 1fr); gap: 1rem }
.cover dl > div { display: grid; align-content: start }
.cover dt { display: flex; align-items: center; gap: .4rem; font-weight: 500; color: inherit }
.cover dt::before { content: ""; flex: none; width: .75rem; height: .75rem }
.cover dd { margin: 0; font-size: .85rem; color: var(--muted-foreground) }
.cover dt + dd { font-size: 1.75rem; font-weight: 600; color: inherit; font-variant-numeric: tabular-nums }

/* The load on a backup: who counts on it, over a rail that shows how far its room reaches. */
.gauge { display: grid; gap: .25rem; min-width: 0 }
.gauge small { white-space: normal }
.gauge small:not(.warning) { color: var(--muted-foreground) }
.gauge small.warning { color: var(--warning) }
.load { display: grid; gap: 2px; font-size: .78rem; print-color-adjust: exact }
.load > div { display: flex; overflow: hidden }
.load > div > span { flex-basis: 0; min-width: 0 }
.slices { height: 1.6rem; border-radius: 5px 5px 0 0; line-height: 1.6rem }
.slices span span { display: block; padding-inline: .4rem; overflow: hidden; text-overflow: ellipsis; white-space: nowrap }
.slices .thin span { visibility: hidden }
.slice { background: color-mix(in srgb, var(--chart-1) 20%, var(--card)) }
.slice.marked { background: color-mix(in srgb, var(--chart-1) 46%, var(--card)) }
.slice + * { box-shadow: inset 2px 0 var(--card) }
.free { background: var(--secondary); color: var(--muted-foreground) }
.rail { height: 6px; border-radius: 0 0 5px 5px }
.rail .room { background: var(--chart-1) }
.rail .excess { background: repeating-linear-gradient(135deg, var(--destructive-fill) 0 4px, var(--destructive-soft) 4px 6px) }

/* A list of partners, each with its load and a button */
.list.partners > li { display: grid; grid-template-columns: minmax(0, 2fr) minmax(0, 3fr) 7.5rem; gap: .5rem 1.25rem; padding-block: .75rem }
.list.partners > li > * { align-self: center }
.list.partners > li > :last-child { justify-self: end }
@media (width < 48rem) {
  .list.partners > li { grid-template-columns: minmax(0, 1fr) auto }
  .list.partners .gauge { grid-area: 2 / 1 / 3 / 3 }
}

/* A trial closure */
.trial { display: grid; grid-template-columns: 16.5rem minmax(0, 1fr); align-items: start; gap: 1.5rem }
.picker { display: grid; gap: 1rem; padding: 1rem }
.picker h2 { font-size: .75rem; letter-spacing: .04em; text-transform: uppercase; color: var(--muted-foreground) }
.picker .row { margin-bottom: .25rem }
.picker .link { font-size: .8rem }
.picker label { margin: 2px -.5rem; padding: .35rem .5rem; border-radius: 6px; width: auto }
.picker label.closed { background: var(--destructive-soft); color: var(--destructive); font-weight: 500 }
.picker input:checked { border-color: var(--destructive-fill); background-color: var(--destructive-fill) }
.results { --gap: 1rem }
.results > * + section { margin-top: 1rem }
.risks > li { padding-block: .75rem }
.risks .gauge { flex: 0 0 min(13rem, 40%) }
.where { display: grid; padding-block: .25rem }
.closed-labs { max-width: none; font-weight: 500 }
.results .stats { grid-template-columns: repeat(3, 1fr) }
.results .stats > div { align-content: space-between }
.stats .short { color: var(--destructive) }
@media screen and (width >= 64rem) { .picker { position: sticky; top: 1rem; max-height: calc(100dvh - 2rem); overflow-y: auto } }
@media (width < 64rem) {
  .trial { grid-template-columns: minmax(0, 1fr) }
  .picker { grid-template-columns: repeat(auto-fill, minmax(13rem, 1fr)); max-height: 17rem; overflow-y: auto }
}
@media print { .picker { display: none } .trial { display: block } }

/* A trial's plan */
.plan .skeleton { height: 6rem }
.plan .outcome { display: block; max-width: none }
.plan .outcome p { max-width: none }
.plan .outcome ul { margin: .5rem 0 0 }
.plan .outcome ul:empty { display: none }
.plan form { max-width: none }
@media print { .plan form { display: none } }

/* Where a test's samples would go */
.flows .card + .card { margin-top: 1rem }
.flows .card { --gap: .75rem; break-inside: avoid }
.diagram { display: grid; grid-template-columns: minmax(0, 4fr) minmax(0, 4fr) minmax(0, 6fr); align-items: start; print-color-adjust: exact }
.diagram ul, .routes { margin: 0; padding: 0; list-style: none }
.diagram ul { display: grid; grid-template-columns: minmax(0, 1fr); grid-auto-rows: var(--row-height); align-items: center }
.diagram li { display: grid; grid-auto-rows: max-content; align-content: center; height: calc(var(--row-height) - 8px); margin: 0; padding-inline: .6rem; border-radius: 6px; background: var(--selected); line-height: 1.3 }
.diagram li b { overflow: hidden; text-overflow: ellipsis; white-space: nowrap; font-weight: 500 }
.diagram li small { color: var(--muted-foreground); line-height: 1.1 }
.diagram .unstaffed { justify-self: start; padding-block: 0; font-size: .85em; line-height: 1.3 }
.diagram .closed { background: var(--secondary) }
.diagram .overloaded { background: var(--warning-soft) }
.diagram .overloaded small { color: var(--warning) }
.diagram .nowhere { background: var(--destructive-soft) }
.diagram .nowhere > * { color: var(--destructive) }
.diagram svg { width: 100%; max-width: none }
.diagram path { vector-effect: non-scaling-stroke; stroke-width: 1; fill-opacity: .4; stroke-opacity: .5 }
.ribbon-covered { fill: var(--chart-1); stroke: var(--chart-1) }
.ribbon-uncovered { fill: var(--destructive-fill); stroke: var(--destructive-fill) }
.diagram .ribbon-broken { fill: none; stroke: var(--muted-foreground); stroke-width: 1.5; stroke-opacity: 1; stroke-dasharray: 4 4 }
.routes, .room-left { max-width: none; font-size: .9rem }
.routes li + li { margin-top: .25rem }
.routes b { font-weight: 500 }
.room-left { color: var(--muted-foreground) }
@media (width < 36rem) {
  .diagram { grid-template-columns: minmax(0, 4fr) minmax(0, 2fr) minmax(0, 5fr); font-size: .75rem }
  .diagram li small { font-size: .7rem; line-height: 1.1 }
}

/* Signing in */
.welcome {
  display: grid;
  grid-template-columns: repeat(auto-fit, minmax(min(22rem, 100%), 1fr));
  place-content: center;
  align-items: center;
  gap: 2rem 4rem;
  min-height: 100dvh;
  padding: 2rem max(1.25rem, 50vw - 32rem);
  background: linear-gradient(to top, var(--selected), var(--background) 70%);
}
.welcome .brand { display: flex; align-items: center; gap: .5rem; font-weight: 600; color: var(--primary-text); text-decoration: none }
.welcome h1 { font-size: clamp(1.75rem, 4vw, 2.6rem); line-height: 1.12 }
.welcome h1 + p { font-size: 1.1rem }
.welcome ol { display: grid; gap: .5rem; color: var(--muted-foreground) }
.sign-in { width: 100%; max-width: 24rem; margin-inline: auto }
.signed-out { visibility: hidden }
.sign-in-again { width: 26rem; border: 0; background: none; box-shadow: none }
.sign-in-again[open] { display: grid; gap: 1rem }
.sign-in-again > .row { order: -1 }
.sign-in-again::backdrop { background: var(--background) }
fieldset[name=code] { display: contents }
