@import "stet/look";

@palette { color: #c2570c; gray: neutral; buttons: ink }

:root {
  --radius: 8px;
  --hazard: #facc15;
  --power: #e8960c;
  --dead: light-dark(#a3adbb, #586274);
  --live: light-dark(#dc2626, #f75555);
  --own: #1d4ed8;
  --other: #596579;
}

/* A page that's wider than a phone can be scrolled away from "Stop work". So any word may break,
   except in a table, which scrolls by itself, and whatever still doesn't fit is cut off. */
body { overflow-wrap: anywhere }
table { overflow-wrap: normal }
.shell { overflow-x: clip }

/* The frame */
.shell > header { border-bottom: 4px solid; border-image: repeating-linear-gradient(-45deg, var(--hazard) 0 10px, #1c1917 10px 20px) 4 }
.shell > main.flow { max-width: 88rem }
@media (min-width: 60rem) { .shell > header { padding-inline: max(2.5rem, 50% - 41.5rem) } }
.emblem { display: inline-grid; place-items: center; width: 1.9em; height: 1.9em; border-radius: .4em; background: var(--hazard); color: #1c1917 }
.emblem svg { width: 1.15em; height: 1.15em }
.account { --gap: .5rem; color: inherit; text-decoration: none }
.account .wide-only { max-width: 20rem; overflow: hidden; text-overflow: ellipsis; white-space: nowrap }
.short-form { max-width: 28rem }

/* A grid of cards, each of which is one link. */
.tiles { display: grid; grid-template-columns: repeat(auto-fill, minmax(min(19rem, 100%), 1fr)); gap: 1rem; padding: 0; list-style: none }
.tile { position: relative; display: grid; gap: .5rem; align-content: start; margin: 0 }
.tile p { margin: 0 }
.thumbnail { container-type: size; aspect-ratio: 12 / 7; overflow: hidden; border-radius: var(--radius); background: var(--muted) }
.tile:hover { border-color: var(--foreground) }
.tile a { color: inherit; text-decoration: none }
.tile a::after { content: ""; position: absolute; inset: 0 }

/* The diagram's frame, and its key */
.board { container-type: inline-size; min-width: 0; margin: 0; overflow: hidden; border: 1px solid var(--border); border-radius: var(--radius) }
.board .zoomable-frame, .canvas { border: 0; border-radius: 0; background: radial-gradient(var(--border) 1px, transparent 1px) 0 0 / 16px 16px }
.board .zoomable-frame .diagram { margin-bottom: 2.75rem } /* This leaves room for the zoom buttons. */
.legend { --gap: .25rem 1.25rem; margin: 0; padding: .6rem 1rem; border-top: 1px solid var(--border); font-size: .8rem }
.route { display: grid; padding-inline-start: .75rem; border-inline-start: 3px solid var(--live) }
.route p { max-width: none; margin: 0 }
.key::before { content: ""; display: inline-block; width: 1.4rem; margin-inline-end: .4rem; border-top: 4px solid; vertical-align: middle }
.key-power::before { color: var(--power) }
.key-dead::before { color: var(--dead) }
.key-live::before { height: 6px; border: 0; background: radial-gradient(white 1px, transparent 1.5px) 0 0 / 7px 6px var(--live) }
.key-own::before { color: var(--own) }
.key-other::before { color: var(--other) }
.key-own::before, .key-other::before { width: .75rem; border-top-width: .75rem; border-radius: 3px }

/* A diagram with a column of cards beside it */
.workspace { display: grid; grid-template-columns: minmax(0, 1fr); gap: 1.25rem; align-items: start }
@media (min-width: 60rem) {
  .workspace { grid-template: auto 1fr / minmax(0, 1fr) 21rem }
  .workspace > aside { grid-area: 1 / 2 / 3 }
}
.workspace h2 { margin-bottom: 0; font-size: 1.05rem }
.workspace .card { --gap: .75rem; padding: 1rem }

.switch-card select { width: 100%; font-weight: 600 }
.switch-card .row { --gap: .5rem }
#switch-buttons { scroll-margin-bottom: 8rem } /* This clears a phone's links, even once her lock adds a line. */
.switch-card button { flex: 1 }
.switch-card button.lock { flex-basis: 100%; background: var(--own); color: white }
.lock-line strong { flex: 1; min-width: 0 }
.crew-row { display: grid; grid-template-columns: 1fr auto; gap: .15rem .5rem; align-items: center; padding-top: .75rem; border-top: 1px solid var(--border) }
.crew-row > :is(.badge, .row) { justify-self: end; font-size: .8rem }
.crew-row > :is(small.danger, .latest-test, .advice) { grid-column: 1 / -1 }
.crew-row > .latest-test { font-size: .85em }
.assign { width: 30rem }

/* A job's screen is tight at the top, so that its card and the sample's diagram fit on a laptop. */
.shell > main.flow:has(.permit) { padding-top: .75rem }
main:has(.permit) > header { margin-bottom: 0 }
main:has(.permit) > header hgroup { display: flex; flex-wrap: wrap; gap: 0 1rem; align-items: baseline }
main:has(.permit) > .workspace { margin-top: .75rem; row-gap: .75rem }

/* The clearance card takes the color of its answer. */
.permit { --tone: var(--dead); border-top: 6px solid var(--tone); background: color-mix(in srgb, var(--tone) 8%, var(--card)) }
.permit.stage-refused, .permit.stage-withdrawn, .permit.stage-shut_out { --tone: var(--live) }
.permit.stage-cleared.confirmed { --tone: #16a34a }
.permit.unconfirmed { --tone: var(--power) }
.permit.stage-repaired { --tone: #3b82f6 }
.permit { display: grid; gap: .35rem 1.5rem; align-items: start }
.workspace .permit { padding-block: .5rem }
.permit > div { margin: 0 }
.permit p { flex-basis: 100%; max-width: none; margin: 0 }
.permit .standing { display: flex; flex-wrap: wrap; gap: .25rem .75rem; align-items: center }
.permit h2 { display: flex; gap: .5rem; align-items: center }
.permit h2 svg { width: 1.4rem; height: 1.4rem; color: var(--tone) }
.permit .actions { --gap: .5rem }
.permit .actions > button { flex: auto }
.tester { --gap: .5rem; flex-basis: 100%; flex-wrap: nowrap; justify-content: space-between }
.tester button { flex: none; border: 1px solid var(--dead); background: var(--card) }
@media (min-width: 44rem) {
  .permit { grid-template: auto 1fr / minmax(0, 1fr) 20rem }
  .permit .actions { grid-area: 1 / 2 / 3 }
  .permit .own-locks { grid-area: 2 / 1 }
}

.advice { color: var(--foreground) }
.reasons { display: inline-flex; flex-wrap: wrap; gap: .25rem }
.reasons strong { padding-inline: .4rem; border: 1px solid var(--live); border-radius: 4px; font-weight: 600; white-space: nowrap }

/* Her warnings stay in sight as she scrolls, and several still leave room for the screen. Long names
   scroll by themselves, so that they can't push a heading or a button out of sight. */
.stop-work { position: sticky; top: 0; z-index: 50; max-height: 50dvh; overflow-y: auto; background: #b91c1c; color: white }
.stop-work > .row { --gap: .5rem 1rem; max-width: 88rem; margin-inline: auto; padding: .75rem 1rem }
.stop-work > .row + .row { border-top: 1px solid #fff6 }
.stop-work h2 { display: flex; gap: .5rem; align-items: center; margin: 0; color: inherit; font-size: 1.25rem; scroll-margin-top: 1rem }
.stop-work p { flex: 1 1 18rem; max-width: none; max-height: 25dvh; margin: 0; overflow: hidden auto }
.stop-work button { background: white; color: #1c1917 }
.unanswered { display: block }
.unanswered ul { margin: .25rem 0 0 }

/* Drawing */
.tools { --gap: .25rem }
.tools [aria-pressed=true] { background: var(--foreground); color: var(--background) }
.board:has(.canvas) { overflow-x: auto }
.canvas { container-type: inline-size }
.free-spot { display: block; width: 100%; height: 100%; min-height: 0; border: 1px dashed var(--dead); border-radius: .6em; color: transparent; font-size: 1em; text-align: center }
.free-spot:is(:hover, :focus-visible) { background: var(--muted); color: var(--muted-foreground) }

/* Signing in */
.welcome { display: grid; grid-template-columns: repeat(auto-fit, minmax(min(20rem, 100%), 1fr)); gap: 3rem; align-items: center; align-content: center; max-width: 56rem; min-height: 100dvh; margin-inline: auto; padding: 1.5rem }
.welcome .emblem { font-size: 2rem }
.welcome h1 { font-size: 2.5rem }
.welcome .muted { font-size: 1.15rem }
.sign-in { width: 100%; max-width: 24rem; margin-inline: auto }
.signed-out { visibility: hidden }
.sign-in-again { width: 26rem; border: 0; background: none; box-shadow: none }
.sign-in-again[open] { display: grid; gap: 1rem }
.sign-in-again > .row { order: -1 }
.sign-in-again::backdrop { background: var(--background) }
fieldset[name=code] { display: contents }
