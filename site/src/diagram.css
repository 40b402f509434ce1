/* A cell's font size follows the diagram's width, so whatever is sized in em scales with it. */
.diagram { position: relative; width: 100cqw; container-type: inline-size; direction: ltr }
.cables { display: block; width: 100%; height: auto }
.cell { position: absolute; translate: -50% -50% }

.cable { fill: none; stroke: var(--dead); stroke-width: 3; stroke-linecap: round; stroke-linejoin: round; transition: stroke .3s }
.cable.powered { stroke: var(--power); stroke-width: 4.5 }
.cable.traced { stroke: var(--live); stroke-width: 5.5; animation: pulse .5s 6 alternate }

/* A live path's dots are inside a solid line, since dashes would hide where it crosses another. */
.stripe { fill: none; stroke: white; stroke-width: 2.2; stroke-linecap: round; stroke-dasharray: 1 7 }
.has-trace .cable:not(.traced) { opacity: .45 }

.part { display: grid; gap: .2em; place-content: center; justify-items: center; width: 100%; height: 100%; min-height: 0; padding: .2em; overflow: hidden; border: .13em solid var(--dead); border-radius: .6em; background: var(--card); color: var(--foreground); font-size: 1em; line-height: 1.15; text-align: center; white-space: normal; cursor: pointer; transition: border-color .3s }
.part.powered { border-color: var(--power) }
.part.kind-mains, .part.kind-backup { border-radius: 2.4em; background: color-mix(in srgb, var(--power) 18%, var(--card)) }
.part.kind-panel { border-radius: .1em; background: var(--muted) }
.part.kind-switch { box-shadow: 0 .25em 0 color-mix(in srgb, var(--dead) 55%, transparent) }
.part.kind-conveyor { background: #273244; color: #f8fafc }
.part.target { background: var(--own) }
.part.traced { border-color: var(--live); box-shadow: 0 0 0 .22em color-mix(in srgb, var(--live) 30%, transparent) }
.part[aria-pressed=true] { outline: .2em solid var(--foreground); outline-offset: .2em }

.symbol { display: flex; gap: .35em; align-items: center }
.symbol :global(svg) { width: 1.55em; height: 1.55em }
.state { font-size: .75em; font-weight: 700; white-space: nowrap; text-transform: uppercase }
.name { font-weight: 600; overflow-wrap: anywhere }
.name.long { font-size: .85em; line-height: 1.05 }
.kind-switch .symbol { color: var(--primary-text) }
.kind-switch.off .symbol, .kind-panel .symbol { color: var(--muted-foreground) }

.belt { fill: none; stroke: currentColor; stroke-width: 2; stroke-linecap: round }
.kind-conveyor.powered .symbol { color: var(--hazard) }

.tags { position: absolute; inset: -.85em -1em auto; display: flex; gap: .2em; justify-content: center; pointer-events: none }
.tag { display: inline-flex; gap: .25em; align-items: center; min-width: 0; padding: .1em .5em; border-radius: .4em; font-size: .85em; font-weight: 700; line-height: 1.5; white-space: nowrap }
.tag > span { overflow: hidden; text-overflow: ellipsis }
.tag :global(svg) { flex: none; width: 1em; height: 1em }
.tag.own { background: var(--own); color: white }
.tag.other { background: var(--other); color: white }
.tag.own + .tag.other { flex: none; max-width: 65% } /* Her own name gives way first. */
.tag.job, .tag.stuck, .tag.welded { background: var(--hazard); color: #1c1917 }
.tag.stuck, .tag.welded { position: absolute; bottom: -.9em; left: 50%; translate: -50%; pointer-events: none }

@keyframes pulse { to { opacity: .4 } }
@media (prefers-reduced-motion) { .cable.traced { animation: none } }
