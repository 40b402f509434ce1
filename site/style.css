@import "stet/look";

@palette { color: #c2570c; gray: cool; buttons: ink }

:root {
  --radius: 8px;
  --hazard: #facc15;
}

/* The frame */
.shell > header { border-bottom: 4px solid; border-image: repeating-linear-gradient(-45deg, var(--hazard) 0 10px, #1c1917 10px 20px) 4 }
.shell > main.flow { max-width: 88rem }
.emblem { display: inline-grid; place-items: center; width: 1.9em; height: 1.9em; border-radius: .4em; background: var(--hazard); color: #1c1917 }
.emblem svg { width: 1.15em; height: 1.15em }
.account { --gap: .5rem; color: inherit; text-decoration: none }
.short-form { max-width: 28rem }

/* A grid of cards, each of which is one link. */
.tiles { display: grid; grid-template-columns: repeat(auto-fill, minmax(min(19rem, 100%), 1fr)); gap: 1rem; padding: 0; list-style: none }
.tile { position: relative; display: grid; gap: .5rem; align-content: start; margin: 0; overflow-wrap: anywhere }
.tile:hover { border-color: var(--foreground) }
.tile a { color: inherit; text-decoration: none }
.tile a::after { content: ""; position: absolute; inset: 0 }

/* Signing in */
.welcome { display: grid; grid-template-columns: repeat(auto-fit, minmax(min(20rem, 100%), 1fr)); gap: 3rem; align-items: center; align-content: center; max-width: 56rem; min-height: 100dvh; margin-inline: auto; padding: 1.5rem }
.welcome .emblem { font-size: 2rem }
.welcome h1 { font-size: 2.5rem }
.welcome .muted { font-size: 1.15rem }
.sign-in { width: 100%; max-width: 24rem; margin-inline: auto }
.signed-out { visibility: hidden }
.sign-in-again { width: 26rem; border: 0; background: none; box-shadow: none }
.sign-in-again[open] { display: grid; gap: 1rem }
.sign-in-again > .row { order: -1 }
.sign-in-again::backdrop { background: var(--background) }
fieldset[name=code] { display: contents }
