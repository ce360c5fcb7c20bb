@import "stet/look";

/* The build works out the page's colors from this one. `stet doc PAGE-PARTS.look` has the other settings, and the classes. */
@palette { color: #7a3e9d; gray: warm; buttons: ink }

:root {
  --radius: 12px;
  --font-size: 15px;
  --font-heading: "Iowan Old Style", "Palatino Linotype", Palatino, Georgia, "Liberation Serif", serif;
  --paper: light-dark(#faf6ee, #171513);
}

body, .shell { background: var(--paper) }
h1 { font-size: clamp(1.9rem, 5vw, 2.6rem); line-height: 1.1 }
h2 { font-size: 1.45rem }
h1, h2, h3, p, dd { overflow-wrap: anywhere }

/* Forms */
.form-card { max-width: 42rem }
.pair { display: grid; grid-template-columns: repeat(auto-fit, minmax(12rem, 1fr)); gap: 1rem }

/* A grid of cards. A card's main link covers all of it. */
.tiles { display: grid; grid-template-columns: repeat(auto-fill, minmax(min(var(--tile, 15rem), 100%), 1fr)); gap: 1rem; padding: 0; list-style: none }
.tiles.large { --tile: 26rem }
.tiles:empty { display: none }
.tile { position: relative; margin: 0 }
.tile:has(.tile-link:hover) { border-color: var(--foreground) }
.tile-link { color: inherit; text-decoration: none }
.tile-link::after { content: ""; position: absolute; inset: 0 }

.deadline { display: flex; flex-wrap: wrap; align-items: center; gap: .25rem .9rem; color: var(--muted-foreground) }

/* A battle's own navigation, which scrolls sideways on a phone. */
.sections { display: flex; gap: .25rem; overflow-x: auto; box-shadow: inset 0 -1px var(--border) }
.sections a { display: flex; align-items: center; gap: .45rem; padding: .6rem .85rem; border-bottom: 3px solid transparent; color: var(--muted-foreground); font-weight: 600; text-decoration: none; white-space: nowrap }
.sections a:hover, .sections a[aria-current] { color: var(--foreground) }
.sections a[aria-current] { border-color: currentColor }

/* A team's class sets its colors: --team for fills behind white text, and --team-text for text. */
.team-red { --team: #c5381f; --team-text: light-dark(#b02f18, #ff9c87) }
.team-blue { --team: #2451b7; --team-text: light-dark(#2451b7, #9dbaff) }
.tinted { color: var(--team-text); background: color-mix(in srgb, var(--team) 13%, transparent) }
.filled { color: white; background: var(--team); border-color: var(--team) }

.versus { position: relative; display: grid; grid-template-columns: 1fr 1fr; overflow: hidden; border-radius: var(--radius); container-type: inline-size }
.corner { display: grid; align-content: space-between; min-width: 0; padding: clamp(1rem, 3cqw, 2rem); color: white; background: repeating-linear-gradient(115deg, #fff0 0 7px, #ffffff0d 7px 9px), var(--team) }
.corner.team-red { margin-right: -1.1rem; padding-right: 3rem; clip-path: polygon(0 0, 100% 0, calc(100% - 2.6rem) 100%, 0 100%) }
.corner.team-blue { margin-left: -1.1rem; padding-left: 3rem; clip-path: polygon(2.6rem 0, 100% 0, 100% 100%, 0 100%); text-align: right }
.corner strong { font: 700 clamp(1.15rem, 3cqw, 1.9rem) / 1.2 var(--font-heading); overflow-wrap: anywhere }
.corner small { color: inherit; font-size: .9em }
.vs { position: absolute; inset: 50% auto auto 50%; z-index: 1; display: grid; place-items: center; width: 2.2em; aspect-ratio: 1; border-radius: 50%; background: var(--paper); font: italic 700 clamp(1rem, 2.6cqw, 1.7rem) / 1 var(--font-heading); translate: -50% -50%; rotate: -10deg }

.prompt { display: flex; flex-wrap: wrap; align-items: center; justify-content: space-between; gap: 1rem }
.spread { justify-content: space-between }
.eyebrow { margin-bottom: .3rem; color: var(--muted-foreground); font: 700 .75rem var(--font-sans); letter-spacing: .08em; text-transform: uppercase }
.prose { max-width: 68ch; white-space: pre-line; line-height: 1.6 }

/* Signing in */
.sign-in { width: 100%; max-width: 24rem; margin-inline: auto }
.signed-out { visibility: hidden }
.sign-in-again { width: 26rem; border: 0; background: none; box-shadow: none }
.sign-in-again[open] { display: grid; gap: 1rem }
.sign-in-again > .row { order: -1 }
.sign-in-again::backdrop { background: var(--background) }
fieldset[name=code] { display: contents }
