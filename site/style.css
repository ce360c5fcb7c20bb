@import "stet/look";

/* The build works out the page's colors from this one. `stet doc PAGE-PARTS.look` has the other settings, and the classes. */
@palette { color: #7a3e9d; gray: warm; buttons: ink }

:root {
  --radius: 12px;
  --font-size: 15px;
  --font-heading: "Iowan Old Style", "Palatino Linotype", Palatino, Georgia, "Liberation Serif", serif;
  --paper: light-dark(#faf6ee, #171513);
}

body, .shell { background: var(--paper) }
h1 { font-size: clamp(1.9rem, 5vw, 2.6rem); line-height: 1.1 }
h2 { font-size: 1.45rem }
h1, h2, h3, p, dd { overflow-wrap: anywhere }

/* Forms */
.form-card { max-width: 42rem }
.pair { display: grid; grid-template-columns: repeat(auto-fit, minmax(12rem, 1fr)); gap: 1rem }

/* A grid of cards. A card's main link covers all of it. */
.tiles { display: grid; grid-template-columns: repeat(auto-fill, minmax(min(var(--tile, 15rem), 100%), 1fr)); gap: 1rem; padding: 0; list-style: none }
.tiles.large { --tile: 26rem }
.tiles:empty { display: none }
.tile { position: relative; margin: 0 }

.deadline { display: flex; flex-wrap: wrap; align-items: center; gap: .25rem .9rem; color: var(--muted-foreground) }

/* Signing in */
.sign-in { width: 100%; max-width: 24rem; margin-inline: auto }
.signed-out { visibility: hidden }
.sign-in-again { width: 26rem; border: 0; background: none; box-shadow: none }
.sign-in-again[open] { display: grid; gap: 1rem }
.sign-in-again > .row { order: -1 }
.sign-in-again::backdrop { background: var(--background) }
fieldset[name=code] { display: contents }
