@import "stet/look";

/* The build works out the page's colors from this one. `stet doc PAGE-PARTS.look` has the other settings, and the classes. */
@palette { color: #7a3e9d; gray: warm; buttons: ink }

:root {
  --radius: 12px;
  --font-size: 15px;
  --font-heading: "Iowan Old Style", "Palatino Linotype", Palatino, Georgia, "Liberation Serif", serif;
  --background: light-dark(#faf6ee, #171513);
}

h1 { font-size: clamp(1.9rem, 5vw, 2.6rem); line-height: 1.1 }
h2 { font-size: 1.45rem }
h2, h3 { font-family: var(--font-heading) }
h1, h2, h3, p, dd { overflow-wrap: anywhere }

/* Forms */
.form-card { max-width: 42rem }
.pair { display: grid; grid-template-columns: repeat(auto-fit, minmax(12rem, 1fr)); gap: 1rem }

/* A grid of cards. A card's main link covers all of it. */
.tiles { display: grid; grid-template-columns: repeat(auto-fill, minmax(min(var(--tile, 15rem), 100%), 1fr)); gap: 1rem; padding: 0; list-style: none }
.tiles.large { --tile: 26rem }
.tiles.large > :first-child { grid-column: 1 / -1 }
.tiles:empty { display: none }
.tile { position: relative; isolation: isolate; margin: 0 }
.tile:has(.tile-link:hover) { border-color: var(--foreground) }
.tile-link { color: inherit; text-decoration: none }
.tile-link::after { content: ""; position: absolute; inset: 0; z-index: 2 }

.deadline { display: flex; flex-wrap: wrap; align-items: center; gap: .25rem .9rem; color: var(--muted-foreground) }

/* A battle's own navigation */
.sections { display: flex; gap: .25rem; margin-block: -.5rem 1.5rem; overflow-x: auto; box-shadow: inset 0 -1px var(--border) }
.sections a { display: flex; align-items: center; gap: .45rem; padding: .6rem .85rem; border-bottom: 3px solid transparent; color: var(--muted-foreground); font-weight: 600; text-decoration: none; white-space: nowrap }
.sections a:hover, .sections a[aria-current] { color: var(--foreground) }
.sections a[aria-current] { border-color: currentColor }
@media (max-width: 44rem) {
  .sections { gap: 0 }
  .sections a { position: relative; flex: auto; flex-direction: column; gap: .2rem; padding-inline: .2rem; font-size: .72rem }
  .sections svg { width: 1.3rem; height: 1.3rem }
  .sections .count { position: absolute; top: .1rem; left: 58% }
}
.count { padding: .05rem .5rem; border-radius: 1rem; color: #2b2000; background: #ffd84d; font-size: .8rem; font-weight: 700 }

/* A team's class sets its colors: --team for fills behind white text, and --team-text for text. */
.team-red { --team: #c5381f; --team-text: light-dark(#b02f18, #ff9c87) }
.team-blue { --team: #2451b7; --team-text: light-dark(#2451b7, #9dbaff) }
.tinted { color: var(--team-text); background: color-mix(in srgb, var(--team) 13%, transparent) }
.filled { color: white; background: var(--team); border-color: var(--team) }

.versus { position: relative; display: grid; grid-template-columns: 1fr 1fr; overflow: hidden; border-radius: var(--radius); container-type: inline-size }
.corner { display: grid; align-content: space-between; min-width: 0; padding: clamp(1rem, 3cqw, 2rem); color: white; background: repeating-linear-gradient(115deg, #fff0 0 7px, #ffffff0d 7px 9px), var(--team) }
.corner.team-red { margin-right: -1.1rem; padding-right: 3rem; clip-path: polygon(0 0, 100% 0, calc(100% - 2.6rem) 100%, 0 100%) }
.corner.team-blue { margin-left: -1.1rem; padding-left: 3rem; clip-path: polygon(2.6rem 0, 100% 0, 100% 100%, 0 100%); text-align: right }
.corner strong { font: 700 clamp(1.15rem, 3cqw, 1.9rem) / 1.2 var(--font-heading); overflow-wrap: anywhere }
.corner small { color: inherit; font-size: .9em }
.score { font: 700 clamp(2.6rem, 8cqw, 5.5rem) / 1.05 var(--font-heading); font-variant-numeric: lining-nums }
.rope { display: flex; gap: 4px; height: .6rem }
.rope span { border-radius: 1rem; background: var(--team); transition: width .6s }
.rope .team-blue { flex: 1 }
.lead p { display: flex; align-items: center; justify-content: center; gap: .4rem; max-width: none; margin: .5rem 0 0; font: italic 1.15rem var(--font-heading) }
.vs { position: absolute; inset: 50% auto auto 50%; z-index: 1; display: grid; place-items: center; width: 2.2em; aspect-ratio: 1; border-radius: 50%; background: var(--background); font: italic 700 clamp(1rem, 2.6cqw, 1.7rem) / 1 var(--font-heading); translate: -50% -50%; rotate: -10deg }

.prompt { display: flex; flex-wrap: wrap; align-items: center; justify-content: space-between; gap: 1rem }
.spread { justify-content: space-between }
.eyebrow { margin-bottom: .3rem; color: var(--muted-foreground); font: 700 .75rem var(--font-sans); letter-spacing: .08em; text-transform: uppercase }
.prose { max-width: 68ch; white-space: pre-line; line-height: 1.6 }
[role=tablist] { gap: .4rem; border: 0; box-shadow: none }
[role=tab] { padding: .4rem 1rem; border: 1px solid var(--border); border-radius: 2rem; box-shadow: none; font-weight: 600 }
[role=tab][aria-selected=true] { color: var(--background); background: var(--foreground) }
.search { width: 17rem; max-width: 100% }
.with-aside { display: grid; margin-top: 1.5rem; align-items: start; gap: 1.5rem 2rem; grid-template-columns: minmax(0, 1fr) }
.sections + .with-aside { margin-top: 0 }
.panels { display: grid; gap: 2rem; grid-template-columns: minmax(0, 1fr) }
.panel { display: grid; gap: .75rem; grid-template-columns: minmax(0, 1fr) }
.panels > :not(dialog), .panel > * { margin-block: 0 }
@media (min-width: 56rem) { .with-aside { grid-template-columns: minmax(0, 1fr) 23rem } }

/* The teams' marks differ in shape too, for those who can't tell the colors apart. */
.who { color: var(--team-text); font-weight: 600 }
a.who:not(:hover) { text-decoration: none }
.who::before { content: ""; display: inline-block; width: .55em; height: .55em; margin-inline-end: .4em; vertical-align: .08em; background: currentColor }
.who.team-red::before { border-radius: 50% }
.who.team-blue::before { rotate: 45deg; scale: .9 }

/* Characters */
.character { --pad: 1rem; display: flex; flex-direction: column; gap: .4rem; padding: var(--pad); overflow: hidden }
.character > * { margin-block: 0 }
.character h3 { font-size: 1.3rem }
.character > p { flex: 1; margin-bottom: .4rem; color: var(--muted-foreground) }
.reserved { align-self: start }
.price { padding: .1rem .5rem; border-radius: 4px; background: var(--muted); font-size: .8rem; font-weight: 700; rotate: -2deg; pointer-events: none }
.price.top { color: #2b2000; background: #ffd84d }
.reference { --pad: clamp(1rem, 3vw, 1.75rem); --dab: clamp(4rem, 14vw, 6.5rem); gap: 1rem }
.reference h2 { font-size: 2.1rem }
.dabs { display: flex; align-items: center; justify-content: center; margin: calc(-1 * var(--pad)) calc(-1 * var(--pad)) .4rem; padding: calc(var(--dab, 3.4rem) * .35) 0; background: radial-gradient(#8884 1px, transparent 1.2px) 0 0 / 12px 12px, light-dark(#f4eee2, #35302b) }
.dab { flex: none; width: var(--dab, 3.4rem); aspect-ratio: 1; border-radius: 62% 38% 55% 45% / 48% 60% 40% 52%; box-shadow: inset -2px -3px 0 #0002, inset 2px 2px 0 #fff4 }
.dabs .dab { margin-inline: -.45rem }
.dabs .dab:nth-child(2n) { rotate: 50deg; translate: 0 14%; scale: .88 }
.dabs .dab:nth-child(3n) { rotate: -35deg; translate: 0 -12% }
.dabs .dab:first-child { scale: 1.15 }
.dab.unpainted { border: 2px dashed var(--muted-foreground); box-shadow: none; opacity: .5 }
.swatch { --dab: 1.4rem; display: flex; align-items: center; gap: .35rem; margin-inline-end: .5rem; font: .85rem ui-monospace, monospace; user-select: all }

/* Drawings */
.pieces { display: grid; gap: .5rem; padding: 0; list-style: none }
.pieces:empty { display: none }
.pieces li { display: flex; align-items: center; gap: .75rem; padding: .65rem .9rem; border: 1px solid var(--border); border-radius: var(--radius); background: var(--card) }
.pieces li > div { flex: 1; display: grid; min-width: 0; overflow-wrap: anywhere }
.pieces a { font-weight: 600 }
.pieces small { color: var(--muted-foreground) }
.pieces time { white-space: nowrap }
.pieces li:has(.remark) { align-items: start }
.medium { flex: none; display: grid; place-items: center; width: 2.4rem; aspect-ratio: 1; border-radius: 62% 38% 55% 45% / 48% 60% 40% 52% }
.points { color: var(--team-text); font: 700 1.3rem / 1 var(--font-heading) }
.label h2 { font-size: 2.1rem }
.label > :not(dialog), .worth > * { margin-block: 0 }
.caption { font: italic 1.25rem / 1.4 var(--font-heading) }
.label .alert { max-width: none }
.decisions { padding-top: 1rem; border-top: 1px solid var(--border) }
.worth h2 { color: var(--team-text) }
.ladder { display: flex; gap: .3rem }
.ladder span { flex: 1; padding-block: .4rem; border: 1px solid var(--border); border-radius: 8px; font-weight: 700; text-align: center }
.kinds { display: grid; gap: .4rem }
.kinds label { display: flex; align-items: center; gap: .6rem; width: auto; margin: 0; padding: .6rem .8rem; border: 1px solid var(--border); border-radius: var(--radius); cursor: pointer }
.kinds label:has(:checked) { border-color: var(--foreground) }

/* The scoreboard */
.waiting { padding: 1rem; border-radius: var(--radius); background: color-mix(in srgb, var(--team) 9%, var(--card)) }
.waiting h3 { margin: 0; color: var(--team-text); font-size: 1.2rem }
.waiting ul { margin: 0; padding: 0; list-style: none }
.waiting li { --gap: .35rem; display: grid; gap: .25rem; margin-top: .8rem; overflow-wrap: anywhere }
.held { margin: 0; font-size: .85rem }
.name-tag { --dab: .9rem; display: flex; align-items: center; gap: .4rem; padding: .2rem .7rem; border: 1px solid var(--border); border-radius: 1rem; color: inherit; background: var(--card); text-decoration: none }
.name-tag:hover { border-color: var(--foreground) }
:is(.ranking, .backlogs, .reservations) :is(th, td).wrap { min-width: 0; overflow-wrap: anywhere }
.reservations td small { display: block }
.how :is(th, td) { padding-inline: .3rem }
.how :is(th, td):not(:first-child) { text-align: center }

/* Signing in */
.welcome { display: grid; grid-template-columns: repeat(auto-fit, minmax(min(22rem, 100%), 1fr)); align-content: center; align-items: center; gap: 2rem 3rem; max-width: 64rem; min-height: 100dvh; margin-inline: auto; padding: 1.5rem }
.welcome > div:first-child h1 { margin: 0; font-size: clamp(2.4rem, 6vw, 3.6rem) }
.welcome .dabs { --pad: 0px; --dab: 4.2rem; justify-content: start; padding-inline: .8rem; background: none }
.welcome ol { display: grid; gap: .6rem; padding-inline-start: 1.3rem; font-size: 1.1rem }
.sign-in { width: 100%; max-width: 24rem; margin-inline: auto }
.signed-out { visibility: hidden }
.sign-in-again { width: 26rem; border: 0; background: none; box-shadow: none }
.sign-in-again[open] { display: grid; gap: 1rem }
.sign-in-again > .row { order: -1 }
.sign-in-again::backdrop { background: var(--background) }
fieldset[name=code] { display: contents }
