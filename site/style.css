@import "stet/look";

@palette { color: #274c86; gray: warm }

:root { --font-heading: "Iowan Old Style", Charter, Georgia, serif; --water: light-dark(#d9e8ef, #172530) }

/* Signing in */
.welcome { display: grid; grid-template-columns: minmax(0, 36rem) minmax(0, 24rem); place-content: center; align-items: center; gap: 1.5rem 4rem; min-height: 100dvh; padding: 1.5rem }
.welcome h1 { font-size: clamp(2rem, 5vw, 3rem) }
.welcome h1 + p { font-size: 1.1rem; color: var(--muted-foreground) }
.sign-in button { width: 100% }
.sign-in { width: 100%; max-width: 24rem; margin-inline: auto }
.signed-out { visibility: hidden }
.sign-in-again { width: 26rem; border: 0; background: none; box-shadow: none }
.sign-in-again[open] { display: grid; gap: 1rem }
.sign-in-again > .row { order: -1 }
.sign-in-again::backdrop { background: var(--background) }
fieldset[name=code] { display: contents }

/* Layout */
.pair { display: grid; grid-template-columns: 1fr 1fr; gap: 1rem }
.gallery { display: grid; grid-template-columns: repeat(auto-fill, minmax(min(19rem, 100%), 1fr)); gap: 1.25rem; padding: 0; list-style: none }
.gallery > .card { position: relative; padding: 0; overflow: hidden; transition: border-color 0.15s }
.gallery > .card:hover { border-color: var(--ring) }
.gallery > .card > div { display: grid; gap: 0.5rem; padding: 1rem }
.gallery h2 { font-size: 1.15rem }
.gallery h2 a { color: inherit; text-decoration: none }
.gallery h2 a::after { content: ""; position: absolute; inset: 0 }
.stack.tight { --gap: 0.4rem }
footer > .apart { margin-inline-end: auto }
textarea.tall { min-height: 10rem; max-height: 50vh }

/* The list of neighbors keeps to the left, so that a press that's meant for Add or Save can't pick one. */
.borders input { flex-basis: 100% }
.borders [role=listbox] { min-width: 0; width: min(14rem, 40vw) }

/* An exercise's screens have a map, with a panel beside it. */
main.compact { padding-block-start: 1.25rem; --gap: 1rem }
main.compact > header { margin-block-end: 0.875rem }
.workspace { display: grid; grid-template-columns: minmax(0, 1fr) 23rem; gap: 1rem; align-items: start }
.workspace .stack { --gap: 0.75rem }
.workspace h2 { margin: 0; color: var(--foreground); font-size: 1.15rem }
.map-frame { --zoom-bar: 3rem; margin: 0; overflow: clip; border: 1px solid var(--border); border-radius: calc(var(--radius) * 1.5); background: var(--water) }
.map-frame > .zoomable { padding-inline-end: var(--zoom-bar) }  /* The buttons go here, clear of the land. */
.map-frame .zoomable-buttons { display: flex; flex-direction: column }
.map-frame > figcaption { display: flex; flex-wrap: wrap; align-items: center; gap: 0.25rem 1rem; margin: 0; padding: 0.5rem 0.875rem; background: var(--card); color: var(--muted-foreground) }
.at-a-glance { display: none }
.nudger select { width: auto; max-width: 14rem }
.map-frame > .empty { aspect-ratio: 10 / 7; align-content: center; border: 0 }
.left-out p { flex: 1; min-width: 0; margin: 0; overflow-wrap: anywhere }
.movable { cursor: grab; touch-action: none }

/* Districts take their color from --hue. */
.swatch { display: inline-block; width: 0.75em; height: 0.75em; margin-inline-end: 0.45em; border-radius: 30%; background: oklch(0.7 0.14 var(--hue)) }
.district { padding: 1rem }
.district .total { font-size: 1.4rem; font-variant-numeric: tabular-nums }
.district > .primary { width: 100% }
.members { --gap: 0.35rem }
.members small { font-style: italic; font-weight: 400 }
.keep { display: grid; grid-template-columns: 1fr auto; align-items: center; gap: 0.5rem }

.gauge { position: relative; height: 0.875rem; margin-block-end: 1.1rem; border-radius: 1rem; background: var(--secondary) }
.gauge .filled { height: 100%; border-radius: inherit; background: oklch(0.7 0.14 var(--hue)); transition: width 0.2s }
.gauge .band { position: absolute; inset-block: -3px; border-inline: 2px solid var(--success); background: color-mix(in oklch, var(--success) 16%, transparent) }
.gauge small { position: absolute; top: 100%; color: var(--muted-foreground) }
.gauge small:first-child { right: 100% }
.gauge small:last-child { left: 100% }

.strip { display: grid; grid-template-columns: repeat(auto-fill, minmax(8.75rem, 1fr)); gap: 0.5rem }
.tile { display: grid; justify-items: start; justify-content: start; gap: 0.2rem; padding: 0.55rem 0.7rem; border: 1px solid var(--border); border-radius: var(--radius); background: var(--card) }
.tile .badge { height: auto; padding-inline: 0.3rem; font-size: 0.75rem; white-space: normal; text-align: start }
.tile[aria-pressed=true] { border-color: oklch(0.65 0.14 var(--hue)); box-shadow: 0 0 0 1px oklch(0.65 0.14 var(--hue)) }
.tile.unplaced { border-style: dashed; background: none }

.guidance { padding-inline-start: 0.75rem; border-inline-start: 3px solid var(--ring); white-space: pre-line }
.finish { padding: 1rem; border-color: var(--ring); background: var(--selected) }
.receipt { grid-column: 1 / -1; display: flex; flex-wrap: wrap; align-items: center; gap: 0.25rem 0.75rem }
.receipt p { flex: 1 1 14rem; max-width: none; margin: 0 }

/* It has room for its button, so that the choices below don't move when an answer comes. */
.outlook { display: flex; flex-direction: row; align-items: center; justify-content: space-between; gap: 0.5rem; height: 3.25rem; padding: 0 0.5rem 0 0.75rem }
.outlook > span { flex: none }
.outlook > button { flex: 0 1 auto; min-width: 0; padding-inline: 0.4rem; white-space: normal; line-height: 1.1 }

.pocket > div { display: grid; justify-items: start; gap: 0.25rem }
.pocket p { margin: 0 }
.pocket button { background: var(--card) }

.choices { padding: 0; overflow: hidden }
.choices > :is(h3, p) { margin: 0; padding: 0.7rem 1rem; font-size: 1em }
.choices ul { max-height: 21rem; margin: 0; padding: 0; overflow-y: auto; list-style: none }
.choices button { display: flex; align-items: center; gap: 0.6rem; width: 100%; padding: 0.5rem 1rem; border-top: 1px solid var(--border); border-radius: 0; outline-offset: -2px }
.choices button:hover { background: var(--muted) }
.choices .name { flex: 1; text-align: start }
.choices small { display: block }

.corrections { padding-block-end: 0.5rem }
.corrections ul { max-height: 16.5rem; margin: 0; overflow-y: auto }

/* Results */
.proposal .list small { white-space: normal }
.proposal + aside .wrap { min-width: 6rem }
.findings select { width: 100% }
.findings .list small { white-space: normal }
.findings .share { grid-template-columns: 3.5rem 2.6rem }
.out-of { min-width: 3.75rem; text-align: end }
.share { display: inline-grid; grid-template-columns: 6rem 2.6rem; align-items: center; gap: 0.4rem; text-align: end; font-variant-numeric: tabular-nums }

/* Phones */
@media (max-width: 56rem) {
  .strip { grid-template-columns: none; grid-auto-flow: column; grid-auto-columns: 9.5rem; padding: 1px; overflow-x: auto }
  .welcome { grid-template-columns: minmax(0, 24rem) }
  .workspace { grid-template-columns: minmax(0, 1fr) }
  .map-frame:has(.at-a-glance) { --zoom-bar: 4.25rem }
  .map-frame > .zoomable { padding: 0 0 var(--zoom-bar) }
  .map-frame .zoomable-buttons { flex-direction: row; z-index: 1 }

  /* The map goes above her receipt, which would move it by growing. */
  .receipt + .stack { order: -1 }

  /* This shares the zoom buttons' row, and stays above the nav while that row is out of sight. */
  .at-a-glance {
    --top-bar: 3.25rem;
    position: sticky;
    bottom: calc(var(--look-bars) - var(--top-bar));
    display: grid;
    align-content: center;
    height: var(--zoom-bar);
    margin-block-start: calc(-1 * var(--zoom-bar));
    padding-inline: 0.6rem 7.25rem;
    background: var(--water);
    font-size: 0.875rem;
  }
  .at-a-glance > * { overflow: hidden; text-overflow: ellipsis; white-space: nowrap }
}

/* A map runs from edge to edge, to make the most of its names. */
@media (max-width: 30rem) {
  .workspace .map-frame { margin-inline: -1rem; border-inline: 0; border-radius: 0 }
}
