@import "stet/look";

@palette { color: #274c86; gray: warm }

:root { --font-heading: "Iowan Old Style", Charter, Georgia, serif; --water: light-dark(#d9e8ef, #172530) }

/* Signing in */
.sign-in { width: 100%; max-width: 24rem; margin-inline: auto }
.signed-out { visibility: hidden }
.sign-in-again { width: 26rem; border: 0; background: none; box-shadow: none }
.sign-in-again[open] { display: grid; gap: 1rem }
.sign-in-again > .row { order: -1 }
.sign-in-again::backdrop { background: var(--background) }
fieldset[name=code] { display: contents }

/* Layout */
.pair { display: grid; grid-template-columns: 1fr 1fr; gap: 1rem }
.gallery { display: grid; grid-template-columns: repeat(auto-fill, minmax(min(19rem, 100%), 1fr)); gap: 1.25rem; padding: 0; list-style: none }
.gallery > .card { position: relative; padding: 0; overflow: hidden; transition: border-color 0.15s }
.gallery > .card:hover { border-color: var(--ring) }
.gallery > .card > div { display: grid; gap: 0.5rem; padding: 1rem }
.gallery h2 { font-size: 1.15rem }
.gallery h2 a { color: inherit; text-decoration: none }
.gallery h2 a::after { content: ""; position: absolute; inset: 0 }
.stack.tight { --gap: 0.4rem }
footer > .apart { margin-inline-end: auto }
textarea.tall { min-height: 10rem; max-height: 50vh }

/* An exercise's screens have a map, with a panel beside it. */
main.roomy { max-width: 88rem; padding-block-start: 1.25rem; --gap: 1rem }
.workspace { display: grid; grid-template-columns: minmax(0, 1fr) 24rem; gap: 1.25rem; align-items: start }
.workspace h2 { font-size: 1.15rem }
.map-frame { margin: 0; overflow: hidden; border: 1px solid var(--border); border-radius: calc(var(--radius) * 1.5); background: var(--water) }
.map-frame > figcaption { display: flex; flex-wrap: wrap; align-items: center; gap: 0.25rem 1rem; margin: 0; padding: 0.5rem 0.875rem; background: var(--card); color: var(--muted-foreground) }
.movable { cursor: grab; touch-action: none }

@media (max-width: 56rem) {
  .workspace { grid-template-columns: minmax(0, 1fr) }
}
