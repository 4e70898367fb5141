@import "stet/look";

@palette { color: #e8b04a; gray: warm }

:root {
  --font-heading: "Iowan Old Style", Palatino, Georgia, "Liberation Serif", serif;
  --radius: 8px;
  --gold: #edc067;
  --cream: #f6ead5;
  --faded: #c4b09a;
  --rule: #f6ead524;
}

body { background: none }

html {
  background: radial-gradient(circle at 30% 30%, #3a2a21, #1d1512 80%) fixed #1d1512;
}

/* The yard is as large as the window allows, with everything else in a column beside it. */
main {
  --panel-width: min(22.5rem, 44vw);
  --yard-height: min(max(100dvh - 6.5rem, 17rem), 100dvh - 1.75rem);
  --yard-size: min(var(--yard-height), 100vw - var(--panel-width) - 4.5rem, 62rem);
  position: relative;
  display: grid;
  grid-template: "stage header" auto "stage panel" 1fr / var(--yard-size) var(--panel-width);
  gap: 0.9rem 2rem;
  justify-content: center;
  max-width: none;
  padding: 1.25rem 1rem 0.5rem;
  color: var(--cream);
  background: none;
}

main > header { grid-area: header; display: grid; gap: 0.35rem }

h1, h2, h3, p { margin: 0 }
h1, h2, h3 { font-family: var(--font-heading) }
h1 { font-size: 1rem; letter-spacing: 0.14em; text-transform: uppercase; color: var(--gold) }
h2 { font-size: 2rem; font-weight: 500; line-height: 1.15 }
.story { min-height: 2.7em; font: italic 1.1rem/1.35 var(--font-heading); color: var(--faded) }

.stage { grid-area: stage; container-type: inline-size }

.yard {
  position: relative;
  aspect-ratio: 1;
  overflow: hidden;
  user-select: none;
  border-radius: 6px;
  box-shadow: 0 0.75rem 2.5rem #0008;
}

.yard canvas { position: absolute; inset: 0; width: 100%; height: 100% }

#scene { touch-action: none; cursor: crosshair; outline: none }
#hint { pointer-events: none }

.handle {
  position: absolute;
  width: 10%;
  aspect-ratio: 1;
  translate: -50% -50%;
  pointer-events: none;
}

.handle::before {
  content: "";
  position: absolute;
  inset: 0;
  border: 2px solid #fffaeb;
  border-radius: 50%;
  animation: beckon 1.1s ease-in-out infinite alternate;
}

@keyframes beckon { to { scale: 1.15; opacity: 0.35 } }

.handle span {
  position: absolute;
  top: 115%;
  left: 50%;
  translate: -50%;
  padding: 0.1em 0.7em;
  border-radius: 1em;
  font-size: clamp(0.65rem, 2vmin, 0.85rem);
  white-space: nowrap;
  background: #24508f;
}

.chosen {
  position: absolute;
  aspect-ratio: 1;
  translate: -50% -50%;
  border-radius: 50%;
  box-shadow: 0 0 0 2px #fffaeb, 0 0 0 3.5px #33221a;
  pointer-events: none;
}

/* It's far enough off to be read beside a finger. */
.chosen span {
  position: absolute;
  inset: auto auto calc(100% + 1.25rem) 50%;
  translate: -50%;
  padding: 0.1em 0.5em;
  border-radius: 1em;
  font-size: 0.75rem;
  white-space: nowrap;
  background: #241914e6;
}

.chosen.high span { inset: calc(100% + 1.25rem) auto auto 50% }

/* The notice takes no room of its own, so nothing moves when it comes or goes. It's at the foot of
   the header, or of the window if a long name pushes that out of view. */
.notice {
  grid-area: header;
  position: absolute;
  inset: auto 0 max(-0.4rem, 100% + 1.5rem - 100dvh);
  display: flex;
  align-items: center;
  justify-content: center;
  gap: 0.5rem;
  border-radius: var(--radius);
  line-height: 1.25;
  text-align: center;
  background: #140d0a;
  pointer-events: none;
}

.notice:has(p) { min-height: 2.4rem; padding: 0.4rem; box-shadow: inset 0 0 0 1px #ffb59c66 }
.notice b { display: block; color: #ffb59c }
.notice button { flex: none; pointer-events: auto }

main:has(.notice:not(.low) p) .story { opacity: 0 }

/* While it shows, no label hides a lump or the wheel either. */
main:has(.notice p) .handle span { display: none }
main:has(.notice p) .yard:has(.chosen) #scene { z-index: 1 }

.panel { grid-area: panel; display: flex; flex-direction: column; gap: 0.9rem }

.scorecard { margin: 0; padding: 0; border-top: 1px solid var(--rule) }

.scorecard li {
  display: flex;
  align-items: center;
  gap: 0.6rem;
  margin: 0;
  padding: 0.3rem 0;
  border-bottom: 1px solid var(--rule);
}

.scorecard b { margin-inline-start: auto; font-variant-numeric: tabular-nums; white-space: nowrap }
.scorecard .done { color: var(--gold) }
.swatch { width: 1rem; height: 1rem; border: 1.5px solid var(--cream); border-radius: 50% }
.mark svg { width: 1rem; height: 1rem; color: var(--gold); fill: currentColor }
.mark.lost, .mark.lost svg { color: #a08d79; fill: none }

.toolbar { display: flex; gap: 0.25rem; margin-top: 0.75rem }
[aria-pressed="true"] { color: var(--gold); background: #f6ead514 }

.workshop { display: grid; gap: 0.6rem; grid-template-columns: minmax(0, 1fr) }
.fields { display: flex; flex-wrap: wrap; align-items: end; gap: 0.5rem }
.fields > label { flex: 1; min-width: 6.25rem }
.fields > .wheel { flex: 1.4; min-width: 7.5rem }
.fields > .name { flex: 2.5; min-width: 10rem }
.fields small { padding-inline-end: 0.3rem }
.settings { padding-top: 0.6rem; border-top: 1px solid var(--rule) }
.needs { font-size: 0.9rem; color: var(--faded) }
.needs ul { margin: 0; padding-inline-start: 1.2rem }
.needs li { margin: 0 }
.fields input { width: 100%; min-width: 0 }

/* Toasts move to the top for a button that they would cover. uncovered_button.stet says when. */
main:has([data-at-foot="true"]) .toasts { --toasts-inset: 1rem 1rem auto auto }

.tile { display: block; width: 100%; aspect-ratio: 1 }

.wall { margin-top: auto }

/* The wall and the shelf are both racks. */
.rack header {
  display: flex;
  align-items: center;
  justify-content: space-between;
  min-height: 2.4rem;
}

.rack h3 { font-size: 1.25rem; font-weight: 500 }
.rack h3 small { margin-inline-start: 0.3rem; font: 0.85rem var(--font-sans); color: var(--faded) }
.rack > div { display: grid; grid-template-columns: repeat(4, minmax(0, 1fr)); gap: 3px }

.rack .plain {
  position: relative;
  display: grid;
  place-content: center stretch;
  gap: 0;
  aspect-ratio: 1;
  padding: 0;
  border-radius: 3px;
  text-align: center;
  white-space: normal;
  color: var(--faded);
  background: #f6ead510;
}

.rack .plain:hover { filter: brightness(1.2); background: #f6ead520 }
.rack .plain b { font: 1.6rem/1.2 var(--font-heading) }

.rack .plain small {
  min-height: 2.4em;
  padding: 0 0.3rem;
  font-size: 0.72rem;
  line-height: 1.2;
  color: inherit;
}

.rack .plain[aria-current="true"] { color: var(--gold); box-shadow: 0 0 0 2px var(--gold) }

.shelf { margin-top: -0.6rem }
.shelf header { flex-wrap: wrap }
.shelf .plain { aspect-ratio: auto; min-height: 4.5rem; grid-template-columns: minmax(0, 1fr) }
.shelf .plain:has(.tile) { align-content: start }
.shelf .plain small { min-height: 0; padding: 0.3rem }

/* A player's name for a yard is shown with all of its spaces, and may be one long word. */
h2, .shelf .plain small { white-space: pre-wrap; overflow-wrap: anywhere }

.yard-number {
  position: absolute;
  inset: 3px auto auto 3px;
  min-width: 1.5em;
  border-radius: 3px;
  font: 0.9rem/1.4 var(--font-heading);
  color: var(--cream);
  background: #241914e6;
}

dialog::backdrop { background: #120c09d9 }

dialog.kiln {
  display: flex;
  flex-flow: row wrap;
  align-items: center;
  justify-content: center;
  gap: 1.25rem 2.5rem;
  width: fit-content;
  max-width: calc(100vw - 1rem);
  max-height: calc(100dvh - 1rem);
  padding: clamp(1rem, 4vmin, 2.25rem);
  color: var(--cream);
  background: #2b1f19;
}

.kiln .tile {
  width: min(36rem, 76vmin);
  filter: drop-shadow(0 0.6rem 0.9rem #000a);
  animation: fire 1.6s ease-out;
}

/* A tile comes out of the kiln glowing, and cools to its own colors. */

@keyframes fire {
  from { filter: drop-shadow(0 0 2.5rem #ff7a1a) sepia(1) saturate(6) brightness(1.5) hue-rotate(-25deg) };
}

.verdict { display: grid; gap: 0.5rem; width: min(20rem, 100%) }
.verdict button:not([class]) { background: #f6ead518 }
.verdict button:not([class]):hover { background: #f6ead528 }
.verdict h3 { font-size: 2rem; font-weight: 500; line-height: 1.15; color: var(--gold) }
.verdict .scorecard { margin: 0.4rem 0 0.7rem }

dialog.refusal { display: grid; gap: 0.8rem }
dialog.refusal, dialog.confirm { color: var(--cream); background: #2b1f19; overflow-wrap: anywhere }

dialog.help { width: min(34rem, 100vw - 1rem); color: var(--cream); background: #2b1f19 }
.help header { display: flex; align-items: center; justify-content: space-between }
.help h3 { font-size: 1.6rem; font-weight: 500 }

.help ul {
  display: grid;
  gap: 0.5rem;
  padding: 0 0 1rem;
  border-bottom: 1px solid var(--rule);
  list-style: none;
}

.help .shortcuts {
  display: grid;
  grid-template-columns: repeat(auto-fit, minmax(14rem, 1fr));
  column-gap: 1.5rem;
}

.help .later { margin: 1.5rem 0 0.75rem }
.help .later + ul { padding-bottom: 0; border-bottom: none }
.help b { color: var(--gold) }

@container (max-width: 38rem) {
  .toolbar { gap: 2px; margin-top: 0.4rem }

  .toolbar button {
    flex: 1;
    flex-direction: column;
    gap: 0.15rem;
    height: auto;
    margin: 0;
    padding: 0.4rem 0;
    font-size: 0.7rem;
    white-space: nowrap;
  }

  .toolbar svg { width: 1.2rem; height: 1.2rem }
}

/* On a laptop's short screen, the wall has two rows of smaller tiles. */
@media (max-height: 46rem) and (orientation: landscape) {
  .wall > div { grid-template-columns: repeat(6, minmax(0, 1fr)) }
  .wall .plain small { display: none }
}

/* A narrow panel wraps the notice, so the story leaves more room for it. */
@media (max-width: 51rem) {
  .story { min-height: 4.05em }
}

/* On a phone that's held sideways, the verdict narrows so as to stay beside the tile. */
@media (max-height: 27rem) and (orientation: landscape) {
  .verdict { width: clamp(14rem, 100vw - 76vmin - 7rem, 20rem) }
  .kiln .tile { align-self: start }
}

@media (max-width: 35rem), (orientation: portrait) {
  main {
    grid-template: "header" "stage" "panel" / minmax(0, 44rem);
    padding: 0.9rem 0.6rem 1.5rem;
  }

  /* A finger on the yard can't scroll, so all of it has to fit below the story. */
  .yard { max-width: max(100dvh - 10rem, min(17rem, 100dvh - 1rem)); margin-inline: auto }

  h1 { font-size: 0.8rem }
  h2 { font-size: 1.6rem }
  .story { min-height: 0; font-size: 1rem }
  .notice { inset: auto -0.35rem -0.7rem; font-size: 0.8rem }
  .notice:has(p) { padding: 0.2rem 0.35rem }

  /* Once the story has been scrolled away, the notice stands in for the tip, below the toolbar. */
  .notice.low { grid-area: panel; inset-block: -0.7rem auto }
  main:has(.notice.low p) .tip { opacity: 0 }
}

@media (prefers-reduced-motion: reduce) {
  *, ::before { animation: none !important }
}
