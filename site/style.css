@import "stet/look";
@palette { color: #e39a3b; gray: warm }

:root {
  --font-size: 14px;
  --font-heading: Georgia, "Iowan Old Style", serif;
  --glass: rgb(24 15 10 / 0.84);
  --candle: #ffdca6;
}

html, body { margin: 0; height: 100%; overflow: hidden; background: #120c09; }

/* The card, the zoom buttons and the toolbar each have a cell, so none can cover another. The card gets what's left. */
main { display: grid; grid-template: "card card card" minmax(0, 1fr) ". toolbar zoom" auto / 1fr auto 1fr; height: 100%; }
.hen, .zoom, .hints, .bar { position: relative; }

canvas { position: fixed; inset: 0; width: 100%; height: 100%; touch-action: none; cursor: crosshair; }
canvas.panning { cursor: grab; }
canvas:focus-visible { outline-offset: -2px; }

main > header, .hen, .bar, .hint { border-radius: 12px; background: var(--glass); }
h1, .hen h2 { margin: 0; font-size: 15px; font-weight: 400; color: var(--candle); }

/* The title and the figures. */
main > header { position: fixed; top: 12px; left: 12px; padding: 10px 14px; pointer-events: none; }
h1 { font-style: italic; }
.figures { margin: 6px 0 0; font-size: 12px; line-height: 1.45; font-variant-numeric: tabular-nums; }
.figures div { display: flex; justify-content: space-between; gap: 12px; }
.figures dt { color: var(--muted-foreground); font-weight: 400; }
.figures dd { margin: 0; }

/* The controls. */
.toolbar { grid-area: toolbar; margin-bottom: 10px; }
.toolbar, .hints { display: grid; justify-items: center; gap: 4px; pointer-events: none; }
.hint { margin: 0 8px; padding: 2px 10px; font-size: 12px; text-align: center; }
.out-of-reach { color: #a0f3ff; }
.dashes { display: inline-block; width: 22px; margin-right: 6px; border-top: 3px dashed; vertical-align: middle; }
.bar {
  display: flex;
  flex-wrap: wrap;
  justify-content: center;
  align-items: center;
  gap: 8px 14px;
  padding: 7px 10px;
  pointer-events: auto;
}
.sun, .sun label { display: flex; align-items: center; gap: 9px; }
.sun input { width: 130px; }
/* These widths are fixed, so that nothing moves between the two halves of a double click. */
.sun button { width: 7.6em; }
.hour { width: 6.2em; text-align: right; white-space: nowrap; color: var(--candle); }
.zoom { grid-area: zoom; place-self: end; width: 8rem; height: 44px; pointer-events: none; }
.zoom button { pointer-events: auto; }
.toasts { --toasts-inset: auto 1rem 8rem auto; }

/* The card about one hen. */
.hen {
  grid-area: card;
  place-self: start end;
  display: flex;
  flex-direction: column;
  width: 236px;
  max-height: calc(100% - 16px);
  margin: 12px 12px 0 0;
  padding: 8px 8px 10px 14px;
  font-size: 12px;
}
.about { overflow-y: auto; }
.hen header { display: flex; align-items: center; justify-content: space-between; }
.hen p { margin: 0 0 4px; }
.pecks { display: grid; grid-template-columns: 1fr 1fr; gap: 6px; margin: 2px 6px 6px 0; }
.upshot { color: var(--candle); }
.hen .upshot:empty { margin: 0; }
.hen ul { margin: 0; padding: 0; list-style: none; }
.hen li { display: grid; grid-template-columns: 5em 1fr; align-items: center; margin: 0; }
.hen li button { justify-self: start; font-size: inherit; }
.hen li button:hover { text-decoration: underline; }
.swatch { display: inline-block; width: 0.75em; height: 0.75em; margin-right: 0.45em; border-radius: 50%; }
.plumage-speckled { background: radial-gradient(#dde 22%, transparent 30%) 0 0 / 4px 4px, #46566e; }
.plumage-copper { background: #cf7428; }
.plumage-white { background: #f3ecdf; }
.bond-friend { color: #7cf3a0; }
.bond-beat { color: #89cbff; }
.bond-lost_to { color: #ff7c88; }

/* A narrower window has no room for the zoom buttons beside the toolbar, or for every word in it. */
@media (max-width: 1360px) {
  main { grid-template: "card" minmax(0, 1fr) "zoom" auto "toolbar" auto / minmax(0, 1fr); }
}

@media (max-width: 1130px) {
  .optional { display: none; }
  .bar { gap: 6px; }
}

@media (max-width: 880px) {
  .bar { margin: 0 6px; }
  .toasts { --toasts-inset: 44% 1rem auto auto; }
}

@media (max-width: 520px) {
  main:has(.hen) > header { display: none; }
  .segmented button { padding-inline: 8px; }
  .bar, .sun { column-gap: 4px; }
  .sun label { flex-direction: column; gap: 0; }
  .sun input { width: 72px; }
  .sun button { width: 5.8em; padding-inline: 0; }
  .sun button svg { display: none; }
  .hour { font-size: 12px; line-height: 1; text-align: center; }
}

@media (max-width: 389px) {
  .segmented svg { display: none; }
}

/* In a low window, the zoom buttons and the hints go beside the card, and notices over the figures. */
@media (max-height: 520px) {
  main { grid-template: "zoom card" minmax(0, 1fr) "hints card" auto "bar bar" auto / minmax(0, 1fr) auto; }
  .toolbar { display: contents; }
  .hints { grid-area: hints; }
  .bar { grid-area: bar; justify-self: center; margin-block: 4px 6px; }
  .hen { max-height: calc(100% - 12px); }
  .figures dt { font-size: inherit; line-height: inherit; }
  .toasts { --toasts-inset: 12px auto auto 12px; max-width: calc(100vw - 272px); }
}

@media (max-height: 520px) and (max-width: 639px) {
  main:has(.hen) > header { display: none; }
}
