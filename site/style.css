@import "stet/look";
@palette { color: #e39a3b; gray: warm }

:root { --font-size: 14px; --font-heading: Georgia, "Iowan Old Style", serif; --glass: rgb(24 15 10 / 0.78); }
html, body { margin: 0; height: 100%; overflow: hidden; background: #120c09; }
canvas { position: fixed; inset: 0; width: 100%; height: 100%; touch-action: none; outline: none; }

main > header { position: fixed; top: 12px; left: 12px; padding: 10px 14px; border-radius: 12px; background: var(--glass); pointer-events: none; }
h1 { margin: 0; font-size: 15px; font-weight: 400; font-style: italic; color: #ffdca6; }
.figures { margin: 6px 0 0; font-size: 12px; line-height: 1.45; font-variant-numeric: tabular-nums; }
.figures div { display: flex; justify-content: space-between; gap: 12px; }
.figures dt { color: var(--muted-foreground); font-weight: 400; }
.figures dd { margin: 0; }

.zoom { position: fixed; right: 0; bottom: 0; width: 10rem; }

.toolbar { position: fixed; inset: auto 0 10px; display: grid; justify-items: center; gap: 4px; pointer-events: none; }
.bar { display: flex; flex-wrap: wrap; justify-content: center; align-items: center; gap: 8px 14px; padding: 7px 10px; border-radius: 12px; background: var(--glass); pointer-events: auto; }
.sun { display: flex; align-items: center; gap: 10px; }
.sun label { display: flex; align-items: center; gap: 8px; }
.sun input { width: 130px; }
.sun button { width: 7.6em; }
.hour { width: 6.2em; text-align: right; white-space: nowrap; color: #ffdca6; }
.hint { margin: 0 8px; padding: 2px 10px; border-radius: 10px; background: var(--glass); font-size: 12px; text-align: center; }
.toasts { --toasts-inset: auto 1rem 6rem auto; }
canvas { cursor: crosshair; }
canvas.panning { cursor: grab; }
