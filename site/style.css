@import "stet/look";
@palette { color: #8fc3e6; gray: cool }

:root { --radius: 10px; --font-size: 14px; --font-heading: "Iowan Old Style", Palatino, Georgia, serif; }
html, body { height: 100%; overflow: hidden; background: #1b2530; }
canvas { position: fixed; inset: 0; width: 100%; height: 100%; touch-action: none; cursor: crosshair; }

.panel {
  padding: 12px 14px;
  border-radius: 14px;
  color: #f1f5f8;
  background: rgb(20 30 40 / 0.78);
  box-shadow: 0 2px 14px rgb(10 20 30 / 0.25);
}

.notice { position: fixed; top: 50%; left: 50%; translate: -50% -50%; }

/* Each panel has its own part of a grid, so a long sentence moves the others and can't cover them.
   Only the card, the book and the buttons take the pointer, so the valley can be painted right up
   to them. */
.overlay {
  position: fixed;
  inset: 12px 12px 14px;
  display: grid;
  grid-template: "almanac sheets" minmax(0, 1fr) "toolbar toolbar" auto / auto minmax(0, 1fr);
  gap: 8px;
  align-items: start;
  pointer-events: none;
}

.toolbar { grid-area: toolbar; display: grid; justify-items: center; row-gap: 6px; margin-inline: -4px; }
.toolbar .panel { --gap: 2px; padding: 5px; flex-wrap: nowrap; pointer-events: auto; }
.toolbar button { color: inherit; }
.toolbar button[aria-pressed="true"] { color: #14202b; background: #eaf3fa; }
.hint {
  margin: 0;
  padding: 2px 12px;
  border-radius: 12px;
  color: white;
  background: rgb(20 30 40 / 0.6);
  font-size: 13px;
  text-align: center;
}
.toolbar hr { width: 1px; height: 22px; margin: 0 4px; border: 0; background: rgb(255 255 255 / 0.25); }

/* The crosshair shows that the valley has the focus. */
canvas:focus-visible { outline: none; }
.crosshair {
  position: fixed;
  display: grid;
  translate: -50% -50%;
  color: white;
  font-size: 28px;
  filter: drop-shadow(0 0 1px black) drop-shadow(0 0 2px black);
  pointer-events: none;
}

canvas.is-looking { cursor: grab; }
.zoom { position: fixed; right: 6px; bottom: 6px; }

.almanac, .deer, .years { box-sizing: border-box; width: 236px; font-size: 12.5px; line-height: 1.4; }
.almanac { grid-area: almanac; }

/* The card and the book share the room above the toolbar, and the book scrolls in what's left. */
.sheets { grid-area: sheets; align-self: stretch; display: flex; flex-direction: column; align-items: end; gap: 8px; }
.sheets .panel { pointer-events: auto; }
.years { display: flex; flex-direction: column; width: 306px; max-width: 100%; min-height: 0; max-height: min(100%, 290px); padding: 8px; }
.years .book { --row-background: transparent; min-height: 0; width: 100%; margin: 0; padding: 0; border: 0; background: none; }
.years th, .years td { height: auto; padding: 5px 8px; font-variant-numeric: tabular-nums; }
.years th { color: #b9c8d4; background: #1c2833; }
.panel h1 { margin: 0; font: 500 21px/1.2 var(--font-heading); }
.panel h2 { margin: 0; font: 600 13px/1.4 var(--font-sans); }
.panel p { margin: 0; }
.figures h2 { display: flex; justify-content: space-between; margin-top: 9px; }
.date, .blood, .bites, .figures h2 span { color: #b9c8d4; font-weight: 400; }
.panel .headline, .panel .verdict { min-height: 2.7em; margin-top: 7px; font: italic 14px/1.35 var(--font-heading); }
.count, .note { font-weight: 600; font-variant-numeric: tabular-nums; }
.note { color: #f2d98b; }
.panel .blood { margin-top: 9px; }

.bar { display: flex; height: 6px; margin: 4px 0; overflow: hidden; border-radius: 3px; background: rgb(255 255 255 / 0.15); }
.bar span { transition: flex-grow 0.25s linear, width 0.25s linear; }
.key { display: grid; grid-template-columns: 1fr 1fr; margin: 0; padding: 0; list-style: none; font-variant-numeric: tabular-nums; }
.key li { margin: 0; }
.key i { display: inline-block; width: 7px; height: 7px; margin-right: 6px; border-radius: 50%; box-shadow: 0 0 0 1px rgb(255 255 255 / 0.35); }
.gauge { display: grid; grid-template-columns: 56px 1fr; align-items: center; }
.track { position: relative; display: grid; }
.mark { position: absolute; inset-block: 1px; width: 2px; translate: -50%; border-radius: 1px; background: white; transition: left 0.25s linear; }

/* The toolbar is centered, unless its labels would reach the zoom buttons. */
@media (width > 720px) {
  .toolbar { grid-template-columns: 1fr auto minmax(118px, 1fr); }
  .toolbar > * { grid-column: 2; }
}

@media (max-width: 720px), (max-height: 480px) and (width < 820px) {
  .almanac { width: auto; padding: 8px 12px; }
  .panel h1 { font-size: 17px; }
  .panel .headline, .panel .verdict { min-height: 0; margin-top: 2px; font-size: 13px; }
  .deer { padding: 6px 12px 10px; }
}

/* A phone that's upright has them all in one column. */
@media (max-width: 720px) {
  .overlay { grid-template: "almanac" auto "sheets" minmax(0, 1fr) "toolbar" auto / minmax(0, 1fr); }
  .sheets { flex-direction: column-reverse; align-items: start; }
  .zoom { display: none; }
}

@media (max-width: 355px) {
  .toolbar .panel button { padding-inline: 11px; }
  .toolbar hr { margin: 0; }
  .years { padding-inline: 3px; }
}

/* Hints go where there's no room for them. */
@media (max-height: 580px) {
  .hint + .hint { display: none; }
}

@media (width < 568px) and (max-height: 580px), (max-width: 720px) and (480px < height <= 580px) {
  .overlay:has(.deer):has(.years) .hint { display: none; }
}

/* One that's on its side has the three in a row, or else the book below the almanac. */
@media (max-height: 480px) {
  .figures { display: none; }
}

@media (max-height: 480px) and (min-width: 820px) {
  .sheets { flex-direction: row-reverse; align-items: start; }
}

@media (max-height: 480px) and (568px <= width < 820px) {
  .overlay { grid-template: "almanac deer" auto "years deer" minmax(0, 1fr) "toolbar toolbar" auto / 306px minmax(0, 1fr); }
  .sheets { display: contents; }
  .deer { grid-area: deer; justify-self: end; max-width: 100%; }
  .years { grid-area: years; }
}
