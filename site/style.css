@import "stet/look";

@palette { color: #f0b040; gray: cool }

:root {
  --font-heading: "Iowan Old Style", "Palatino Linotype", Palatino, Georgia, serif;
  --font-size: 14px;
  --radius: 10px;
  --cream: #f8e9c6;
  --gold: #ffc94d;
  --ember: #f0603f;
  --faint: #b9b0d0;
  --crust: #24160a;
  --plum: #1a1533;
  --panel: rgb(17 13 34 / 0.88);
  --thick-panel: rgb(17 13 34 / 0.94);
  --edge: rgb(240 190 100 / 0.28);
}

/* The page */

html, body { margin: 0; height: 100%; overflow: hidden; background: #15112a; }

/* The cards, the hint and the footer share one column, so that none can cover another. */
main {
  /* app.stet gives it the sizes that camera.stet fits the courtyard by. With the view reset, that's
     centered in the room above the toolbar, and one of its units is --fitted-unit long. */
  --room-above-toolbar: calc(100vh - var(--toolbar-height));
  --fitted-unit: min(100vw / var(--courtyard-width), var(--room-above-toolbar) / var(--courtyard-height));
  --unit: clamp(4.6px, var(--fitted-unit), 10px);

  position: fixed;
  inset: 0;
  display: flex;
  flex-direction: column;
  color: var(--cream);
  font-variant-numeric: tabular-nums;
}
canvas { position: fixed; inset: 0; width: 100%; height: 100%; touch-action: none; }
canvas:focus-visible { outline: 2px solid var(--edge); outline-offset: -2px; }

.crosshair {
  position: fixed;
  color: white;
  filter: drop-shadow(0 0 1px black) drop-shadow(0 0 1px black);
  translate: -50% -50%;
  pointer-events: none;
}
.crosshair svg { display: block; width: 28px; height: 28px; }

/* The scoreboard */

.scoreboard {
  position: fixed;
  top: 0;
  left: 0;
  padding: calc(var(--unit) * 2.2) calc(var(--unit) * 3);
  border-bottom-right-radius: 18px;
  background: rgb(21 17 42 / 0.85);
  box-shadow: 0 0 24px 12px rgb(21 17 42 / 0.85);
  font-size: max(11px, var(--unit) * 1.8);
  pointer-events: none;
}
.scoreboard h1 { margin: 0; color: var(--gold); font: 600 calc(var(--unit) * 4.5) / 1.15 var(--font-heading); }
.scoreboard p { margin: 0.2em 0 0.7em; color: var(--faint); }
.scoreboard dl { display: flex; gap: calc(var(--unit) * 3); margin: 0; }
.scoreboard dl div { display: flex; flex-direction: column-reverse; }
.scoreboard dl div:nth-child(2) { min-width: calc(var(--unit) * 12); }
.scoreboard dt { color: var(--faint); font-size: inherit; font-weight: 400; }
.scoreboard dd { margin: 0; font-size: calc(var(--unit) * 3.3); font-weight: 600; line-height: 1.1; }
.scoreboard .coins, .scoreboard .lucky dd { color: var(--gold); }

/* The tags on the machines */

.tags { position: fixed; inset: 0; overflow: hidden; pointer-events: none; }
.tag {
  position: absolute;
  display: flex;
  gap: 0.45em;
  margin: 0;
  padding: 0.05em 0.65em;
  border-radius: 1em;
  background: var(--panel);
  font-size: max(10px, var(--unit) * 1.65);
  white-space: nowrap;
  translate: -50% -50%;
}
.tag span { color: var(--faint); }
.tag.sum { color: var(--gold); }
.tag.lacking { background: #8c2418; }
.tag.lacking span { color: inherit; }

/* The trail of the cake that's being followed */

.trail {
  position: relative;
  width: 300px;
  margin: calc(var(--unit) * 17 + 22px) 0 4px 12px;
  overflow-y: auto;
  padding: 6px 8px 10px 14px;
  border: 1px solid rgb(120 210 255 / 0.6);
  border-radius: 14px;
  background: var(--thick-panel);
  font-size: 12.5px;
}
.trail header { display: flex; align-items: center; justify-content: space-between; }
.trail h2 { margin: 0; font-size: 17px; }
.trail ol { margin: 0; padding: 0 6px 0 0; list-style: none; }
.trail li { display: flex; justify-content: space-between; margin: 0; padding: 1px 0; }
.trail li span { color: var(--faint); }
.trail .subtracted span { color: var(--gold); }
/* The look would enlarge it for a touch screen, and the card with it. */
.trail .icon { width: 26px; min-width: 0; min-height: 26px; }
.trail .hide-bean {
  flex: none;
  min-height: 26px;
  margin: 0 2px 0 auto;
  padding: 0 7px;
  border: 1px solid;
  background: none;
  color: var(--gold);
  font-size: inherit;
}
/* The title makes room for the button, so that the card needn't grow. */
.trail h2:has(+ .hide-bean) { font-size: 13.5px; line-height: 1.15; }

/* A window this short has no room for it below the scoreboard, so it lies over that. */
@media (max-height: 480px) {
  .trail { margin-top: 8px; }
}

/* From 1010 by 584 up, the courtyard is large enough for the card to be a strip along the river,
   between the machines' floor and the crowd. The river is 37 units below the courtyard's middle. */
@media (min-width: 1010px) and (min-height: 584px) {
  .trail {
    position: fixed;
    top: calc(var(--room-above-toolbar) / 2 + var(--fitted-unit) * 37);
    left: 50%;
    width: 82em;
    margin: 0;
    padding: 0.25em 40px 0.25em 1em;
    font-size: max(12px, var(--unit) * 2.1);
    line-height: 1.5;
    white-space: nowrap;
    translate: -50% -50%;
  }
  .trail ol { display: grid; grid: repeat(3, 1.5em) / repeat(4, 1fr); grid-auto-flow: column; column-gap: 1.5em; padding: 0; }
  .trail li { justify-content: start; gap: 0.5em; padding: 0; }
  .trail li b { min-width: 6.5em; }

  /* The title lies over the first cell, which is left empty for it. */
  .trail ol::before { content: ""; min-width: 17em; }
  .trail h2, .trail h2:has(+ .hide-bean) { position: absolute; top: 0.2em; font-size: 1.15em; line-height: 1.3; }
  .trail button { position: absolute; top: 2px; right: 4px; }

  /* Hide a bean lies over the second. A cake that's still on a tray has ten clues at most. */
  .trail:has(.hide-bean) ol::before { grid-row: span 2; }
  .trail .hide-bean { inset: 1.78em auto auto 1em; height: 1.45em; min-height: 0; margin: 0; line-height: 1; }
}

/* The result of an order's run */

/* In an order the cards stay below the scoreboard, which has the coins. The trail gives way first. */
main.in-order { padding-top: calc(var(--unit) * 17 + 25px); }
.in-order .trail { flex-shrink: 1000; margin-top: 0; }

.result {
  position: relative;
  width: 240px;
  min-height: 64px;
  margin: auto auto 4px;
  overflow-y: auto;
  padding: 10px 14px 12px;
  border: 1px solid var(--gold);
  border-radius: 14px;
  background: var(--thick-panel);
  font-size: 12.5px;
  text-align: center;
}
.result h2 { margin: 0 0 0.15em; color: var(--gold); font: 600 1.8em var(--font-heading); }
.result p { margin: 0; }
.result button { margin-top: 0.6em; }
.result + .hint { margin-top: 0; }

/* A phone that's held sideways is too short for the column, but from 560 pixels wide there's room
   for the result beside the scoreboard and the trail. */
@media (max-height: 583px) and (min-width: 560px) {
  .result { position: fixed; top: 8px; right: 8px; max-height: calc(100vh - 148px); margin: 0; }
  .result + .hint { margin-top: auto; }
}

/* From 1010 by 584 up, it fits on the empty platter, where there are never any tags. The platter is
   70 units left of the courtyard's middle, and 2 above it. */
@media (min-width: 1010px) and (min-height: 584px) {
  .result {
    position: fixed;
    top: calc(var(--room-above-toolbar) / 2 - var(--fitted-unit) * 2);
    left: calc(50vw - var(--fitted-unit) * 70);
    width: calc(var(--fitted-unit) * 46);
    margin: 0;
    font-size: max(12.5px, var(--unit) * 2.5);
    translate: -50% -50%;
  }
  .result + .hint { margin-top: auto; }
}

/* A medal that has been won. Its margins keep it from making its line any taller. */

.medal {
  display: inline;
  width: 1.4em;
  height: 1.4em;
  margin: -0.2em 0.1em -0.2em 0;
  fill: var(--metal);
  stroke: color-mix(in srgb, var(--metal) 60%, black);
  stroke-width: 1.2;
  vertical-align: -0.1em;
}
.medal.bronze { --metal: #cd7a3c; }
.medal.silver { --metal: #d3dae6; }
.medal.gold { --metal: var(--gold); }
.award { white-space: nowrap; }

/* The finale, whose look also serves to say that there's no WebGPU */

.finale {
  position: fixed;
  top: 46%;
  left: 50%;
  width: max-content;
  max-width: 90vw;
  margin: 0;
  padding: 18px 32px;
  border: 1px solid var(--edge);
  border-radius: 18px;
  background: var(--panel);
  text-align: center;
  translate: -50% -50%;
  pointer-events: none;
}
.finale h2 { margin: 0 0 4px; color: var(--gold); font-size: 30px; }
.finale p { margin: 0; }

/* The hint */

.hint {
  position: relative;
  max-width: 94vw;
  margin: auto auto 0;
  padding: 1px 12px;
  border-radius: 12px;
  background: var(--panel);
  font-size: 12.5px;
  text-align: center;
  pointer-events: none;
}

/* The toolbar, and the chart of trays */

main > footer {
  position: relative;
  display: flex;
  flex-wrap: wrap;
  align-items: end;
  justify-content: space-between;
  gap: 6px 10px;
  padding: 4px 12px 8px;
  pointer-events: none;
}
/* It's taller in a large window, and its margin keeps that from lifting the hint over the crowd. */
.chart { margin: -15px 0 0; padding: 5px 10px 2px; border: 1px solid var(--edge); border-radius: 13px; background: var(--panel); }
.chart svg { display: block; width: 236px; height: calc(var(--unit) * 2.8); fill: var(--cream); }
.chart .heavy { fill: var(--ember); }
.chart .forgotten { opacity: 0.4; }
.chart figcaption { margin: 0; color: var(--faint); font-size: 12px; white-space: nowrap; }

.bar {
  display: flex;
  gap: 2px;
  padding: 3px;
  border: 1px solid var(--edge);
  border-radius: 13px;
  background: var(--panel);
  pointer-events: auto;
}
/* The look would enlarge them for a touch screen, and push them onto a second row, over the crowd. */
.bar button { min-height: 32px; padding: 0 8px; gap: 5px; color: var(--cream); font-size: var(--font-size); }
.bar button[aria-pressed="true"] { background: var(--gold); color: var(--crust); }
.bar .run { min-width: 46px; border: 1px solid; background: none; color: var(--gold); font-weight: 600; }
.bar hr { height: auto; margin: 4px 3px; border: 0; border-left: 1px solid var(--edge); }
.spare { padding: 0 5px; border: 1px solid; border-radius: 1em; color: inherit; font-size: 11px; opacity: 0.75; }

/* A second row would lie over the crowd, so the toolbar gives up one thing after another to stay in
   one. Each of these widths is a little more than the row would need without that change. */

@media (max-width: 1290px) {
  .bar button { padding: 0 6px; }
}

@media (max-width: 1220px) {
  .bar button[aria-pressed="false"] .name { display: none; }
}

@media (max-width: 1009px) {
  .bar .orders { display: none; }
}

/* The buttons close up just before the chart has to go, and again before they have to wrap. */
@media (931px <= width <= 970px), (655px <= width <= 700px) {
  .bar button { padding: 0 5px; }
}

@media (max-width: 930px) {
  main > footer { justify-content: center; }
  .chart { display: none; }
}

/* Under 655 pixels each bar has a row of its own. On an upright phone the tools' bar is too wide
   for that with even one name, and on the narrowest it's too wide without. */

@media (max-width: 480px) {
  .bar button .name { display: none; }
  .bar button { gap: 3px; }
}

@media (max-width: 350px) {
  .bar button { padding: 0 4px; }
}

/* The dialogs, which are the help and the board of orders */

.help, .board { border-color: var(--edge); background: var(--plum); color: var(--cream); }
.help h2, .board h2 { color: var(--gold); font: 600 24px var(--font-heading); }
/* Their buttons stay in sight. The help's has the focus, and would otherwise scroll it to the end. */
.help footer, .board footer { position: sticky; bottom: 0; z-index: 2; background: var(--plum); box-shadow: 0 12px 0 22px var(--plum); }

.help { width: 34rem; }
.help b { color: var(--gold); white-space: nowrap; }
.help b svg { display: inline; margin-right: 0.25em; }

.board { width: 48rem; }
.board tr { --row-background: var(--plum); }
.board thead th { background: var(--plum); }
.board button:not(.ghost) { border: 1px solid rgb(240 190 100 / 0.5); background: none; color: var(--cream); }
.board button[aria-current="true"] { background: var(--gold); color: var(--crust); }
/* An order that gets the focus isn't left under the last buttons. */
.board td button { scroll-margin-bottom: 72px; }

/* Under 560 pixels, board.stet shows a card for each order. From there up it's a table, whose nine
   columns have to close up until the board has nearly its full width. */
@media (560px <= width <= 760px) {
  .board :is(th, td, td button) { padding-inline: 4px; font-size: 12.5px; }
}

/* With its usual spacing, the board would hardly fit in a window this short. */
@media (max-height: 420px) {
  .board { padding-block: 10px; }
  .board footer { margin-top: 10px; }
}

/* The notices */

/* They keep to the upper half of the window. The newest is the lowest, and pushes the others up,
   out of the window if need be. The list sets its own height, which only !important overrides. */
.toasts { --toasts-inset: 4px 12px auto auto; display: flex; flex-direction: column-reverse; max-height: 50% !important; }

/* They stand just above the toolbar where there's nothing to cover there. That rules out a dialog's
   last buttons, the toolbar's second row up to 660 pixels wide, and an order's result, which is in
   the column unless the window is large or is a sideways phone's. */
@media (width > 1009px), (width > 660px) and (height < 584px) {
  main:not(:has(dialog)) .toasts { --toasts-inset: auto 12px 64px auto; max-height: 80dvh !important; }
}
