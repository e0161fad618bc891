@import "stet/look";

@palette { color: #ffb347; gray: cool }

:root {
  --night: #070b1f;
  --panel: #131a3c;
  --edge: #2a3464;
  --ink: #eef1ff;
  --faint: #a3aed6;
  --gold: #ffc45e;
  --radius: 10px;
  --font-heading: ui-rounded, "SF Pro Rounded", "Trebuchet MS", var(--font-sans);
}

.page {
  --background: var(--night);
  --foreground: var(--ink);
  --muted-foreground: var(--faint);
  --border: var(--edge);
}

html, body { background: var(--night) }

.unbroken, .reading { white-space: nowrap }

/* In a low window the page narrows, so that the pictures and a few contacts fit without scrolling. */
.page { max-width: clamp(1040px, 200dvh - 150px, 1900px); margin: 0 auto; padding: 0 20px 20px }

/* Buttons */

/* A button is dark on a panel, and has a panel's color in the open. A main one keeps its own. */
.dial button, .replay button, .inspector button { border-color: var(--edge); background: var(--night) }
.outcome button, .additions button { border-color: var(--edge); background: var(--panel) }
.actions .primary { border-color: transparent; background: var(--primary) }

/* One of several to choose from has an outline, which is gold on the one that's chosen. */
.rounds button, .homemade .plain, .ticket, .thing { border: 1px solid var(--edge); border-radius: var(--radius) }
:is(.rounds button, .homemade .plain, .ticket, .thing):enabled:hover { background: var(--panel) }
:is(.rounds button, .homemade .plain, .ticket, .thing):is([aria-current="step"], [aria-pressed="true"]) { border-color: var(--gold); background: var(--panel) }

/* The top bar */

.masthead { display: flex; align-items: center; gap: 8px 20px; padding: 12px 0 }
.masthead h1 { flex: 0 0 300px; margin: 0; font-size: 1.35rem; color: var(--gold) }

.rounds { display: flex; flex: 1; gap: 6px; min-width: 0 }

.rounds button, .homemade .plain { color: var(--faint); font-weight: 600 }
:is(.rounds button, .homemade .plain)[aria-current="step"] { color: var(--ink) }

.rounds button {
  display: grid;
  flex: 0 1 46px;
  place-content: center;
  gap: 1px;
  min-width: 0;
  height: 40px;
  line-height: 1.1;
  text-align: center;
}

/* The draft and the shared rounds */

/* Its height is fixed, since another tab may add a round while this one is being played. */
.homemade { display: flex; gap: 12px; align-items: start; height: 30px; margin-bottom: var(--scroll-bar-room, 10px) }

/* Except on a touch screen, a long row of shared rounds has a scroll bar under it. */
@media not (pointer: coarse) {
  .homemade { --scroll-bar-room: 14px }
}

.homemade .plain {
  display: flex;
  flex: none;
  gap: 6px;
  align-items: center;
  height: 30px;
  padding: 0 10px;
  white-space: nowrap;
}

.shelf { display: flex; flex-wrap: nowrap; gap: 10px; min-width: 0; margin: -3px; padding: 3px; overflow-x: auto; outline: none; list-style: none; scrollbar-width: thin }
.shelf li { display: flex; flex: none; align-items: center; max-width: 100%; height: 30px; margin: 0 }
.shelf .plain { flex: initial; min-width: 0 }
.shelf .ghost { flex: none; color: var(--faint) }
.shelf bdi { max-width: 24em; overflow: hidden; text-overflow: ellipsis }

/* The round, and its two pictures */

main {
  display: grid;
  grid-template:
    "counter replay replay" auto
    "counter inside outside" 1fr
    / 300px minmax(0, 1fr) minmax(0, 1fr);
  gap: 12px 20px;
  align-items: start;
}

.counter { grid-area: counter; display: grid; gap: 14px }
.briefing h2 { margin: 0 0 4px; font-size: 1.5rem; overflow-wrap: anywhere }
.briefing p { margin: 0; color: var(--faint) }
.eyebrow { font-size: 0.75rem; font-weight: 600; letter-spacing: 0.08em; text-transform: uppercase }

.inside { grid-area: inside }
.outside { grid-area: outside }
.picture h3 { margin: 0 0 8px; font-size: 1rem }
.picture h3 small { margin-left: 4px; color: var(--faint); font-weight: 400 }
.picture canvas { display: block; width: 100%; aspect-ratio: 1; border-radius: 18px }

/* The orders */

.orders { display: grid; gap: 6px }

.ticket {
  display: grid;
  grid-template: auto auto / auto 1fr;
  gap: 0 10px;
  align-items: center;
  padding: 6px 10px 6px 7px;
  border-radius: 12px;
  line-height: 1.25;
  text-align: left;
}

.ticket:disabled { border-style: dashed; opacity: 0.7 }
.ticket small { grid-area: 2 / 2; color: var(--faint) }
.ticket .spent { visibility: hidden }
.dish { position: relative; display: grid; grid-row: span 2; place-content: center; width: 34px; height: 34px; border-radius: 9px; color: #fff; font-size: 1.2rem }

/* The controls for a throw */

.launcher { display: grid; gap: 10px; padding: 12px; border-radius: 14px; background: var(--panel) }
.dial { display: grid; grid-template-columns: auto 1fr auto; gap: 2px 8px; align-items: center }
.dial-name { grid-area: 1 / 1 / 2 / 3; color: var(--faint) }
.reading { grid-area: 1 / 2 / 2 / 4; justify-self: end; font-size: 1.05rem; font-weight: 700; font-variant-numeric: tabular-nums }
.dial input { width: 100%; min-width: 0 }
.throw { min-height: 44px; padding: 0 6px; font-size: 1.05rem; font-weight: 700; line-height: 1.1; white-space: normal }
.throw[aria-disabled="true"] { opacity: 0.5 }

/* What came of a throw */

.verdict { padding: 0 2px }
.verdict strong { font-size: 1.1rem }
.verdict p { margin: 0; color: var(--faint) }
.good { color: #6ee7a0 }
.bad { color: #ff9c94 }

.contacts { display: grid; gap: 5px; margin: 10px 0 0; padding: 0 4px; list-style: none }
.contacts li { display: flex; gap: 8px; align-items: center; margin: 0 }
.marker { flex: none; width: 20px; border-radius: 50%; color: #fff; font-size: 0.75rem; font-weight: 700; line-height: 20px; text-align: center }
.when { flex: none; margin-left: auto; color: var(--faint); font-variant-numeric: tabular-nums }

/* The replay bar */

.replay { grid-area: replay; display: flex; gap: 12px; align-items: center; padding: 6px 12px 6px 6px; border-radius: 14px; background: var(--panel) }
.replay button { flex: none; width: 100px }
.replay [type="range"] { flex: 1; min-width: 0 }
.replay label { flex: none; color: var(--faint) }
.clock { flex: none; width: 3.6em; font-variant-numeric: tabular-nums }

.inside canvas { cursor: crosshair; touch-action: none }
.legend, .arc-note { margin: 10px 4px 0; color: var(--faint); font-size: 0.85rem }

/* Stars, hints and the end of a round */

.outcome { display: grid; gap: 10px }
.outcome p { margin: 0 }
.standing { display: flex; gap: 8px; align-items: center; justify-content: space-between }
.standing button { flex: none }
.tally { padding: 0 2px; color: var(--faint); font-size: 0.85rem }
.hint { padding: 0 2px; border: 0 }
.hint summary { padding: 0; color: var(--gold) }

.stars { color: #3b467c; line-height: 1; white-space: nowrap }
.earned { color: var(--gold) }
.rounds .stars, .shelf .stars { font-size: 0.62rem }
.total { flex: none; margin: 0; color: var(--gold); font-weight: 700 }

.result { display: grid; gap: 8px; justify-items: center; padding: 14px; border: 1px solid var(--gold); border-radius: 14px; text-align: center }
.result .stars { font-size: 2rem }
.finale { color: var(--gold); font-weight: 700 }

/* Making a round */

.making {
  grid-template:
    "counter inside outside" auto
    "counter inspector inspector" 1fr
    / 300px minmax(0, 1fr) minmax(0, 1fr);
}

.making .eyebrow { margin: 0 0 4px; color: var(--faint); font-family: inherit; font-size: 0.75rem }
.making label, .figure { min-width: 0; color: var(--faint); font-weight: 400 }
.making :is(input, select) { width: 100%; min-width: 0; border-color: var(--edge); background-color: var(--night); color: var(--ink) }
.title-field { gap: 2px }

.making .inside canvas { cursor: grab }
.contents { display: grid; gap: 6px }
.things { display: grid; grid-template-columns: repeat(2, minmax(0, 1fr)); gap: 6px }
.things:empty { display: none }
.thing { padding: 6px 4px; font-size: 0.85rem; text-align: center; white-space: nowrap }
.additions { display: flex; gap: 6px }
.additions button { flex: 1 }
.actions { display: flex; flex-wrap: wrap; gap: 6px }
.actions button { flex: 1 0 auto }
.progress { color: var(--faint); font-size: 0.85rem }
.checklist { display: grid; gap: 4px; margin: 0; padding: 0; font-size: 0.85rem; list-style: none }
.checklist li { display: flex; gap: 8px; align-items: center; margin: 0 }
.box, .tick { width: 18px; height: 18px; border-radius: 50% }
.box { background: var(--edge) }
.tick { display: grid; place-content: center; background: #6ee7a0; color: var(--night); font-size: 0.8rem }
.dish .tick { position: absolute; right: -5px; bottom: -4px }
.faults { display: grid; gap: 6px }

.inspector { grid-area: inspector; padding: 8px 12px 12px; border-radius: 14px; background: var(--panel) }
.inspector header { display: flex; align-items: center; justify-content: space-between; margin-bottom: 4px }
.inspector h3 { margin: 0; font-size: 1rem }
.fields { display: grid; grid-template-columns: repeat(auto-fill, minmax(126px, 1fr)); gap: 8px; align-items: end }
.fields label { gap: 2px }
.figure { display: grid; grid-template-columns: auto minmax(0, 1fr) auto; gap: 2px; align-items: center }
.figure > span { grid-column: span 3 }
.figure input { padding-inline: 2px; appearance: textfield; text-align: center }
.figure input::-webkit-inner-spin-button { display: none }

/* The help, the link, and the questions before anything is dropped */

.page dialog { border-color: var(--edge); background: var(--panel); overflow-wrap: anywhere }
.help, .link-dialog { width: min(36rem, 100vw - 24px) }
.help h3 { margin: 18px 0 0; color: var(--gold); font-size: 1rem }
.help h2 { outline: none }
.help p { margin: 6px 0 0; color: var(--ink) }
.help .shortcuts { margin-top: 8px }
.link-dialog textarea { max-height: 7rem; border-color: var(--edge); background: var(--night); font-size: 0.8rem; word-break: break-all; user-select: all }

/* On a tablet, the counter's parts go above and below the pictures. The outcome and the lists of
   contacts are above no control, here or on a phone, since they'd push it about as they grow. */
@media (max-width: 999px) {
  .masthead { flex-wrap: wrap; column-gap: 6px }
  .masthead h1 { flex: 1 }
  .rounds { flex: 0 0 100%; order: 1 }
  .rounds button { flex: 1 }

  main {
    grid-template:
      "briefing orders"
      "inside-title outside-title"
      "inside outside"
      "launcher outcome"
      "replay outcome" 1fr
      "inside-notes outside-notes"
      "inside-notes arc"
      / minmax(0, 1fr) minmax(0, 1fr);
  }

  .making {
    grid-template:
      "briefing briefing"
      "inside-title outside-title"
      "inside outside"
      "inside-notes outside-notes"
      "inspector inspector"
      "contents outcome"
      / minmax(0, 1fr) minmax(0, 1fr);
  }

  .contents { grid-area: contents }
  .contents .orders { grid-area: auto }
  .counter, .picture { display: contents }
  .briefing { grid-area: briefing }
  .orders { grid-area: orders; grid-template-columns: repeat(auto-fit, minmax(160px, 1fr)) }
  .launcher { grid-area: launcher }
  .outcome { grid-area: outcome }
  .replay { flex-wrap: wrap; row-gap: 6px }
  .replay label { flex-basis: 100%; padding: 0 6px 4px }

  .inside h3 { grid-area: inside-title }
  .outside h3 { grid-area: outside-title }
  .inside canvas { grid-area: inside }
  .outside canvas { grid-area: outside }
  .inside .legend, .inside .contacts { grid-area: inside-notes }
  .outside .legend, .outside .contacts { grid-area: outside-notes }
  .arc-note { grid-area: arc }
  .picture h3 { margin-bottom: -4px }
  .picture .legend, .picture .contacts, .arc-note { margin-top: 0 }
}

/* On a phone that's on its side, the controls and both views share one row. */
@media (max-width: 999px) and (max-height: 699px) and (orientation: landscape) {
  main {
    grid-template:
      "briefing briefing briefing"
      "orders orders orders"
      "launcher inside-title outside-title"
      "launcher inside outside" 1fr
      "replay replay replay"
      "outcome inside-notes outside-notes"
      "outcome inside-notes arc"
      / 190px minmax(0, 1fr) minmax(0, 1fr);
    column-gap: 12px;
  }

  .making {
    grid-template:
      "briefing briefing briefing"
      "contents contents contents"
      "outcome inside-title outside-title"
      "outcome inside outside" 1fr
      "outcome inside-notes outside-notes"
      "inspector inspector inspector"
      / 190px minmax(0, 1fr) minmax(0, 1fr);
  }

  .things { grid-template-columns: repeat(auto-fill, minmax(140px, 1fr)) }

  .picture h3 small { display: none }
  .replay label { flex-basis: auto; padding: 0 }
}

/* On an upright phone, the outside view sits beside the controls, so that both views show during a throw. */
@media (max-width: 599px) and (orientation: portrait) {
  .page { padding: 0 10px 20px }
  .masthead { padding: 4px 0 8px; row-gap: 2px }
  .masthead h1 { font-size: 1.1rem }
  .rounds { gap: 2px }
  .rounds button { height: 34px; border-radius: 7px; font-size: 0.8rem }
  .rounds .stars { font-size: 0.5rem }

  main {
    grid-template:
      "briefing briefing"
      "orders orders"
      "inside inside"
      "launcher outside"
      "replay replay"
      "outcome outcome"
      "contacts contacts"
      "arc arc"
      / minmax(0, 1fr) minmax(0, 1fr);
    gap: 8px;
  }

  .making {
    grid-template:
      "briefing briefing"
      "contents contents"
      "inside inside"
      "inspector inspector"
      "outcome outside"
      / minmax(0, 1fr) minmax(0, 1fr);
  }

  .homemade { gap: 8px; margin: -4px 0 var(--scroll-bar-room, 6px); font-size: 0.8rem }
  .shelf { gap: 4px }
  .shelf .ghost { padding-inline: 6px }

  /* A phone shows no scroll bar, so the edge of the next round has to show that there are more. */
  .shelf li:not(:only-child) { max-width: calc(100% - 16px) }

  .contents .orders { grid-template-columns: repeat(2, minmax(0, 1fr)) }
  .inspector { padding: 6px 8px 8px }
  .fields { grid-template-columns: repeat(auto-fill, minmax(112px, 1fr)); gap: 4px 6px; font-size: 0.8rem }
  .faults { font-size: 0.85rem }

  .eyebrow, .picture h3 small, .picture .legend, .outside .contacts { display: none }
  .briefing h2 { margin: 0; font-size: 1.1rem }
  .orders { gap: 4px }
  .ticket { gap: 0 6px; padding: 4px; font-size: 0.8rem }
  .ticket small { font-size: 0.72rem }
  .dish { width: 28px; height: 28px; font-size: 1rem }

  .picture h3 { z-index: 1; margin: 4px 8px; font-size: 0.72rem; pointer-events: none }
  .inside h3, .inside canvas { grid-area: inside }
  .outside h3, .outside canvas { grid-area: outside }
  .outside canvas { padding-top: 16px; box-sizing: content-box; border-radius: 14px; background: #0c1230 }
  .inside .contacts { grid-area: contacts; margin: 0 }

  .launcher { gap: 4px; align-self: stretch; padding: 8px }
  .dial { gap: 0 4px }
  .reading { font-size: 0.95rem }
}

/* Steadying: as the contacts come and go, the controls stay still. steadying.stet sets the page's
   least height, and these stop a scroll bar or the browser's own scrolling from moving them. */

html { overflow-y: scroll }
main:not(.making) { overflow-anchor: none }

/* Fitting: on an upright phone, the inside view shrinks to keep Throw on the screen. fitting.stet
   measures everything else down to Throw, as --height-taken. */

@media (max-width: 599px) and (orientation: portrait) {
  .inside canvas {
    /* That's the outside view's width on a screen of 320 pixels, and the least at which the
       contacts' numbers are tested. */
    --least-width: 146px;

    /* This keeps the controls' panel just clear of the foot of the screen. */
    --room-below: 4px;

    justify-self: center;
    width: clamp(var(--least-width), 100svh - var(--height-taken) - var(--room-below), 100%);
  }

  /* A longer title would leave too little room even for the smallest view. */
  hgroup h2 { display: -webkit-box; overflow: hidden; -webkit-box-orient: vertical; -webkit-line-clamp: 4 }
}
