/* This has three parts: the page, how it suits each window, and the pattern's dialog and sheet. */
@import "stet/look";

@palette { color: #c81e24; gray: warm }

:root {
  --font-heading: "Iowan Old Style", "Palatino Linotype", Palatino, Georgia, serif;
  --wood: #24100c;
  --frame: #3a1a12;
  --gold: #f6c453;
  --cream: #f7e9d4;
  --faded: #c9ab92;
}

/* 1. THE PAGE */

/* The page is a window in a dark wall, with a bar above it and a bar below. */
.studio {
  display: grid;
  grid-template: auto minmax(0, 1fr) auto / minmax(0, 1fr);
  height: 100dvh;
  min-height: 20rem;
  padding: 0 1.25rem;
  background: var(--wood);
  color: var(--cream);
}

.studio > header,
.studio > footer {
  display: flex;
  align-items: center;
  gap: 0.5rem;
  padding: 0.65rem 0;
}

.studio hgroup { display: flex; flex: 1; align-items: baseline; gap: 1rem; min-width: 0 }
.studio h1 { color: var(--gold); font-size: 1.5rem; font-weight: 500; letter-spacing: 0 }
.studio hgroup p { margin: 0; color: var(--faded); font: italic 1rem var(--font-heading) }

.studio > header > button:not(.ghost) { background: #4a2217; color: var(--cream) }
.studio > header > button:not(.ghost):hover { background: #5f2d1e }

.window {
  --sill: 12px;
  --above-labels: 0.2rem;
  position: relative;
  border: 7px solid var(--frame);
  border-bottom: var(--sill) solid #5a2c1b;
  border-radius: 6px;
  background:
    url(./garden.svg) 8% center / cover,
    radial-gradient(ellipse at 50% 45%, #fffdf6 25%, transparent 80%),
    linear-gradient(#c9e0ee, #ffe9c9);
  color: var(--frame);
  user-select: none;
  -webkit-user-select: none;
}

.window::before {
  content: "";
  position: absolute;
  inset: 0;
  border: min(90px, 12vmin) solid transparent;
  border-image: url(./fretwork.svg) 100;
}

.window canvas { position: absolute; inset: 0; width: 100%; height: 100%; touch-action: none; cursor: grab }
.window canvas.holding { cursor: grabbing }
.window canvas.cutting { cursor: crosshair }

/* The hint stays in the middle, with or without the button beside it. */
.advice {
  position: absolute;
  inset: 0.6rem 0.6rem auto;
  display: grid;
  grid-template-columns: 1fr auto 1fr;
  align-items: start;
  pointer-events: none;
}

.widen { background: #0a62e0; color: white; white-space: nowrap }
.widen:hover { background: #084fb6 }
.advice .widen { justify-self: end; pointer-events: auto }

.hint {
  grid-column: 2;
  margin: 0 min(80px, 10vmin);
  font: italic 1.1rem var(--font-heading);
  text-align: center;
  text-wrap: balance;
  transition: opacity 0.3s;
}

.hint.faded { opacity: 0 }

/* The stamps' sliders are a row on the sill, unless part 2 gives them another layout. */
.settings {
  position: absolute;
  inset: auto 0 calc(-1 * var(--sill) - 0.25rem);
  display: flex;
  align-items: center;
  gap: 0.2rem 0.6rem;
  width: fit-content;
  margin: auto;
  padding: 0 0.4rem 0 1rem;
  border-radius: 1rem;
  background: #fffcf5;
  box-shadow: 0 1px 4px rgb(58 26 18 / 0.25);
  white-space: nowrap;
}

.settings label { display: contents }
.settings input { width: 7rem; min-height: 1.5rem }
.settings output { width: 3.8rem; font-variant-numeric: tabular-nums }

.tools { display: flex; gap: 0.25rem }

.tools button {
  display: grid;
  justify-items: center;
  gap: 0.2rem;
  width: 4rem;
  padding: 0.5rem 0 0.35rem;
  border-radius: 0.6rem;
  color: var(--cream);
  font-size: 0.8rem;
}

.tools button:first-child { margin-right: 0.75rem }
.tools button:hover { background: var(--frame) }
.tools button[aria-pressed="true"] { background: var(--gold); color: var(--wood) }
.tools svg { width: 1.5rem; height: 1.5rem; stroke-width: 1.7 }
.sketch { fill: none; stroke: currentColor; stroke-linecap: round }

.readings { display: flex; flex: 1; justify-content: center; gap: 2rem; margin: 0; text-align: center }
.readings dt { color: var(--faded); font-size: 0.75rem; white-space: nowrap }
.readings dd { margin: 0; font: 1.35rem var(--font-heading); font-variant-numeric: lining-nums tabular-nums }

.readings .unbroken { white-space: nowrap }
.readings .thin { color: #7fd0ff }

/* It keeps the room for its widest reading, so that the others don't move. */
#bridge { min-width: 4.1em; white-space: nowrap }

.studio > footer > .primary {
  flex: none;
  width: 8.5rem;
  height: 3rem;
  background: #d31e25;
  color: white;
  font-size: 1.05rem;
}

/* 2. HOW IT SUITS EACH WINDOW

   First, a smaller window tightens the type and the spacing, a step at a time. Then the hint, the
   footer and the sliders each get one of their layouts, of which no window meets two. */

@media (width <= 1240px) {
  .readings { gap: 0.75rem }
  .tools button { width: 3rem }
  .studio > footer > .primary { width: 6.5rem }
}

@media (width <= 1000px) { .studio hgroup p { display: none } }

/* The readings' names take two lines, to leave room for all five. */
@media (width <= 980px) {
  .tools { gap: 0 }
  .tools button { width: 2.7rem }
  .readings { justify-content: space-around; align-items: end; gap: 0.25rem }
  .readings dt { width: min-content; margin: auto; font-size: 0.68rem; line-height: 1.1; white-space: normal }
  .readings dd { font-size: 1.1rem; line-height: 1.3 }
  .studio > footer > .primary { width: 5.5rem; padding: 0 }
}

@media (width <= 780px) {
  .studio { padding: 0 0.5rem }
  .studio > header { gap: 0.2rem }
  .studio h1 { font-size: 1.05rem; line-height: 1.1 }
  .tools button:first-child { margin-right: 0 }
  .hint { font-size: 0.95rem }
  .settings { gap: 0 0.4rem; padding-inline: 0.75rem; border-radius: 0.6rem; font-size: 0.8rem; line-height: 1 }
  .settings label, .settings output { font: inherit }
  .settings output { width: 3.5rem }

  /* The buttons keep their names for screen readers. */
  .word { position: absolute; width: 1px; height: 1px; overflow: hidden; clip-path: inset(50%) }
}

/* A phone on its side has no height to spare. */
@media (height <= 480px) {
  .studio > header, .studio > footer { padding: 0.25rem 0 }
  .studio h1 { font-size: 1.05rem }
  .window { --above-labels: 0 }
  .advice { top: 0 }
  .advice .widen { margin-top: 0.25rem }
  .hint { font-size: 0.85rem }
  .tools button { width: 2.3rem; padding: 0.2rem 0; font-size: 0.7rem }
  .studio > footer > .primary { width: 5rem }
}

/* THE HINT lies on the glass, unless the window is taller than it's wide. There the fish hangs by a
   thread from above, so the hint moves up into the frame. Its height is fixed, or the fish would
   jump whenever the hint or the button changed. */
@media (orientation: portrait) {
  .window { --lintel: 2.75rem; border-top: 0 }
  .window::before { top: var(--lintel) }
  .window canvas { top: var(--lintel); height: calc(100% - var(--lintel)) }

  .advice {
    inset: 0 0 auto;
    display: flex;
    align-items: center;
    gap: 0.25rem;
    height: var(--lintel);
    background: var(--frame);
    color: var(--cream);
  }

  .hint { flex: 1; margin: 0; line-height: 1.15 }

  /* On a phone it needs smaller type to share the frame with Widen bridges. */
  @media (width <= 480px) {
    .hint:not(:last-child) { font-size: 0.8rem; line-height: 1.1 }
    .advice .widen { padding: 0 0.5rem; font-size: 0.8rem }
  }
}

/* THE FOOTER

                       under 661px wide    661 to 780px    over 780px
   over 480px high     two rows            two rows        one row
   up to 480px         two rows            one row         one row

   In two rows, the tools have the first to themselves, and the buttons have widths of their own. */
@media (width < 661px), (width <= 780px) and (height > 480px) {
  .studio > footer { flex-wrap: wrap }
  .tools { flex: 1 0 100% }
  .tools button { flex: 1; width: auto }
  .studio > footer > .primary { width: 5.5rem }

  @media (width <= 359px) {
    .readings dt { font-size: 0.6rem }
    .readings dd { font-size: 0.9rem }
    .studio > footer > .primary { width: 4.75rem; font-size: 0.95rem }
  }

  @media (width <= 660px) and (height <= 480px) {
    .studio > footer { row-gap: 0.1rem }
    .studio > footer > .primary { height: 2.25rem }
    .readings dd { line-height: 1 }
  }
}

/* THE SLIDERS

                       under 521px wide    521 to 660px    over 660, to 780px    over 780px
   over 740px high     stacked             stacked         stacked               floating
   up to 740px         stacked             short row       row                   row

   Only a large window has enough glass below the fins for a row to float there. All the others sit
   on the sill, which grows to hold them where even that would cover the fish. */

/* Floating. */
@media (width > 780px) and (height > 740px) {
  .settings { bottom: 0.4rem; padding-block: 0.3rem; background: rgb(255 252 245 / 0.88) }
}

/* A short row. */
@media (521px <= width <= 660px) and (height <= 740px) {
  .settings input { width: 4.5rem }
  @media (height <= 360px) { .window { --sill: 1.25rem } }
}

/* Stacked, with each slider under its words. */
@media (width < 521px), (width <= 780px) and (height > 740px) {
  .settings { display: grid; grid-auto-flow: column; padding-top: var(--above-labels) }
  .settings input { grid-area: 2 / span 2 }
  @media (width <= 520px) and (height <= 560px) { .window { --sill: 2rem } }
}

/* 3. THE PATTERN'S DIALOG AND SHEET */

dialog.printing { width: min(50rem, 100vw - 1.5rem); max-width: none }
dialog.printing header { display: flex; flex-wrap: wrap; align-items: center; justify-content: space-between; gap: 0.25rem; margin: 0 }
dialog.printing h2 { margin: 0 }
dialog.printing footer { display: flex; flex-wrap: wrap; justify-content: end; gap: 0.5rem }

dialog.printing .alert { display: flex; flex-wrap: wrap; align-items: center; gap: 0.5rem 0.75rem; margin-top: 0.75rem }
dialog.printing .alert p { flex: 1 1 12rem; margin: 0 }

.sizes { display: flex; align-items: center; gap: 0.5rem }
.sizes [aria-pressed="true"] { background: var(--gold); color: var(--wood) }

.printout { margin: 0; text-align: center }
.printout svg { display: block; margin: auto; fill: none; stroke: black; stroke-linejoin: round }
.printout figcaption { margin-top: 0.5rem; color: #4a3a33; font-size: 0.9rem }
.printout .tally { font-weight: 600 }
.printout .caution { display: block; text-wrap: balance }

#on-paper { display: none }

/* A change of size can add a warning or a line of the caption. So that Size and the preview's frame
   stay still, the dialog grows downward, and the frame always leaves room. */
@media screen {
  dialog.printing { margin-top: max(1rem, 50dvh - 24rem); padding-top: 0 }
  dialog.printing header { position: sticky; top: 0; z-index: 1; padding: 1rem 0 0.75rem; background: inherit }

  /* A high-contrast theme would replace the white, and leave the lines black. */
  .printout .frame { border: 1px solid var(--border); background: white; forced-color-adjust: none }
  .printout svg { width: 100%; height: auto; max-height: clamp(48dvh, 100dvh - 20rem, 58dvh); scale: var(--size) }

  @media (width <= 420px) {
    dialog.printing { padding: 0 1rem 1rem }
    dialog.printing footer button { flex: auto }
    .sizes button { padding: 0 0.5rem }
  }

  /* On a phone on its side, the warning and the buttons go beside the preview. */
  @media (width >= 600px) and (height <= 480px) {
    dialog.printing { display: grid; grid-template: auto auto 1fr / minmax(0, 1fr) 19rem; align-items: start; column-gap: 1rem }
    dialog.printing header { grid-column: span 2 }
    dialog.printing .printout { grid-row: span 2 }
    dialog.printing :is(.alert, footer) { margin: 0 0 0.75rem }
  }
}

/* Paper has no theme. White takes no ink, and a page with no background would get the theme's. */
@page { size: landscape; margin: 6mm; background: white }

@media print {
  :root { forced-color-adjust: none }
  :root, body { background: none }
  .studio { display: block; height: auto; padding: 0; background: none }
  .studio > header, .studio > footer, .window, .studio dialog:not(.printing) { display: none }
  #on-paper { display: block }
  dialog.printing { width: auto; padding: 0; background: none }
  dialog.printing :is(header, .alert, footer) { display: none }
  .studio .printout svg { max-width: none }
}
