@import "stet/look";

@palette { color: #23677d; gray: warm }

:root {
  --font-heading: "Iowan Old Style", "Palatino Linotype", Palatino, Georgia, "Liberation Serif", serif;
  --paper: #f8f1e1;
  --ink: #2f2a24;
}

main {
  background: var(--paper);
  color: var(--ink);
  display: grid;
  grid-template: auto auto 1fr / minmax(0, 1fr);
  min-height: 100dvh;
}

main > header {
  display: flex;
  flex-wrap: wrap;
  align-items: center;
  justify-content: space-between;
  gap: 0.5rem 1rem;
  padding: 0.5rem 1.5rem;
}

h1, h2 { font-family: var(--font-heading) }
h1 { margin: 0; font-size: 1.6rem }
h1 i { font-weight: 400 }

main [role="tablist"] { gap: 0.2rem; border: 0; box-shadow: none }

main [role="tab"] {
  display: grid;
  gap: 0;
  justify-items: center;
  height: auto;
  padding: 0.3rem 0.55rem;
  border: 0;
  border-radius: 0.5rem;
  box-shadow: none;
  line-height: 1.1;
}

main [role="tab"][aria-selected="true"] { background: var(--primary); color: white }

.stars { display: flex; font-size: 0.7rem; color: rgb(150 140 120 / 0.45) }
.stars .earned { color: #e8a415 }

/* These are hollow, since a pale star on a dark tab would look earned. */
[aria-selected="true"] .stars > :not(.earned) { color: transparent; -webkit-text-stroke: 0.8px white }

.ford { display: grid; grid-template: minmax(18rem, 1fr) auto / minmax(0, 1fr); margin: 0; padding: 0 }

/* Your fords */

.yours {
  display: flex;
  flex-wrap: wrap;
  align-items: center;
  gap: 0.3rem 0.75rem;
  padding: 0.3rem 1.5rem;
  background: #efe5cd;
}

.yours > b { font-family: var(--font-heading); font-size: 1.05rem }
.yours > p { flex: 1; margin: 0 }
main .yours [role="tablist"] { flex: 1 1 10rem; order: 0; justify-content: start; min-width: 0; overflow-x: auto }
main .yours [role="tab"] { display: flex; flex: none; max-width: min(18rem, 100%); padding: 0 }
.yours [role="tab"] > span { display: flex; align-items: center; gap: 0.4rem; min-width: 0; padding: 0.5rem 0.6rem }
.yours [role="tab"] b { overflow: hidden; text-overflow: ellipsis; white-space: nowrap; line-height: 1.2 }
.yours [role="tab"] i { font-size: 0.75rem; font-weight: 400 }

/* The picture */

.stage { position: relative }

.stage canvas {
  position: absolute;
  inset: 0;
  width: 100%;
  height: 100%;
  touch-action: pan-y;
  user-select: none;
}

.stage hgroup {
  display: flex;
  flex-flow: row wrap;
  align-items: baseline;
  gap: 0.2rem 1rem;
  position: absolute;
  z-index: 1;
  max-width: 36rem;
  padding: 1.1rem 1.5rem;
  pointer-events: none;
}

.stage h2 { font-size: 1.9rem; color: #1d3b47; overflow-wrap: anywhere }
.stage hgroup p { order: 1; width: 100%; margin: 0; font-size: 1rem; color: #274754 }
.stage hgroup .tally { order: 0; width: auto; font-size: 0.85rem; font-weight: 600 }
.stage hgroup .donkey { display: none }
.stage canvas.holding { cursor: grabbing }

.triumph {
  position: absolute;
  top: 1.2rem;
  right: 1.5rem;
  z-index: 2;
  display: grid;
  justify-items: center;
  gap: 0.4rem;
  padding: 0.6rem 1.5rem 1.1rem;
  border-radius: 1rem;
  background: var(--paper);
  box-shadow: 0 6px 24px rgb(30 60 70 / 0.3);
}

.triumph .stars { font-size: 2.8rem; line-height: 1.2 }

@media (prefers-reduced-motion: no-preference) {
  .triumph .earned { animation: pop 0.5s cubic-bezier(0.3, 1.8, 0.6, 1) backwards }
  .triumph .earned:nth-child(2) { animation-delay: 0.15s }
  .triumph .earned:nth-child(3) { animation-delay: 0.3s }
}

@keyframes pop { from { scale: 0; rotate: -60deg } }

/* The toolbar and the pile */

.yard { border-top: 3px solid #3f3028 }

.toolbar {
  display: flex;
  align-items: center;
  gap: 0.5rem 1.5rem;
  min-height: 4rem;
  padding: 0.4rem 1.5rem;
}

.news { flex: 1; margin: 0; font-size: 1.05rem; line-height: 1.3 }
.bad-news { color: #ad2020 }
.good-news { color: #14684a; font-weight: 600 }

.buttons { display: flex; align-items: center; gap: 0.4rem }

.pile {
  --column: clamp(1.15rem, 100vw / var(--columns), 1.9rem);
  display: flex;
  flex-wrap: wrap;
  align-items: flex-end;
  align-content: center;
  justify-content: center;
  gap: 0.7rem;
  min-height: calc(3 * var(--column) + 1.6rem);
  padding: 0.8rem 1rem;
  background: #e6dabd;
  box-shadow: inset 0 2px 5px rgb(80 55 20 / 0.18);
}

.slab {
  position: relative;
  display: grid;
  place-content: center;
  width: calc(var(--across) * var(--column));
  height: calc(var(--up) * var(--column));
  min-height: 0;
  padding: 0;
  border: 0;
  border-radius: 4px 3px 5px 2px;
  background:
    linear-gradient(90deg, var(--edge) 1px, transparent 0) left bottom / var(--column) 4px repeat-x,
    linear-gradient(rgb(255 255 255 / 0.22), transparent, rgb(0 0 0 / 0.14)),
    var(--face);
  box-shadow: inset 0 0 0 1.5px var(--edge), 0 3px 3px rgb(80 55 20 / 0.3);
  color: var(--number);
  font-weight: 700;
  line-height: 1;
  cursor: grab;
  touch-action: none;
  user-select: none;
}

/* A thin slab is hard to hit with a finger, so its target reaches a little beyond it. */
.slab::before { content: ""; position: absolute; inset: -0.35rem }
.slab:hover { filter: brightness(1.08) }

.slab.laid {
  background: rgb(80 55 20 / 0.08);
  box-shadow: inset 0 1px 3px rgb(80 55 20 / 0.3);
  color: #8d7d5e;
}

.slab.hinted { outline: 3px dashed #7a3fc4; outline-offset: 2px }
.slab[aria-pressed="true"] { outline: 3px solid var(--primary); outline-offset: 2px }

/* The workshop. Only its settings scroll, so the picture and the buttons stay in view. */

main.making { grid-template-rows: auto minmax(0, 1fr); height: 100dvh; min-height: 18rem }

.workshop { display: grid; grid-template: minmax(0, 1fr) / minmax(0, 1fr) 25rem }
.workshop form { display: grid; grid-template: minmax(0, 1fr) auto / minmax(0, 1fr); gap: 0; max-width: none }
.workshop footer { justify-content: end; margin: 0; padding: 0.5rem 1rem; border-top: 1px solid #d8c9a6 }
.workshop .news { flex: 1 0 100%; min-height: 0; font-size: 0.95rem }

.settings { display: grid; grid-auto-rows: max-content; gap: 0.75rem; padding: 0.75rem 1rem; overflow-y: auto; outline: 0 }
.pair, .trio { display: grid; grid-column: 1 / -1; gap: 0.5rem 0.6rem }
.pair { grid-template-columns: repeat(2, minmax(0, 1fr)) }
.trio { grid-template-columns: repeat(3, minmax(0, 1fr)) }

.part {
  --column: 1.15rem;
  display: grid;
  grid-template-columns: auto 1fr auto;
  align-items: center;
  gap: 0.3rem 0.75rem;
  padding-top: 0.6rem;
  border-top: 1px solid #d8c9a6;
}

.part > button { grid-area: 1 / 3 }
.part .slab { cursor: auto; touch-action: auto }

/* Where there's little room, the buttons give way, so that two digits can still be read. */
.stepper { display: grid; grid-template: 1fr auto / minmax(0, auto) minmax(1.5rem, 1fr) minmax(0, auto); align-items: end; gap: 2px }
.stepper span { grid-column: 1 / -1; font-size: 0.8rem }
.stepper input { width: 100%; min-width: 0; padding-inline: 0; text-align: center }
.stepper button { min-width: 0; max-width: 100%; touch-action: manipulation }

/* The help, and the link to share */

.help { width: min(36rem, 100vw - 2rem); background: var(--paper) }
.help h2 { font-size: 1.6rem; outline: 0 }
.help p { margin-block: 0.7rem; color: var(--ink) }
.help kbd { color: var(--ink) }
.help details { margin-bottom: 1rem }
dialog { overflow-wrap: anywhere }
.share input { width: 100% }

/* On a phone, the words move out of the picture and the bars fold into two rows. */

@media (max-width: 700px) {
  main > header { padding: 0.5rem 0.75rem 0.35rem; row-gap: 0.2rem }
  h1 { font-size: 1.35rem }
  main [role="tablist"] { order: 1; width: 100%; justify-content: space-between; gap: 0 }
  main > header [role="tab"] { flex: 0 1 2.5rem; min-width: 0; padding-inline: 0 }
  .yours { padding-inline: 0.75rem }
  .yours .buttons { flex-wrap: wrap; gap: 0.25rem }
  .yours .buttons > button { padding-inline: 0.5rem }

  .ford { grid-template-rows: auto 1fr }
  .stage { background: #a5cfdc }
  .stage canvas { position: static; display: block; height: 60vw }
  .stage hgroup { position: static; padding: 0.6rem 0.75rem 0 }
  .stage h2 { font-size: 1.35rem }
  .stage hgroup p { font-size: 0.9rem }

  /* The waiting donkey is out of the picture, so its weight is given in words. */
  .stage hgroup .donkey { display: block }

  main.making { min-height: 34rem }
  .workshop { grid-template: auto minmax(0, 1fr) / minmax(0, 1fr) }
  .workshop .stage hgroup { position: absolute }
  .workshop .stage canvas { max-height: 35dvh }

  .triumph { top: 0.4rem; right: 0.4rem; left: 0.4rem; padding-block: 0.3rem 0.8rem }
  .triumph .stars { font-size: 2rem }

  .yard { display: grid; grid-template-rows: auto 1fr }
  .toolbar { flex-direction: column; align-items: stretch; padding: 0.6rem 0.75rem }
  .news { flex: none; min-height: 2.6em; font-size: 0.95rem }
  .toolbar .buttons { flex-wrap: wrap; gap: 0.25rem }
  .toolbar .buttons > :last-child { flex: 1 }
  .toolbar button:not(.icon) { padding-inline: 0.5rem; white-space: nowrap }

  /* Carry on needs a second row. That's kept while a slab is in hand, so the pile doesn't jump. */
  .after-fall > .buttons { align-content: end; min-height: 4.25rem }
  @media (pointer: coarse) { .after-fall > .buttons { min-height: 5.75rem } }
  .toolbar.after-fall .sending { flex-basis: 100% }
  .after-fall .sending > button { flex: 1 }

  /* The largest piles shrink further, since a finger can't scroll the page by a slab. */
  .pile { --column: clamp(min(1.15rem, 350vw / var(--columns)), 260vw / var(--columns), 1.9rem) }
  .pile .slab { font-size: min(1em, var(--column)) }
}

/* A phone on its side has little height to spare. */
@media (max-height: 520px) and (max-width: 700px) {
  .stage canvas { max-height: 60svh }
}

@media (max-height: 520px) and (min-width: 701px) {
  main > header, .yours { padding-block: 0.15rem }
  .ford { grid-template-rows: minmax(12rem, 1fr) auto }
  .toolbar { min-height: 2.8rem; padding-block: 0.1rem }
  .news { font-size: 0.9rem }
  .pile { --column: 1rem; min-height: 0; padding-block: 0.4rem }
  .stage hgroup .tally { display: none }
  .stage hgroup { max-width: none; padding-block: 0.4rem }
  .stage h2 { font-size: 1.2rem }
  .stage hgroup p { font-size: 0.85rem }
}
