@import "stet/look";

@palette { color: #e2ac55 }

:root {
  --font-heading: "Iowan Old Style", "Palatino Linotype", Palatino, Georgia, serif;
  --night: #1b1512;
  --shelf: #2c231d;
  --rule: #4a3c31;
  --ink: #f3e7d3;
  --faded: #bba88f;
  --brass: #e9b963;
  --harm: #ff9179;
}

body {
  color: var(--ink);
  background: radial-gradient(90rem 55rem at 0 35%, #4d3722, transparent 70%) no-repeat var(--night);
}

/* Layout

   Every window starts with one column, a small title, and the verdict below the wall. It then gets
   the blocks that are named in its row, and none of those sets what another in that row does. A wide
   window is 38rem or more across.

   Window                             Such as      Blocks
   Wide landscape, over 45rem high    1280 by 800  Overlay, Two columns (tall)
   Wide landscape, over 30rem high    1280 by 640  Overlay, Two columns (short)
   Wide landscape, up to 30rem high   844 by 340   Overlay, Two columns (very short), Tight
   Narrow landscape, over 30rem high  607 by 568   Overlay
   Narrow landscape, up to 30rem      568 by 320   Overlay, Tight
   Wide and upright                   768 by 950   Overlay, Tight, Upright
   Narrow and upright                 375 by 553   Tight, Upright
*/

.game {
  display: grid;
  grid-template-columns: minmax(0, clamp(18.5rem, 100svh - 12rem, 42rem));
  gap: 0.8rem 3vw;
  place-content: start center;
  min-height: 100dvh;
  padding: 0.75rem;
  color: var(--ink);
  background: none;
}

h1 {
  font: 600 1.35rem/1.1 var(--font-heading);

  em { color: var(--brass); font-weight: 400 }
}

.advice {
  min-height: 2lh;
  color: var(--faded);
  scroll-margin-top: 0.5rem;

  b { color: var(--ink) }
}

/* The stage holds the wall and the verdict. */
.stage {
  align-self: start;
  overflow: hidden;
  border-radius: 6px;
}

#wall {
  display: block;
  width: min(100%, 100dvh - 1.5rem);
  height: auto;
  margin-inline: auto;
  border-radius: inherit;
  background: #b9a48f;
  outline-offset: -3px;
  cursor: none;
  touch-action: none;
  user-select: none;
}

/* Overlay: the verdict lies over the wall, unless that's so small that it would be hidden. They share
   a cell, so the stage grows if the verdict is the taller. */
@media (width >= 38rem), (orientation: landscape) {
  .stage { display: grid; grid-template-columns: minmax(0, 1fr) }
  .stage > * { grid-area: 1 / 1 }
  .stage > [role="status"] { place-self: end center; width: min(25rem, 96%); margin-bottom: 7% }
}

/* Two columns: the wall stands beside the rest. */
@media (orientation: landscape) and (width >= 38rem) {
  .game {
    grid-template-columns: min(100dvh - 2.5rem, 97vw - 24.5rem, 64rem) 21rem;
    align-content: center;
    padding: 1.25rem;
  }

  .stage {
    position: sticky;
    top: 1.25rem;
    grid-area: 1 / 1 / span 6;
    box-shadow: 0 1rem 3rem #0009;
  }

  /* Tall */
  @media (height > 45rem) {
    h1 { font-size: 2.7rem }
    h1 em { display: block; font-size: 0.62em }
    .advice { min-height: 3lh }
  }

  /* Short: a laptop's window should still show the buttons at the bottom. */
  @media (30rem < height <= 45rem) {
    .game { row-gap: 0.5rem }
    h1 { font-size: 2rem }
    h1 em { display: block; font-size: 0.62em }
    .rooms .swatch { height: 0.4rem }
  }

  /* Very short */
  @media (height <= 30rem) {
    .rooms .swatch { height: 0.4rem }
  }
}

/* Tight: where the page may have to scroll, the advice, the wall, the tools and the clock fit in one
   view. */
@media (orientation: portrait), (height <= 30rem) {
  .game { row-gap: 0.5rem }
  h1, .advice { margin: 0 }
  #paste { order: -1 }
}

/* Upright: the wall gives up a fifth at most. The 16rem leaves room for four lines of advice. */
@media (orientation: portrait) {
  #wall { max-width: max(80%, 100svh - 16rem) }
}

/* The footer */

.game > footer {
  display: flex;
  flex-wrap: wrap;
  align-items: end;
  justify-content: space-between;
  container-type: inline-size;

  /* All four buttons share one row, to keep the page short. */
  button { gap: 0.2rem; padding-inline: 0.15rem; color: var(--faded); font-size: 0.78rem }
  button[aria-checked="true"] { color: var(--brass) }

  @container (width < 20.5rem) {
    button:not([role="switch"]) svg { display: none }
  }
}

/* Tools and rooms */

.toolbox, .rooms {
  display: grid;
  gap: 0.5rem;
  align-self: start;

  button {
    display: grid;
    gap: 0;
    justify-content: stretch;
    justify-items: center;
    overflow: hidden;
    border: 1px solid var(--rule);
    border-radius: 8px;
    background: var(--shelf);
  }

  button:enabled:hover { border-color: var(--faded) }
  button:disabled { opacity: 0.45 }
  b { font-weight: 600 }
}

.toolbox {
  grid-template-columns: 1fr 1.45fr 1fr 1fr;

  button { padding: 0.55rem 0 0.4rem }
  button[aria-pressed="true"] { color: var(--night); border-color: var(--brass); background: var(--brass) }
  svg { width: 1.3rem; height: 1.3rem }
  small { color: inherit; font-size: 0.72rem; opacity: 0.8 }
}

.rooms {
  grid-template-columns: repeat(4, 1fr);
  gap: 0.25rem;
  font-size: 0.78rem;

  button { align-content: start; padding: 0 0 0.1rem; line-height: 1.1 }
  button[aria-pressed="true"] { border-color: var(--brass); box-shadow: 0 0 0 1px var(--brass) }
}

.best { font-size: 0.72rem; text-align: center; white-space: normal }
.stars { color: var(--brass) }
.time { color: var(--faded); white-space: nowrap }
.swatch { width: 100%; height: 0.9rem; margin-bottom: 0.15rem }
.swatch-box_room { background: repeating-linear-gradient(90deg, #e9dfc4 0 10px, #8fb09a 0 16px) }
.swatch-nursery { background: radial-gradient(#f4d880 2px, #8fb7cf 3px) center / 14px 14px }
.swatch-hallway { background: radial-gradient(#c4745a 7px, #edd3b0 8px, #c4745a 9px) center / 16px 22px }
.swatch-kitchen { background: radial-gradient(#edc43c 4px, #d5d9d0 5px 11px, #5d83b3 12px) center / 20px 20px }
.swatch-ballroom { background: radial-gradient(circle at bottom, #529b95 8px, #d2b06a 10px, #3f8886 11px) center / 20px 11px }
.swatch-library { background: repeating-conic-gradient(from 45deg, #688a60 0 25%, #82a074 0 50%) center / 16px 16px }
.swatch-attic { background: radial-gradient(#dca63e 1px, #f6ecdf 2px 4px, #d9aaa6 5px) center / 17px 15px }
.swatch-porch { background: repeating-linear-gradient(90deg, #aab56e 0 11px, #6f8a4c 0 13px) }
.swatch-pantry { background: radial-gradient(#bd4a3e 2px, #dbb765 3px) center / 15px 15px }
.swatch-landing { background: radial-gradient(2px 4px, #e3bcc6 90%, #b08aa6) center / 13px 17px }
.swatch-study { background: repeating-conic-gradient(from 45deg, #b0605e 0 25%, #c98470 0 50%) center / 12px 18px }
.swatch-gallery { background: radial-gradient(#9da796 3px, #d6ca96 4px 5px, #9da796 6px) center / 19px 19px }

/* Gauges */

.gauges {
  display: grid;
  gap: 0.8rem;
  align-self: start;
  color: var(--faded);
  font-variant-numeric: lining-nums tabular-nums;

  strong { color: var(--ink); font-family: var(--font-heading); font-size: 1.6rem; line-height: 1.2 }
  small { color: inherit }
  .creased { color: var(--harm); font-weight: 600 }
}

.bar {
  display: flex;
  height: 0.6rem;
  margin-block: 0.25rem;
  border-radius: 1rem;
  background: #0007;

  i { border-radius: inherit; background: #b7d9dc; box-shadow: inset 0 0 0 1px var(--night) }
  #paste & i { background: var(--brass) }
}

/* The verdict */

.verdict {
  display: grid;
  gap: 0.6rem;
  justify-items: center;
  margin: 0.8rem auto 0;
  padding: 1.1rem 0.75rem;
  color: #35261b;
  border-radius: 4px;
  outline: 1px solid #c9ab72;
  outline-offset: -6px;
  background: #faf2e0;
  box-shadow: 0.8rem 0.4rem 1.4rem #1c121880;
  animation: arrive backwards; /* verdict.stet times this, since its buttons wait for it. */

  h2 { font: italic 600 1.7rem/1.1 var(--font-heading) }
  ul { display: grid; grid-template-columns: repeat(3, 1fr); width: 100%; margin: 0; padding: 0 }
  li { display: grid; justify-items: center; margin: 0 }
  svg { width: 2.2rem; height: 2.2rem; color: #b9a585; stroke-width: 1.2 }
  button:not(.primary) { background: #eadcbe }
  .earned svg { color: #a8761f; fill: var(--brass) }
}

@keyframes arrive {
  from { opacity: 0 }
}

/* Help */

.help {
  width: 52rem;
  max-width: calc(100% - 2rem);
  background: var(--shelf);

  h2 { outline: none }
  h3 { margin-top: 0.4rem }
  li + li { margin-top: 0.2rem }
  dl { display: grid; grid-template-columns: repeat(auto-fit, minmax(min(7.5rem, 40%), 1fr)); gap: 0 2rem }
}
