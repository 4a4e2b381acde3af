@import "stet/look";
@palette { color: #e8863a; gray: warm }

:root { --font-size: 14px; --font-heading: Georgia, "Times New Roman", serif; --panel: rgb(14 10 8 / 0.72); --damper: 5.8rem; }
html, body { margin: 0; height: 100%; overflow: hidden; background: black; }
main { color: #efe2d2; }
canvas { position: fixed; inset: 0; width: 100%; height: 100%; touch-action: none; cursor: crosshair; }
canvas:focus-visible { outline-offset: -3px; }

/* Words lie over the picture, and let the pointer through to it. */
header, aside, footer, .notice { position: fixed; pointer-events: none; text-shadow: 0 1px 4px black; }
header { top: 1.6rem; left: 1.4rem; width: clamp(9rem, 50vw - 50vh, 17rem); }
h1 { margin: 0 0 0.5rem; font-size: 1.55rem; font-weight: normal; line-height: 1.15; }
header p { margin: 0; color: #e9b983; }
header .key { margin-top: 0.5rem; color: #a9c8e8; }
.notice { inset: 40% 0 auto; text-align: center; }

.wood { --swatch: #c79a5f; }
.charcoal { --swatch: #e2542b; }
.ash { --swatch: #ddd8d2; }
.gas { --swatch: #6f86a3; }
aside { top: 1.9rem; right: 1.4rem; width: 9.5rem; font-variant-numeric: tabular-nums; }
.shares { display: flex; height: 5px; margin-bottom: 0.6rem; overflow: hidden; border-radius: 3px; background: var(--panel); }
.shares span { background: var(--swatch); }
aside dl { display: grid; gap: 0.1rem; margin: 0; grid-template-columns: 1fr; }
aside dl div { display: flex; justify-content: space-between; gap: 0.4rem; }
aside dt, aside dd { margin: 0; padding: 0; font-size: 0.85rem; line-height: 1.5; color: inherit; font-weight: normal; white-space: nowrap; }
aside dt::before { content: ""; display: inline-block; width: 0.5em; height: 0.5em; margin: 0 0.55em 0.1em 0; border-radius: 50%; background: var(--swatch, none); }
aside .part { opacity: 0.8; }
aside .total { margin-top: 0.2rem; padding-top: 0.2rem; border-top: 1px solid rgb(255 255 255 / 0.2); }

footer { inset: auto 0.4rem 0.6rem; display: grid; justify-items: center; gap: 0.35rem; }
/* The hint stops short of the bucket, which begins 26 of the picture's cells from the middle. */
.hint { max-width: min(72vh, 74vw); margin: 0; text-align: center; }
.bar { display: flex; flex-wrap: wrap; justify-content: center; gap: 0.35rem 0.6rem; }
.group { display: flex; padding: 0.2rem; border-radius: 0.75rem; background: var(--panel); pointer-events: auto; }
.group button, .group label { display: flex; flex-direction: column; align-items: center; justify-content: space-between; gap: 0.1rem; height: auto; margin: 0; padding: 0.35rem 0.4rem 0.2rem; font-size: 0.75rem; font-weight: normal; line-height: 1.4; color: inherit; }
.group svg { width: 1.25rem; height: 1.25rem; }
.group input { width: 100%; height: 1.25rem; min-height: 0; margin: 0; }
.group button[aria-pressed="true"] { color: #ffb765; background: rgb(232 134 58 / 0.2); }

/* The layouts below choose the width of each group. The longer names take more of it. */
.tools { box-sizing: content-box; width: var(--tools-width); }
.others { box-sizing: content-box; width: var(--others-width); }
.group.tools button { flex: auto; min-width: 0; padding-inline: 0; }
.group.others button { flex: auto; min-width: 0; padding-inline: 0.1rem; }
.others label { flex-shrink: 100; width: var(--damper); min-width: 3.8rem; }

/* A tooltip opens just where the hint is, and mustn't cover a refusal. */
main:has(.refusal) .floating-panel { visibility: hidden; }

/* THE LAYOUTS

   A window gets one layout from each of four lists. No query undoes another, so their order doesn't
   matter. The sizes here are pixels, at the usual 16 to a rem.

   Words    beside    the default
            above     no wider than 5:4

   Width    medium    the default
            narrow    up to 480 wide
            wide      from 896 wide

   Buttons  named     the default
            icons     up to 480 high,
                      or landscape and up to 832 wide,
                      or up to 608 by 688, and no thinner than 17:25

   Height   tall      the default
            squat     over 480 and up to 528 high, and up to 368 wide
            short     up to 480 high. That's also tiny up to 560 wide, and low up to 416 high

   The two groups of controls share a row if they fit, and otherwise take one each.

   Most edges come from keeping the controls off the bucket, which stage.view_for puts in the same
   place in the picture whatever the window. In a landscape one, the strip under the bucket is 14%
   of the height. In an upright one, it's 47% of the height, less 34% of the width. */

/* Words. At 5:4 there's too little wall beside the fire for them, so they go above it. */
@media (max-aspect-ratio: 5 / 4) {
  header { top: 0.8rem; left: 1rem; width: calc(100vw - 13rem); }
  h1 { font-size: 1.25rem; }
  aside { top: 1.1rem; right: 1rem; }
}

/* Width.
   Medium: the eight tools share the room of seven buttons, and the five other buttons that of four.
   Narrow: seven named buttons need 28.5rem, so they shrink from 30rem, where 13vw is their full
   size. The other controls have a row to themselves, as wide as the tools'.
   Wide: one row with all five at full size needs 54.8rem. */
:root { --named-button: 3.9rem; --tools-width: calc(7 * var(--button)); --others-width: calc(var(--damper) + 4 * var(--button)); }
@media (width <= 30rem) { :root { --named-button: 13vw; --others-width: var(--tools-width); } }
@media (width >= 56rem) { :root { --others-width: calc(var(--damper) + 5 * var(--button)); } }

/* Buttons. They give up their names in three kinds of window, where those would cover the bucket.
   - One named row is about 4rem high, and only fits under the bucket in a window over 30rem high.
   - It's 50.9rem wide, and a landscape window has no room for two.
   - Two rows are about 8rem high. They pass beside the bucket in a window over 38rem wide, and under
     it in one that's over 43rem high, or thinner than 17:25. */
:root { --button: var(--named-button); --icon-button: 2.4rem; }
@media (height <= 30rem),
  (width <= 52rem) and (orientation: landscape),
  (width <= 38rem) and (height <= 43rem) and (min-aspect-ratio: 17 / 25) {
  :root { --button: var(--icon-button); }
  footer { bottom: 0.2rem; }
  .group button, .group label { font-size: 0; gap: 0; }
}

/* Height. The look makes buttons 44 pixels high on a touch screen. In squat and low windows that
   would push them up over the bucket or the bars, so they keep a mouse's 2rem.

   Squat: at 17:25, two named rows need a window 33rem high, which is about 23rem wide. In a smaller
   one they only fit if they're pressed together. */
@media (width <= 23rem) and (30rem < height <= 33rem) {
  footer { bottom: 0.2rem; }
  .bar { row-gap: 0.1rem; }
  .group button { min-height: 2rem; }
}

/* Short: the fire needs the room that the title and the hint would take. */
@media (height <= 30rem) {
  .hint:not(.refusal), h1 { display: none; }

  /* Tiny: one row of icons needs 34.4rem. These are smaller, and two rows keep left of the bucket. */
  @media (width <= 35rem) {
    :root { --icon-button: 2.3rem; }
    .bar { justify-content: start; }
  }

  /* Low: a row of a finger's icons is 3.4rem high, which is about all that's under the bucket. */
  @media (height <= 26rem) {
    .group button { min-height: 2rem; }
  }
}
