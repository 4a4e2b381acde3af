@import "stet/look";
@palette { color: #e8863a; gray: warm }

:root { --font-size: 14px; --font-heading: Georgia, "Times New Roman", serif; --panel: rgb(14 10 8 / 0.72); --button: 3.9rem; --damper: 5.8rem; }
html, body { margin: 0; height: 100%; overflow: hidden; background: black; }
main { color: #efe2d2; }
canvas { position: fixed; inset: 0; width: 100%; height: 100%; touch-action: none; cursor: crosshair; }
canvas:focus-visible { outline-offset: -3px; }

/* Words lie over the picture, and let the pointer through to it. */
header, aside, footer, .notice { position: fixed; pointer-events: none; text-shadow: 0 1px 4px black; }
header { top: 1.6rem; left: 1.4rem; width: clamp(9rem, 50vw - 50vh, 17rem); }
h1 { margin: 0 0 0.5rem; font-size: 1.55rem; font-weight: normal; line-height: 1.15; }
header p { margin: 0; color: #e9b983; }
header .key { margin-top: 0.5rem; color: #a9c8e8; }
.notice { inset: 40% 0 auto; text-align: center; }

.wood { --swatch: #c79a5f; }
.charcoal { --swatch: #e2542b; }
.ash { --swatch: #ddd8d2; }
.gas { --swatch: #6f86a3; }
aside { top: 1.9rem; right: 1.4rem; width: 9.5rem; font-variant-numeric: tabular-nums; }
.shares { display: flex; height: 5px; margin-bottom: 0.6rem; overflow: hidden; border-radius: 3px; background: var(--panel); }
.shares span { background: var(--swatch); }
aside dl { display: grid; gap: 0.1rem; margin: 0; grid-template-columns: 1fr; }
aside dl div { display: flex; justify-content: space-between; gap: 0.4rem; }
aside dt, aside dd { margin: 0; padding: 0; font-size: 0.85rem; line-height: 1.5; color: inherit; font-weight: normal; white-space: nowrap; }
aside dt::before { content: ""; display: inline-block; width: 0.5em; height: 0.5em; margin: 0 0.55em 0.1em 0; border-radius: 50%; background: var(--swatch, none); }
aside .part { opacity: 0.8; }
aside .total { margin-top: 0.2rem; padding-top: 0.2rem; border-top: 1px solid rgb(255 255 255 / 0.2); }

footer { inset: auto 0.4rem 0.6rem; display: grid; justify-items: center; gap: 0.35rem; }
/* The hint stops short of the bucket, which begins 26 of the picture's cells from the middle. */
.hint { max-width: min(72vh, 74vw); margin: 0; text-align: center; }
.bar { display: flex; flex-wrap: wrap; justify-content: center; gap: 0.35rem 0.6rem; }
.group { display: flex; padding: 0.2rem; border-radius: 0.75rem; background: var(--panel); pointer-events: auto; }
.group button, .group label { display: flex; flex-direction: column; align-items: center; justify-content: space-between; gap: 0.1rem; height: auto; margin: 0; padding: 0.35rem 0.4rem 0.2rem; font-size: 0.75rem; font-weight: normal; line-height: 1.4; color: inherit; }
.group svg { width: 1.25rem; height: 1.25rem; }
.group input { width: 100%; height: 1.25rem; min-height: 0; margin: 0; }
.group button[aria-pressed="true"] { color: #ffb765; background: rgb(232 134 58 / 0.2); }

/* The eight tools share the width of seven buttons, and the other five that of four. The longer names take more of it. */
.tools { box-sizing: content-box; width: calc(7 * var(--button)); }
.others { box-sizing: content-box; width: calc(var(--damper) + 4 * var(--button)); }
.group.tools button { flex: auto; min-width: 0; padding-inline: 0; }
.group.others button { flex: auto; min-width: 0; padding-inline: 0.1rem; }
.others label { flex-shrink: 100; width: var(--damper); min-width: 3.8rem; }

/* A wide window has room for all five at full size, without a second row. */
@media (min-width: 56rem) { .others { width: calc(var(--damper) + 5 * var(--button)); } }

/* A tooltip opens just where the hint is, and mustn't cover a refusal. */
main:has(.refusal) .floating-panel { visibility: hidden; }

/* In a tall window there's no wall beside the fire, so the words go above it. */
@media (max-aspect-ratio: 5 / 4) {
  header { top: 0.8rem; left: 1rem; width: calc(100vw - 13rem); }
  h1 { font-size: 1.25rem; }
  aside { top: 1.1rem; right: 1rem; }
}

/* In a narrow one the other controls have a row to themselves, as wide as the tools'. */
@media (max-width: 30rem) {
  :root { --button: 13vw; }
  .others { width: calc(7 * var(--button)); }
}

/* In a small one, the tools have to fit on the hearthstone in one row. In a small square one, their names would push them up over the bucket. */
@media (max-height: 30rem) { .hint:not(.refusal), h1 { display: none; } }
@media (max-height: 30rem), (max-width: 52rem) and (orientation: landscape), (max-width: 38rem) and (max-height: 43rem) and (min-aspect-ratio: 17 / 25) {
  footer { bottom: 0.2rem; }
  :root { --button: 2.4rem; }
  .group button, .group label { font-size: 0; gap: 0; }
}

/* In a tiny one they take two rows anyway, which keep to the left of the bucket. */
@media (max-height: 30rem) and (max-width: 35rem) {
  :root { --button: 2.3rem; }
  .bar { justify-content: start; }
}

/* In a narrow one that's a little higher, two rows only just fit under the bucket. */
@media (max-width: 23rem) and (30rem < height <= 33rem) {
  footer { bottom: 0.2rem; }
  .bar { row-gap: 0.1rem; }
}

/* The look makes buttons taller on a touch screen. Here that would push them up over the bucket or the bars, so they're as a mouse has them. */
@media (max-height: 26rem), (max-width: 23rem) and (30rem < height <= 33rem) {
  .group button { min-height: 2rem; }
}
