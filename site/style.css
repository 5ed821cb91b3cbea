@import "stet/look";
@palette { color: #4a7fd6 }

html, body { margin: 0; height: 100%; overflow: hidden; }

main { display: grid; grid-template: "top top" auto "bar bar" auto "picture side" minmax(0, 1fr) "tools tools" auto / minmax(0, 1fr) auto; height: 100dvh; background: #14132a; }
header { grid-area: top; }
footer { grid-area: tools; }
header, footer { display: flex; flex-wrap: wrap; align-items: center; gap: 0.4rem 0.75rem; padding: 0.45rem 1rem; }
header { column-gap: 0.4rem; }
h1 { margin: 0; font: italic 600 1.25rem Georgia, serif; color: #ffd9a0; }
select { width: auto; }

/* The figures have fixed widths, so that they don't jostle as they count. */
.figures { display: flex; flex-wrap: wrap; gap: 0.2rem 0.75rem; margin: 0 0 0 auto; font-size: 0.8rem; line-height: 1.25; }
.figures div { display: block; min-width: 4.6rem; }
.figures dt { font-size: 0.7rem; font-weight: 600; color: var(--tint, #c8c4e0); }
.figures dd { margin: 0; font-variant-numeric: tabular-nums; white-space: nowrap; }
.figures .water, .figures .air { min-width: 13rem; }
.water { --tint: #5cc4f4; }
.trapped { --tint: #ffb030; }

canvas { display: block; width: 100%; height: 100%; touch-action: none; cursor: crosshair; }
canvas.at-cloud { cursor: grab; }
canvas.locked { cursor: not-allowed; }
canvas:focus-visible { outline-offset: -3px; }
canvas, #keys, .labels { grid-area: picture; }
#keys { display: none; place-self: start end; margin: 0.5rem; padding: 0.2rem 0.6rem; border-radius: 0.4rem; background: #14132acc; font-size: 0.8rem; pointer-events: none; }
canvas:focus-visible + #keys { display: block; }
.no-gpu { position: fixed; inset: 45% 1rem auto; text-align: center; }

/* The hint has a fixed height, so that choosing a tool doesn't resize the picture. */
.hint { display: flex; flex: 1 1 34rem; flex-direction: column; justify-content: center; height: 2.4rem; margin: 0; font-size: 0.85rem; line-height: 1.2; }

/* The bar's size never changes, since that would move the picture under a stroke. */
.challenge { grid-area: bar; display: grid; grid-template-columns: auto auto minmax(0, 1fr); align-items: center; gap: 0 1rem; padding: 0.3rem 1rem; background: #24224a; line-height: 1.2; }
.challenge button { width: 5.5rem; }
.terms { display: flex; gap: 0.1rem 1.5rem; margin: 0; }
.terms .kit { min-width: 10rem; }
.terms div { display: block; }
.terms dt { font-size: 0.7rem; font-weight: 600; color: #ffd9a0; }
.terms dd { margin: 0; font-variant-numeric: tabular-nums; white-space: nowrap; }
.report { display: grid; align-content: center; height: 2.5rem; }
.report p { display: grid; margin: 0; }
.report strong { display: flex; align-items: center; gap: 0.3em; font-size: 1.25em; font-variant-numeric: tabular-nums; }
.report span { font-size: 0.9em; }
.challenge.won { background: linear-gradient(100deg, #ffe9a8, #ffc24a); color: #2a1c04; }
.challenge.won dt { color: #6b4400; }

/* Each label stands on a stem, above the street. */
.labels { position: relative; overflow: hidden; margin: 0; padding: 0; list-style: none; font-size: clamp(0.65rem, 1.8vmin, 1rem); pointer-events: none; }
.labels li { position: absolute; margin: 0; translate: -50% -100%; background: linear-gradient(#fff 0 0) center / 2px 100% no-repeat; }
.labels span { display: block; min-width: 1.2em; padding-inline: 0.3em; border-radius: 0.6em; background: #c42b3c; outline: 1px solid #fff; color: #fff; font-weight: 700; line-height: 1.15; text-align: center; }

/* The bar keeps room for a refusal, so that one covers nothing and moves nothing. */
.refusal { grid-column: 1 / -1; display: flex; align-items: center; height: 1lh; margin: 0; font-size: 0.85em; }
.refusal span { padding-inline: 0.4em; border-radius: 0.3em; background: #c42b3c; color: #fff; }

@media (min-width: 1150px) and (min-height: 501px) {
  .challenge { grid-template-columns: auto auto minmax(0, 1fr) 26rem; }
  .refusal { grid-column: auto; justify-content: end; font-size: 1em; }
  .refusal span { padding-block: 0.3em; }
}

@media (max-width: 700px) {
  header, footer { padding-inline: 0.5rem; gap: 0.4rem; }
  h1 { flex-basis: 100%; }
  header select { flex: 1 1 0; min-width: 0; max-width: max-content; }
  .figures { flex-basis: 100%; margin: 0; font-size: 0.7rem; }
  .figures .water, .figures .air { min-width: 46%; }
  .segmented { flex-basis: 100%; }
  .segmented button { flex: 1; padding-inline: 0.25rem; }
  .hint { order: 1; height: 4rem; font-size: 0.8rem; }
  main:has(.challenge) h1 { display: none; }
}

@media (max-width: 780px), (max-height: 500px) {
  .challenge { grid-template-columns: auto minmax(0, 1fr); gap: 0 0.6rem; padding: 0.2rem 0.5rem; font-size: 0.8rem; }
  .refusal { font-size: 0.75rem; }
  .terms { grid-column: span 2; flex-direction: column; }
  .terms div { display: flex; align-items: baseline; }
  .terms dt { flex: 0 0 3rem; }
}

/* A phone on its side has no height to spare for the title or the hint. */
@media (max-height: 500px) {
  header, footer { padding: 0.2rem 0.5rem; gap: 0.2rem 0.4rem; }
  h1, .hint, .segmented svg { display: none; }
  .figures { font-size: 0.7rem; }
  .figures div { min-width: 3.6rem; }
  .figures .water, .figures .air { min-width: 10rem; }
  .segmented { flex: 1 1 0; max-width: 24rem; }
  .segmented button { flex: 1; padding-inline: 0.25rem; }
  footer select { margin-left: auto; }
  .challenge { grid-area: side; grid-template-columns: minmax(0, 1fr); align-content: center; row-gap: 0.2rem; width: 15rem; }
  .terms { grid-column: auto; }
  .refusal { height: 2lh; }
}
