@import "stet/look";
@palette { color: #4a7fd6 }

html, body { margin: 0; height: 100%; overflow: hidden; }

main { display: grid; grid-template: "top top" auto "bar bar" auto "picture side" minmax(0, 1fr) "tools tools" auto / minmax(0, 1fr) auto; height: 100dvh; background: #14132a; }
header { grid-area: top; }
footer { grid-area: tools; }
header, footer { display: flex; flex-wrap: wrap; align-items: center; gap: 0.4rem 0.75rem; padding: 0.45rem 1rem; }
h1 { margin: 0; font: italic 600 1.25rem Georgia, serif; color: #ffd9a0; }
select { width: auto; }

/* The figures have fixed widths, so that they don't jostle as they count. */
.figures { display: flex; flex-wrap: wrap; gap: 0.2rem 0.75rem; margin: 0 0 0 auto; font-size: 0.8rem; line-height: 1.25; }
.figures div { display: block; min-width: 4.6rem; }
.figures dt { font-size: 0.7rem; font-weight: 600; color: var(--tint, #c8c4e0); }
.figures dd { margin: 0; font-variant-numeric: tabular-nums; white-space: nowrap; }
.figures .water, .figures .air { min-width: 13rem; }
.water { --tint: #5cc4f4; }
.trapped { --tint: #ffb030; }

canvas { display: block; width: 100%; height: 100%; touch-action: none; cursor: crosshair; }
canvas.at-cloud { cursor: grab; }
canvas:focus-visible { outline-offset: -3px; }
canvas, #keys { grid-area: picture; }
#keys { display: none; place-self: start end; margin: 0.5rem; padding: 0.2rem 0.6rem; border-radius: 0.4rem; background: #14132acc; font-size: 0.8rem; pointer-events: none; }
canvas:focus-visible + #keys { display: block; }
.no-gpu { position: fixed; inset: 45% 1rem auto; text-align: center; }

/* The hint has a fixed height, so that choosing a tool doesn't resize the picture. */
.hint { display: flex; flex: 1 1 34rem; flex-direction: column; justify-content: center; height: 2.4rem; margin: 0; font-size: 0.85rem; line-height: 1.2; }

.challenge { grid-area: bar; display: flex; align-items: center; gap: 0.25rem 1.5rem; padding: 0.35rem 1rem; background: #24224a; line-height: 1.2; }
.terms { display: flex; gap: 0.1rem 1.5rem; margin: 0; }
.terms div { display: block; }
.terms dt { font-size: 0.7rem; font-weight: 600; color: #ffd9a0; }
.terms dd { margin: 0; font-variant-numeric: tabular-nums; white-space: nowrap; }

/* Only the latest refusal shows, over the sky, and a click goes through it. */
.toasts { --toasts-inset: 25% 0 auto 0; margin-inline: auto; }
.toasts, .toast { pointer-events: none; }
.toast + .toast, .toast button { display: none; }

@media (max-width: 700px) {
  header, footer { padding-inline: 0.5rem; gap: 0.4rem; }
  h1 { flex-basis: 100%; }
  .figures { margin: 0; font-size: 0.7rem; }
  .figures .water, .figures .air { min-width: 46%; }
  .segmented { flex-basis: 100%; }
  .segmented button { flex: 1; padding-inline: 0.25rem; }
  .hint { order: 1; height: 4rem; font-size: 0.8rem; }
  .challenge { padding-inline: 0.5rem; font-size: 0.8rem; }
}

/* A phone on its side has no height to spare for the title or the hint. */
@media (max-height: 500px) {
  header, footer { padding: 0.2rem 0.5rem; gap: 0.2rem 0.4rem; }
  h1, .hint, .segmented svg { display: none; }
  .figures { font-size: 0.7rem; }
  .figures div { min-width: 3.6rem; }
  .figures .water, .figures .air { min-width: 10rem; }
  .segmented { flex: 1 1 0; max-width: 24rem; }
  .segmented button { flex: 1; padding-inline: 0.25rem; }
  footer select { margin-left: auto; }
  .challenge { grid-area: side; width: 13rem; padding-inline: 0.5rem; font-size: 0.8rem; }
  .terms { flex-direction: column; }
}
