@import "stet/look";
@palette { color: #4a7fd6 }

html, body { margin: 0; height: 100%; overflow: hidden; }

main { display: grid; grid-template: auto minmax(0, 1fr) auto / minmax(0, 1fr); height: 100dvh; background: #14132a; }
header, footer { display: flex; flex-wrap: wrap; align-items: center; gap: 0.4rem 0.75rem; padding: 0.45rem 1rem; }
h1 { margin: 0; font: italic 600 1.25rem Georgia, serif; color: #ffd9a0; }
select { width: auto; }

canvas { display: block; width: 100%; height: 100%; touch-action: none; cursor: crosshair; }
canvas.at-cloud { cursor: grab; }
.no-gpu { position: fixed; inset: 45% 1rem auto; text-align: center; }

/* The hint has a fixed height, so that choosing a tool doesn't resize the picture. */
.hint { display: flex; flex: 1 1 20rem; align-items: center; height: 2.4rem; margin: 0; font-size: 0.85rem; line-height: 1.2; }

@media (max-width: 700px) {
  header, footer { padding-inline: 0.5rem; gap: 0.4rem; }
  h1 { flex-basis: 100%; }
  .segmented { flex-basis: 100%; }
  .segmented button { flex: 1; padding-inline: 0.25rem; }
  .hint { order: 1; height: 3.2rem; }
}
