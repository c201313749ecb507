@import "stet/look";

@palette { color: #e8893a; gray: cool }

:root {
  --font-size: 14px;
  --spacing: 3.5px;
  --font-heading: "Iowan Old Style", "Palatino Linotype", Palatino, Georgia, serif;
}

html, body { height: 100%; overflow: hidden; }

main { display: grid; grid-template-columns: minmax(0, 1fr) 310px; height: 100dvh; background: #10191c; }

/* The wall */

.wall { position: relative; overflow: hidden; }
.wall.dropping canvas { opacity: 0.6; }
.wall canvas { position: absolute; inset: 0; width: 100%; height: 100%; touch-action: none; cursor: crosshair; }
.wall canvas.looking { cursor: grab; }
.wall .no-gpu { position: absolute; inset: 45% 1rem auto; text-align: center; }

.ticker { position: absolute; right: 14px; bottom: 8px; margin: 0; display: flex; font-size: 13px; font-variant-numeric: tabular-nums; color: #d9cdb4; pointer-events: none; mask-image: linear-gradient(to left, black 30%, transparent 330px); }
.ticker span { width: 36px; text-align: center; }
.ticker span:last-child::before { content: "peg "; font-weight: 400; }
.ticker span:last-child { width: 62px; color: #ffb066; font-weight: 600; }

/* captions.stet sets the font's size and the padding, and finds room by them. Add nothing here that takes more. */
.peg-number { position: absolute; translate: -50% -50%; border-radius: 8px; color: #d9cdb4; background: #10191cc0; pointer-events: none; }
.peg-number.current { z-index: 1; font-weight: 700; color: #1c1004; background: #ffa552; }

.trouble { margin: 0; padding: 8px 12px; border: 1px solid #e8893a; border-radius: var(--radius); font-size: 13px; color: #ffc58f; background: #2a1a0c; }
.wall .trouble { position: absolute; inset: 1rem 1rem auto; z-index: 2; width: fit-content; margin-inline: auto; pointer-events: none; }

.toasts { --toasts-inset: auto auto 1rem 1rem; display: flex; flex-direction: column; overflow: hidden auto; overflow-wrap: anywhere; scrollbar-width: thin; scroll-padding-block: 72px; pointer-events: auto; }
.toast { flex: none; }

/* An offer has a second button. The newest and the oldest stay put, and the rest scroll between. */
.toast:nth-last-child(1 of :has(button ~ button)) { position: sticky; bottom: 0; z-index: 1; order: 1; }
.toast:nth-child(1 of :has(button ~ button)) { position: sticky; top: 0; z-index: 1; order: -1; }

/* The panel */

aside { display: flex; flex-direction: column; min-height: 0; padding-top: 12px; border-left: 1px solid #ffffff14; }
aside > header { display: flex; align-items: center; justify-content: space-between; }
aside > header, .modes { flex: none; margin: 0 18px; }
.modes { display: flex; gap: 8px; align-items: center; }
.modes > [role="tablist"] { flex: 1; margin: 0; }
aside > [role="tabpanel"] { display: flex; flex: 1; flex-direction: column; gap: 11px; min-height: 0; margin: 0; padding: 12px 18px; overflow-y: auto; }
aside section { display: grid; gap: 7px; }
aside h1 { margin: 0; font-size: 22px; font-weight: 500; color: #f6ead2; }
aside h2 { margin: 0; font: 600 11px var(--font-sans); letter-spacing: 0.1em; text-transform: uppercase; color: var(--muted-foreground); }
aside p { margin: 0; font-size: 13px; line-height: 1.35; color: var(--muted-foreground); }

.figures { display: grid; grid-template-columns: 1fr 1.3fr 0.8fr; margin: 0; }
.figures dt { font-size: 11px; color: var(--muted-foreground); }
.figures dd { margin: 0; font-size: 19px; font-variant-numeric: tabular-nums; color: #f6ead2; }

/* This keeps its height, so that the controls under it don't jump when the thread halts. */
.report { display: flex; gap: 8px; align-items: center; justify-content: space-between; height: 36px; }
.report button { flex: none; }

.controls { display: flex; gap: 6px; align-items: center; }
.controls > .segmented, .controls > select, .segmented > button { flex: 1; min-width: 0; }
.segmented > button { padding-inline: 4px; }

.chips { display: grid; grid-template-columns: repeat(3, 1fr); gap: 4px; }
.chips button { min-width: 0; min-height: 28px; padding: 0 4px; font-size: 13px; }
.chips button[aria-pressed="true"] { color: #ffc58f; border-color: #e8893a; background: #e8893a22; }

/* The four brushes share the first row, and the other five tools the second. */
.tools { display: flex; flex-wrap: wrap; }
.tools button { flex: 1 0 17%; flex-direction: column; gap: 2px; height: 46px; font-size: 12px; }
.tools button:nth-child(-n + 4) { flex-basis: 22%; }
.hint { height: 36px; }

.heading { display: flex; gap: 8px; align-items: center; font-size: 13px; }
.heading h2 { flex: 1; }

.dyes button { width: 24px; height: 24px; min-height: 0; padding: 0; border-radius: 50%; box-shadow: inset 0 0 0 1px #ffffff30; }
.dyes button[aria-pressed="true"] { box-shadow: 0 0 0 2px #10191c, 0 0 0 3.5px #e8893a; }

.slider { display: grid; grid-template-columns: 72px minmax(0, 1fr); align-items: center; font-size: 13px; color: var(--muted-foreground); }
.slider span { text-align: start; }

/* The guide */

.step { justify-content: space-between; }
.step div { display: grid; text-align: center; font-variant-numeric: tabular-nums; }
.step strong { font-size: 28px; font-weight: 500; line-height: 1.2; color: #ffc58f; }
.step small { color: var(--muted-foreground); }

#sequence { flex: 1; min-height: 104px; overflow-y: auto; border-block: 1px solid #ffffff14; }
.numbers { display: grid; grid-template-columns: repeat(8, 1fr); height: 26px; }
.numbers button { min-height: 0; padding: 0; justify-content: center; text-align: center; font-size: 13px; font-variant-numeric: tabular-nums; color: #f6ead2; }
.numbers button.done { color: var(--muted-foreground); }
.numbers button[aria-pressed="true"] { font-weight: 700; color: #1c1004; background: #ffa552; }

.downloads button { flex: 1; }

/* The shelf */

dialog.shelf { display: flex; flex-direction: column; gap: 12px; width: min(360px, 100vw); max-width: none; padding: 12px 18px; background: #10191c; }
.shelf > * { flex: none; margin: 0; }
.shelf > header { display: flex; align-items: center; justify-content: space-between; }
.shelf h2 { margin: 0; font-size: 22px; font-weight: 500; color: #f6ead2; }
.shelf form input { flex: 1; min-width: 0; }
.shelf p { font-size: 13px; overflow-wrap: anywhere; }
.shelf ul { flex: 1 0 80px; padding: 0; list-style: none; overflow-y: auto; }
.shelf li { display: flex; gap: 4px; align-items: center; margin: 0; border-top: 1px solid #ffffff14; }
.kept { display: flex; flex: 1; gap: 12px; align-items: center; justify-content: start; min-width: 0; height: auto; padding: 8px 0; text-align: start; white-space: normal; }
.kept img { flex: none; border-radius: 6px; }
.kept span { display: grid; overflow-wrap: anywhere; }
.kept strong { font-size: 15px; font-weight: 500; color: #f6ead2; }
.kept small:not(.danger) { color: var(--muted-foreground); font-variant-numeric: tabular-nums; }

@media (max-width: 720px) and (orientation: portrait) {
  main { grid-template: minmax(0, 62fr) minmax(0, 38fr) / minmax(0, 1fr); }
  aside { border-left: 0; }

  /* The guide's list fits in the panel along with the step, and no toast covers it. */
  #sequence { min-height: clamp(56px, 38dvh - 170px, 104px); }
  .toasts { --toasts-inset: 1rem auto auto 1rem; }
  .at-shelf .toasts { --toasts-inset: auto auto 1rem 1rem; }

  .wall .trouble { inset: auto 1rem 1.5rem; }
  .ticker { bottom: 0; mask-image: linear-gradient(to left, black 30%, transparent 220px); }
}
