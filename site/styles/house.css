/* The page's frame, and the screens before the heap. */
:root {
  --font-heading: "Iowan Old Style", "Palatino Linotype", Palatino, Georgia, "Liberation Serif", serif;
  --gold: #e2ac45;
  --paper: #ecdcb6;
  --ink: #38261a;
  --panel-gap: 20px;
  background: #17100f;

  /* The bench may need a scrollbar where the dance doesn't, which would shrink its bones. */
  scrollbar-gutter: stable;
}

body { background: radial-gradient(120% 720px at 50% 0%, #33191a, #17100f 80%) no-repeat; }

/* The two panels and the controls below them fit in the window's height. Their size goes by svh,
   which stays the same when a phone's or a tablet's address bar slides away. */
.house {
  box-sizing: content-box;
  max-width: clamp(860px, (100svh - 235px) * 2.56, 1560px);
  min-height: 100dvh;
  margin-inline: auto;
  padding-inline: 24px;
  background: none;
}
.house > header { display: flex; align-items: center; gap: 4px; min-height: 68px; }
.house > main { padding-bottom: 20px; }

h1, h2, h3 { margin-block: 0; font-family: var(--font-heading); letter-spacing: 0; }
h1 { margin-inline-end: auto; font-size: 1.75rem; color: var(--gold); }

.panels { display: grid; grid-template-columns: 1fr 1fr; gap: var(--panel-gap); }
.panels > * { min-width: 0; }
main [tabindex="-1"]:is(div, svg, h2) { outline: none; }
.panels.foyer { margin-top: max(0px, 50dvh - 350px); }
.foyer .theater { align-self: center; }
.panels.solo { grid-template-columns: calc(50% - var(--panel-gap) / 2); justify-content: center; }

.paper {
  color-scheme: light;
  color: var(--ink);
  background: radial-gradient(ellipse at 50% 45%, #f5e9cb, var(--paper) 65%, #dcc595);
  border-radius: 10px;
  box-shadow: 0 14px 40px #0009;
}

button.primary { background: var(--gold); color: #2a1708; }
button.big { min-height: 46px; padding-inline: 26px; font-size: 1.05rem; font-weight: 600; }

.playbill {
  display: grid;
  align-content: center;
  justify-items: center;
  gap: 20px;
  padding: 32px clamp(24px, 9%, 72px);
  outline: 3px double #38261a66;
  outline-offset: -14px;
}
.playbill h2 { font-size: clamp(1.6rem, 2.7vw, 2.4rem); line-height: 1.1; text-align: center; }
.playbill ol { display: grid; gap: 10px; margin: 0; padding-left: 1.4em; font: 1.15rem/1.35 var(--font-heading); }
.playbill strong, .playbill ::marker { color: #962429; font-weight: 700; }
.playbill p { margin: 0; font: italic 1rem var(--font-heading); text-align: center; }
.playbill .segmented { background: #38261a1a; }
.playbill .segmented button { color: var(--ink); }
.playbill button.primary { background: #962429; color: #fff6e0; }

.fuse { height: 5px; border-radius: 3px; background: #fff2; }
.fuse div { height: 100%; margin-inline: auto; border-radius: inherit; background: var(--gold); }
.billing { text-align: center; }
.billing h2 { font-size: 1.7rem; }
.billing p { font-size: 1rem; }

@media (max-width: 760px) {
  :root { --panel-gap: 10px; }
  .house { padding-inline: 10px; }
  .house > header { min-height: 52px; }
  h1 { font-size: 1.2rem; }
  .house > header button { padding-inline: 8px; }
  .panels.foyer { grid-template-columns: 1fr minmax(0, 340px); margin-top: 0; }
  .playbill { gap: 16px; padding: 28px 24px; }
  .playbill ol { font-size: 1.05rem; }
}

/* A drill's longer heading and its third button mustn't make the header taller. */
@media (max-width: 900px) {
  header:has(.stop) h1 { font-size: clamp(0.9rem, 4vw, 1.5rem); line-height: 1.15; }
}

@media (max-width: 560px) {
  header:has(.stop) .label { position: absolute; width: 1px; overflow: hidden; clip-path: inset(50%); }
  .stop svg { display: none; }
}

@media (max-width: 760px) and (orientation: portrait) {
  .panels, .panels.solo, .panels.foyer { grid-template-columns: 1fr; }

  /* The heap and the chart both fit below the header, and the dance is at their scale. Each is 1.28
     times as wide as it's high. */
  .panels:not(.foyer, .duet) { max-width: calc((100svh - 52px - var(--panel-gap)) / 2 * 1.28); margin-inline: auto; }
}

/* However low the window is, a stage and its timer fit below the header. */
@media (orientation: landscape) {
  .panels:not(.foyer) { max-width: calc((100svh - 96px) * 2.56 + var(--panel-gap)); margin-inline: auto; }
}
