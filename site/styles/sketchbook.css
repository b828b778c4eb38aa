/* The sketchbook's dialog. */
dialog.sketchbook { width: min(940px, 100vw - 16px); max-width: none; background: #221816; }
.sketchbook > :is(header, footer) { display: flex; flex-wrap: wrap; align-items: center; justify-content: space-between; gap: 8px; }
.sketchbook h2 { font-size: 1.7rem; color: var(--gold); }
.sketchbook h3 { margin-block: 18px 8px; font-size: 1.3rem; color: var(--gold); }
.sketchbook .damage { margin-block: 12px; padding: 10px 16px; border: 1px solid var(--gold); border-radius: 10px; }
.sketchbook .marks { grid-template-columns: repeat(auto-fit, minmax(200px, 1fr)); margin-top: 12px; }
.sketchbook .gauge { margin-top: 8px; }

.habits { display: grid; grid-template-columns: repeat(auto-fit, minmax(min(280px, 100%), 1fr)); gap: 20px; margin-block: 16px; }
.slips { display: grid; grid-template-columns: auto 1fr; align-items: center; gap: 0 14px; margin: 0; }
.slips :is(dt, dd) { margin: 0; }
.slips dt { font: 700 1rem/1.2 var(--font-heading); color: var(--foreground); }
.slips .moves { grid-column: 2; display: flex; flex-wrap: wrap; align-items: center; gap: 0 10px; margin-bottom: 8px; font-size: 0.85rem; color: var(--muted-foreground); }
.moves strong { padding-inline: 8px; border-radius: 10px; color: #17100f; }
.habit-caricature { background: #f07fae; }
.habit-toned_down { background: #b4c3c5; }
.sketchbook .paper { margin: 0; padding: 12px; text-align: center; box-shadow: none; }
.minds-eye { display: grid; align-content: center; gap: 8px; }
.minds-eye figcaption { color: inherit; font: italic 1rem var(--font-heading); }

.portrait { --bone: #fffaf0; --bone-shade: #cdbb98; display: block; width: 100%; height: 220px; }
.minds-eye .portrait { height: min(290px, 56vw); }
.portrait .truth { --bone: #555; --bone-shade: #555; --bone-edge: #555; opacity: 0.35; filter: grayscale(1); }

.sketches { display: grid; grid-template-columns: repeat(auto-fill, minmax(140px, 1fr)); gap: 10px; margin: 0 0 12px; padding: 0; list-style: none; }
.sketches li { display: grid; align-content: start; font: 0.9rem/1.3 var(--font-heading); }
.sketches .portrait { height: 92px; margin-bottom: 4px; }

.shelf > p { margin: -4px 0 10px; }
.drills { display: grid; grid-template-columns: repeat(4, 1fr); gap: 10px; margin: 0; padding: 0; list-style: none; }
.drills > li { display: grid; grid-template-columns: 1fr auto; align-content: start; align-items: center; gap: 8px 4px; margin: 0; padding: 10px 12px; border-radius: 10px; background: #ffffff0d; }
.drills h4 { margin: 0; font: 700 1.05rem/1.1 var(--font-heading); }
.drills button { min-height: 34px; border: 1px solid var(--gold); background: none; color: var(--gold); }
.drills button:hover { background: var(--gold); color: #2a1708; }
.drills :is(ol, p) { grid-column: 1 / -1; display: grid; gap: 3px; margin: 0; padding: 0; list-style: none; font-size: 0.9rem; }
.drills ol li { position: relative; isolation: isolate; margin: 0; padding: 1px 6px; border-radius: 3px; background: #0003; font-variant-numeric: tabular-nums; }
.drills ol span { position: absolute; z-index: -1; inset: 0 auto 0 0; border-radius: inherit; background: #e2ac4540; }

@media (max-width: 760px) {
  .drills { grid-template-columns: 1fr 1fr; gap: 8px; }
  .drills > li { padding: 8px; }
}

@media (max-width: 370px) {
  dialog.sketchbook { padding-inline: 10px; }
  .drills { grid-template-columns: 1fr; }
}
