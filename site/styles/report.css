/* The score, and the small charts that go with it. */
.report {
  display: grid;
  grid-template-columns: 1fr 1fr;
  align-items: start;
  gap: var(--panel-gap);
  margin-top: 18px;
}
.report > * { min-width: 0; }
.findings h2 { font-size: clamp(1.5rem, 2.5vw, 2.1rem); line-height: 1.15; color: var(--gold); }
.remarks { margin: 8px 0 16px; padding: 0; list-style: none; font: 1.15rem/1.4 var(--font-heading); }

.marks { display: grid; grid-template-columns: 1fr 1fr; gap: 10px; margin: 0; }
.marks > div { padding: 12px 16px; border-radius: 10px; background: #ffffff0d; }
.marks .whole-row { grid-column: 1 / -1; }
.marks dt { font-size: 0.78rem; letter-spacing: 0.08em; text-transform: uppercase; color: var(--gold); }
.marks dd { margin: 0; color: var(--muted-foreground); }
.marks .mark { font: 700 1.7rem/1.3 var(--font-heading); color: var(--foreground); }
.marks .first-score { margin-top: 4px; color: var(--foreground); }
.mark small { font-size: 1rem; font-weight: 400; }

.gauge { display: flex; flex-wrap: wrap; justify-content: space-between; gap: 6px; margin-top: 14px; font-size: 0.8rem; }
.dial {
  position: relative;
  flex-basis: 100%;
  height: 8px;
  border-radius: 4px;
  background:
    linear-gradient(#17100f, #17100f) center / 3px 100% no-repeat,
    linear-gradient(90deg, #6d7a7c, var(--paper) 50%, #e0508c);
}
.dial span {
  position: absolute;
  top: 50%;
  width: 18px;
  height: 18px;
  translate: -50% -50%;
  border: 3px solid #17100f;
  border-radius: 50%;
  background: #fff;
}

.bone-table, .bone-table :is(div, table, thead, tr, th, td) { background: none; }
.bone-table :is(th, td) { padding-inline: 6px; }
.bone-table table { table-layout: auto; min-width: 0 !important; font-size: 0.95rem; }
.bone-table :is(th, td):last-child { width: 46%; padding-left: 24px; text-align: left; }
.oddity { color: var(--gold); font-style: italic; white-space: nowrap; }
.slip { display: grid; grid-template-columns: minmax(60px, 1fr) 7.2em; align-items: center; gap: 12px; white-space: nowrap; }
.slip:not(.long, .short) { color: var(--muted-foreground); }
.track { position: relative; height: 16px; background: linear-gradient(#fff6, #fff6) center / 1px 100% no-repeat, #ffffff0d; border-radius: 3px; }
.track span { position: absolute; inset-block: 3px; background: var(--tint); }
.long .track span { left: 50%; border-radius: 0 3px 3px 0; }
.short .track span { right: 50%; border-radius: 3px 0 0 3px; }

@media (max-width: 1000px) {
  .report { grid-template-columns: 1fr; }
}

@media (max-width: 520px) {
  .marks .mark { font-size: 1.25rem; }
  .bone-table table { font-size: 0.85rem; }
  .bone-table :is(th, td):last-child { width: auto; padding-left: 12px; }
  .bone-table .slip { grid-template-columns: 1fr; gap: 2px; }
  .oddity { display: block; }
}
