/* The heap, the chart and the bench below them. */
.grip { fill: transparent; }
.piece { --bone: #94846a; --bone-shade: #6c5d49; cursor: grab; outline: none; }
.piece :is(.bone, .rib) { transition: fill 0.2s, stroke 0.2s; }
.piece.fits { --bone: #fff6df; --bone-shade: #c4b596; }
.piece.tried { --bone: #ffd57c; }
.piece:focus-visible .grip { stroke: var(--gold); stroke-dasharray: 4 3; }
.piece.lifted { opacity: 0.2; }
.held {
  --bone: #ffd57c;
  position: fixed;
  z-index: 10;
  width: 1px;
  height: 1px;
  overflow: visible;
  pointer-events: none;
  filter: drop-shadow(0 6px 5px #0008);
}
.workshop:has(.held), .workshop:has(.held) * { cursor: grabbing; }

.chart { --bone: #fffaf0; --bone-shade: #cdbb98; display: block; width: 100%; user-select: none; }
.chart text { fill: var(--ink); font-family: var(--font-heading); }
.chart .title { font-size: 22px; font-weight: 700; }
.chart .note { font-size: 14px; font-style: italic; text-anchor: end; }
.chart .border { fill: none; stroke: var(--ink); opacity: 0.4; }
.chart .ground { stroke: var(--ink); }
.tag { cursor: pointer; }
.tag path { stroke: var(--ink); stroke-width: 0.8; opacity: 0.3; }
.tag rect { fill: #f7edd3; stroke: #38261a66; stroke-width: 1; }
.tag text { font-size: 16px; font-style: italic; text-anchor: middle; dominant-baseline: central; }
.tag.current path { stroke: #962429; stroke-width: 1.4; opacity: 1; }
.tag.current rect { fill: #962429; }
.tag.current text { fill: #fff6e0; }
.slot { cursor: pointer; }
.slot.current { --bone: #ffd57c; --bone-shade: #d2a856; }
.slot.trial { --bone: #ffd57c; --bone-shade: #d2a856; opacity: 0.65; }
.gap rect { fill: transparent; stroke: var(--ink); stroke-dasharray: 4 4; opacity: 0.6; }
.gap path { stroke: #a3201f; stroke-width: 1.4; }
.current .gap rect { fill: #f5b93f; opacity: 0.9; }

.bench { margin-top: 14px; }
.bench [role=tablist] { display: grid; grid-template-columns: repeat(8, 1fr); gap: 0; }
.bench [role=tab] { justify-content: center; min-height: 42px; font-size: clamp(0.85rem, 1.6vw, 1rem); }
.bench [role=tabpanel] { display: flex; flex-wrap: wrap; align-items: center; gap: 10px 20px; padding-top: 14px; }
.knot { flex: none; width: 10px; height: 10px; border: 1.5px dashed currentColor; border-radius: 50%; }
.knot.tied { border: none; background: var(--gold); }
.advice { flex: 1 1 120px; margin: 0; font: 1.2rem/1.25 var(--font-heading); }
.tools button { min-height: 46px; padding-inline: 16px; font-size: 1rem; }
.bench .primary { min-width: 200px; }

/* The stage slides aside to make room for the chart, but not on the way back to correct a puppet. */
@media (min-width: 761px) and (prefers-reduced-motion: no-preference) {
  .arriving #heap { position: relative; animation: make-room 0.6s ease-in-out; }
  .arriving :is(.chart, .bench) { animation: fade 0.6s reverse; }
}
@keyframes make-room { from { translate: calc(50% + var(--panel-gap) / 2); } }

@media (max-width: 760px) {
  .tag text { font-size: 19px; }
  .bench { margin-top: 4px; }
  .bench [role=tablist] { grid-template-columns: repeat(4, 1fr); }
  .bench [role=tab] { min-height: 34px; padding-block: 0; padding-inline: 2px; font-size: 0.85rem; }
  .bench [role=tabpanel] { gap: 8px; padding-top: 8px; }
  .advice { flex-basis: 0; font-size: 1rem; }
  .bench .primary { min-width: 0; min-height: 42px; padding-inline: 14px; font-size: 0.95rem; }
  .tools { flex: 1 1 100%; order: 1; }
  .tools button { flex: 1; min-height: 42px; padding-inline: 8px; font-size: 0.9rem; }
}
