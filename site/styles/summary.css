/* The end of a drill. */
.summary { display: grid; gap: 14px; max-width: 1040px; margin-inline: auto; }
.summary .progress { font: italic 1.15rem/1.4 var(--font-heading); color: var(--gold); }
.summary > footer { justify-content: center; }

.pairs { display: grid; grid-template-columns: repeat(auto-fit, minmax(270px, 1fr)); gap: 10px; margin: 0; padding: 0; list-style: none; }
.pairs li { display: grid; align-content: start; gap: 4px; margin: 0; padding: 12px 16px; box-shadow: none; }
.pairs h2 { font-size: 1.1rem; }
.pairs figure { display: grid; grid-template-columns: 3.9rem minmax(0, 1fr); align-items: center; margin: 0; }
.pairs svg { --bone: var(--tint, #fffaf0); display: block; width: 100%; max-height: 100px; overflow: visible; }
.pairs :is(figcaption, p) { margin: 0; color: inherit; font: 0.95rem/1.25 var(--font-heading); }
.pairs em { display: block; }
.pairs strong { font-size: 1.15rem; color: #962429; }

@media (max-width: 760px) {
  .summary .marks { grid-template-columns: 1fr; }
  .summary > footer button { flex: 1 1 100%; }
}
