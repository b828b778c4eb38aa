/* The two puppets, side by side. */
.long { --tint: #ff9d5c; }
.short { --tint: #72d0ff; }
g.long, g.short { --bone: var(--tint); --bone-shade: color-mix(in srgb, var(--tint) 68%, #2a1c16); }
.tracing { --bone: #fff; --bone-shade: #fff; --bone-edge: #193a46; opacity: 0.33; }

.panels.duet { grid-template-columns: 1fr 1fr; }
.duet figure { position: relative; margin: 0; }
.duet figcaption {
  position: absolute;
  bottom: 6px;
  left: 50%;
  translate: -50%;
  margin: 0;
  padding: 1px 16px;
  border-radius: 4px;
  background: var(--paper);
  color: var(--ink);
  font: 700 1rem/1.4 var(--font-heading);
  white-space: nowrap;
}

.duet-controls { --gap: 10px 22px; margin-top: 14px; }
.pause { min-width: 92px; }
.legend { display: flex; gap: 16px; margin: 0 0 0 auto; }
.legend span::before {
  content: "";
  display: inline-block;
  width: 11px;
  height: 11px;
  margin-right: 6px;
  border-radius: 50%;
  background: var(--tint);
}
.onward { display: flex; gap: 10px; }
.encore { --gap: 10px; margin-top: 20px; }

/* On a small stage, a caption would cover the hooves. */
@media (max-width: 900px), (max-height: 430px) {
  .duet figcaption { position: static; translate: none; padding: 4px 0 0; background: none; color: inherit; font-size: 0.85rem; text-align: center; }
}

@media (max-width: 760px) {
  .duet-controls { justify-content: center; }
  .legend { margin: 0; }
  .onward { flex-basis: 100%; }
  .onward button.big { padding-inline: 14px; }
  .onward .primary { flex: 1; }
}
