/* The bones, and the rig that they hang from. */
svg { --bone: #f4ead2; --bone-shade: #b3a488; --bone-edge: #2a1c16; stroke-width: 1.2; }

.far { --bone: var(--bone-shade); }
.bone { fill: var(--bone); fill-rule: evenodd; stroke: var(--bone-edge); stroke-linejoin: round; }
.horn { fill: color-mix(in srgb, var(--bone) 72%, #a9702f); fill-rule: nonzero; }
.hollow { fill: var(--bone-edge); }
.rib, .rib-edge { fill: none; stroke-linecap: round; }
.rib { stroke: var(--bone); stroke-width: 3; }
.rib-edge { stroke: var(--bone-edge); stroke-width: 5.2; }
.hoof { fill: #c5482f; stroke: var(--bone-edge); stroke-linejoin: round; }
.far .hoof { fill: #8b3222; }
.pin { fill: #e2ac45; stroke: var(--bone-edge); stroke-width: 0.9; }

/* The theater. */
.paints { position: absolute; width: 0; height: 0; }
.theater {
  display: block;
  width: 100%;
  overflow: hidden;
  border-radius: 10px;
  box-shadow: 0 0 0 2px #8a6428, 0 14px 40px #0009;
  user-select: none;
}
.moon { fill: #f4ead2; opacity: 0.13; }
.hills { fill: #0a1b24; opacity: 0.4; }
.plank { stroke: #2a170d; opacity: 0.45; }
.shadow { fill: #1c0f08; opacity: 0.4; }
.string { stroke: #f4ead2; stroke-width: 0.7; opacity: 0.42; }
.control { stroke: #b9834c; stroke-width: 6; stroke-linecap: round; }
.drapes, .curtain { fill: url(#folds); pointer-events: none; }
.braid { fill: none; stroke: #e2ac45; stroke-width: 2.5; }
.curtain { animation: open-curtain 0.9s 0.1s ease-in-out both; }
.curtain.left { --open: -320px; }
.curtain.right { --open: 320px; }

@keyframes open-curtain { to { translate: var(--open); } }

/* The collapse, which has to be over in game.stet's collapse_seconds. */
.cut { animation: whip-away 0.5s ease-in both; }
.falling { animation: fade 0.4s 0.75s both; }
.rising { animation: fade 1.2s 1s reverse both; }
.raining { animation: rain 0.6s both; }
.dust {
  fill: url(#dust);
  transform-box: fill-box;
  transform-origin: center;
  animation: billow 1.7s 0.35s ease-out both;
}

@keyframes whip-away { to { translate: 0 -460px; } }
@keyframes fade { to { opacity: 0; } }
@keyframes billow { 0% { scale: 0; } 35% { opacity: 0.9; } 100% { scale: 1.7; opacity: 0; } }
@keyframes rain {
  0% { translate: 0 -900px; animation-timing-function: ease-in; }
  70% { translate: 0 0; animation-timing-function: ease-out; }
  85% { translate: 0 -12px; animation-timing-function: ease-in; }
}

@media (prefers-reduced-motion: reduce) {
  .curtain, .dust, .cut { display: none; }
  .raining { animation: fade 0.6s reverse both; }
}
