/* The bones, and the rig that they hang from. */
svg { --bone: #f4ead2; --bone-shade: #b3a488; --bone-edge: #2a1c16; }

.puppet { stroke-width: 1.2; }
.far { --bone: var(--bone-shade); }
.bone { fill: var(--bone); fill-rule: evenodd; stroke: var(--bone-edge); stroke-linejoin: round; }
.horn { fill: color-mix(in srgb, var(--bone) 72%, #a9702f); fill-rule: nonzero; }
.hollow { fill: var(--bone-edge); }
.rib, .rib-edge { fill: none; stroke-linecap: round; }
.rib { stroke: var(--bone); stroke-width: 3; }
.rib-edge { stroke: var(--bone-edge); stroke-width: 5.2; }
.hoof { fill: #c5482f; stroke: var(--bone-edge); stroke-linejoin: round; }
.far .hoof { fill: #8b3222; }
.pin { fill: #e2ac45; stroke: var(--bone-edge); stroke-width: 0.9; }
