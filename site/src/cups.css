.cup-button { outline: none; cursor: pointer }
.halo { fill: transparent; pointer-events: all }
.cup-button:focus-visible .halo { stroke: var(--pencil); stroke-width: 3 }

/* Its umbrellas are drawn in pencil too, so that they aren't taken for real ones. */
.ghost-mobile { --ink: var(--pencil); opacity: 0.7; animation: appear 0.25s }

.outline {
  fill: rgb(110 150 220 / 0.14);
  stroke: var(--pencil);
  stroke-width: 2;
  stroke-dasharray: 6 5;
}

@keyframes appear { from { opacity: 0 } }
