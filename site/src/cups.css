.cup-button { outline: none; cursor: pointer }
.halo { fill: transparent; pointer-events: all }
.cup-button:focus-visible .halo { stroke: var(--pencil); stroke-width: 3 }

.ghost-mobile { animation: appear 0.25s }

.outline {
  fill: rgb(110 150 220 / 0.14);
  stroke: var(--pencil);
  stroke-width: 2;
  stroke-dasharray: 6 5;
}

@keyframes appear { from { opacity: 0 } }
