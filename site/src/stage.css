.stage {
  display: block;
  overflow: visible;
  pointer-events: none;
  touch-action: none;
  user-select: none;
  -webkit-user-select: none;
}

.floor-in-picture { fill: var(--floor) }
.mobile { filter: drop-shadow(14px 20px 3px light-dark(rgb(80 55 20 / 0.13), rgb(0 0 0 / 0.3))) }

.aiming-area { fill: transparent; pointer-events: all; cursor: crosshair }
.last-miss { fill: none; stroke: var(--faint-ink); stroke-width: 2; stroke-dasharray: 2 8; stroke-linecap: round; opacity: 0.7 }
.guide circle { fill: light-dark(var(--dark-brass), var(--brass)) }
.guide .peak { fill: rgb(239 189 78 / 0.3); stroke: light-dark(var(--dark-brass), var(--brass)); stroke-width: 2 }
.guide .blocked { fill: rgb(214 58 38 / 0.25); stroke: #d63a26; stroke-width: 3 }
