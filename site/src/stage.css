.stage {
  display: block;
  overflow: visible;
  user-select: none;
  -webkit-user-select: none;
}

.floor-edge { fill: var(--floor-edge) }
.mobile { filter: drop-shadow(14px 20px 3px light-dark(rgb(80 55 20 / 0.13), rgb(0 0 0 / 0.3))) }
