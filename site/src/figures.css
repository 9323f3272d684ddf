text { text-anchor: middle; font-weight: 700 }

.cord { fill: none; stroke: var(--faint-ink); stroke-width: 1.3 }
.rod { stroke: var(--ink); stroke-width: 4; stroke-linecap: round }
.bead { fill: var(--ink) }
.pivot { fill: var(--spotlight); stroke: var(--ink); stroke-width: 3 }
.distance { fill: var(--ink); font: italic 700 25px var(--font-heading) }
.rod, .bead, .pivot { transition: stroke 0.6s, fill 0.6s }
.balanced .rod, .balanced .pivot { stroke: var(--level) }
.balanced .bead, .balanced .pivot { fill: var(--level) }

.bowl { fill: var(--paint); stroke: var(--paint); stroke-width: 3; stroke-linejoin: round }
.letter { fill: var(--on-paint); font-size: 20px }

.bowl, .letter { transition: fill 0.5s }
.sheltered .bowl { fill: color-mix(in srgb, var(--paint) 22%, var(--spotlight)) }
.sheltered .letter { fill: var(--ink) }
.lid { fill: var(--ink); stroke: var(--ink); stroke-width: 3; stroke-linejoin: round }
.umbrella {
  fill: var(--spotlight);
  stroke: var(--ink);
  stroke-width: 2.4;
  stroke-linecap: round;
  stroke-linejoin: round;
  transform-origin: 0 -70px;
  animation: unfurl 0.5s;
}

@keyframes unfurl { from { scale: 0 0.6 } }

.mark circle { fill: var(--spotlight); stroke: var(--pencil); stroke-width: 2; stroke-dasharray: 4 3 }
.mark text { fill: var(--pencil); font: italic 700 24px var(--font-heading) }

.weight circle { fill: var(--brass); stroke: var(--dark-brass); stroke-width: 2 }
.weight text { fill: #23201d; font-size: 22px }

.coat { fill: light-dark(#3b4453, #8793a8) }
.crease { fill: none; stroke: rgb(0 0 0 / 0.35); stroke-width: 2; stroke-linecap: round }
.collar { fill: none; stroke: #d63a26; stroke-width: 8; stroke-linecap: round }
.eye { fill: light-dark(#fff, #14161d) }
.ground-shadow { fill: rgb(0 0 0 / 0.25) }

/* The whole picture is small on a phone, so its figures are drawn larger. */
@media (max-width: 600px) {
  .cord { stroke-width: 2 }
  .distance { font-size: 34px }
  .letter, .weight text { font-size: 27px }
}
