.help { width: min(50rem, 100vw - 1.5rem); max-width: none; background: var(--spotlight); color: var(--ink) }

header { display: flex; align-items: center; justify-content: space-between }
h2 { margin: 0; font: italic 500 1.5rem var(--font-heading) }
p { margin: 0.75rem 0 0 }

.topics { display: flex; gap: 2.5rem }
.topics > .wide-only { flex: 0 0 13rem; margin-top: 0.75rem }

.demonstration text { fill: var(--pencil); font: italic 26px var(--font-heading) }
.goal { fill: none; stroke: var(--pencil); stroke-width: 2; stroke-dasharray: 5 4 }
.hand { fill: var(--pencil); opacity: 0 }

@media (prefers-reduced-motion: no-preference) {
  .hand { animation: demonstrate 2.6s infinite ease-in-out }
}

@keyframes demonstrate {
  10%, 85% { opacity: 0.4 }
  65%, 100% { translate: 0 0 }
}
