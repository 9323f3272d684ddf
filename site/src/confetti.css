.scrap { fill: var(--paint); opacity: 0 }

@media (prefers-reduced-motion: no-preference) {
  .scrap { animation: flutter 3s ease-in }
  g:nth-child(2n) > .scrap { animation-duration: 3.8s }
}

@keyframes flutter {
  10%, 85% { opacity: 1 }
  to { translate: 40px 760px; rotate: 1 1 1 900deg }
}
