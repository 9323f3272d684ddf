/* The narrow and sideways layouts change some of these rules, in app.css. */

.verdict { grid-area: tray; display: flex; align-items: center; justify-content: center; gap: 0.75rem }
.verdict .stars { font-size: 2.1rem }
h3 { margin: 0; font: italic 500 clamp(1.5rem, 3vw, 2rem) var(--font-heading); white-space: nowrap }

.choices { grid-area: throws; display: flex; justify-content: end; gap: 0.5rem }

.stars { line-height: 1; white-space: nowrap }
.star { display: inline-block; color: color-mix(in srgb, currentColor 22%, transparent) }
.earned { color: #e5a919 }

@media (prefers-reduced-motion: no-preference) {
  .verdict .earned { animation: pop 0.5s 0.3s backwards cubic-bezier(0.3, 2, 0.5, 1) }
  .verdict .earned:nth-child(2) { animation-delay: 0.55s }
  .verdict .earned:nth-child(3) { animation-delay: 0.8s }
}

@keyframes pop { from { scale: 0 } }
