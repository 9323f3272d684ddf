/* The narrow and sideways layouts change some of these rules, in app.css. */

p { margin: 0 }

.news { grid-area: news; font-size: 1rem; line-height: 1.3 }
.tally { grid-area: throws; display: flex; align-items: center; justify-content: end; gap: 1rem }
.counts { display: flex; align-items: baseline; gap: 0 0.9rem; white-space: nowrap }
.par { color: var(--brass); font-weight: 600; line-height: 1.1 }
.throws strong { font: 700 1.9rem var(--font-heading) }

.tight strong { color: #ff9d8a }

.tray {
  grid-area: tray;
  display: flex;
  gap: clamp(0.3rem, 1.4vw, 0.6rem);
  justify-self: center;
  padding: 0.5rem 0.6rem;
  border-radius: 3rem;
  background: rgb(0 0 0 / 0.35);
  box-shadow: inset 0 2px 5px rgb(0 0 0 / 0.5), 0 1px 0 rgb(255 255 255 / 0.12);
}

.slot {
  display: grid;
  place-content: center;
  width: min(2.9rem, 11.4vw);
  min-height: 0;
  aspect-ratio: 1;
  padding: 0;
  border-radius: 50%;
  background: radial-gradient(circle at 35% 30%, #ffe7a3, var(--brass) 45%, #c48d25);
  color: #23201d;
  font-size: 1.4rem;
  font-weight: 700;
  cursor: pointer;
  transition: translate 0.15s, box-shadow 0.15s;
}

.slot[aria-pressed="true"] { translate: 0 -0.3rem; box-shadow: 0 0 0 3px var(--floor-strip), 0 0 0 5px var(--chalk) }
.slot:focus-visible { outline: 3px solid #8fc1ff; outline-offset: 5px }

.slot:disabled {
  translate: none;
  background: rgb(0 0 0 / 0.3);
  box-shadow: none;
  color: rgb(255 255 255 / 0.3);
  opacity: 1;
  cursor: default;
}
