/* The page has three layouts, and this file has all that differs between them. The wide one comes
   first, and each of the two media queries at the end changes it into another. */

.room {
  --ceiling-height: 3.25rem;
  --strip-height: 5.25rem;
  --side-width: 21rem;
  display: grid;
  grid-template-rows: var(--ceiling-height) 1fr;
  min-height: 100dvh;
  overflow-x: clip;
}

.ceiling {
  display: flex;
  align-items: center;
  gap: 0.25rem;
  min-width: 0;
  padding: 0 1.25rem;
  background: var(--ceiling);
  color: var(--chalk);
}

.ceiling button { background: none; color: inherit }
.ceiling button:hover { background: rgb(255 255 255 / 0.14) }

/* The name gives way on a phone with a large font, where it would make the whole room too wide. */
h1 {
  flex: 1;
  min-width: 0;
  margin: 0;
  overflow-x: clip;
  font-size: 1.25rem;
  font-weight: 500;
  text-overflow: ellipsis;
  white-space: nowrap;
}

/* app.stet sets the --picture variables, which are in the picture's own units. */
main {
  --stage-shape: calc(var(--picture-width) / var(--picture-height));
  --stage-height: calc(var(--stage-width) / var(--stage-shape));
  --floor-top: calc(var(--stage-width) * var(--picture-floor) / var(--picture-width));
  --wall-height: max(26rem, 100dvh - var(--ceiling-height) - var(--strip-height));
  --stage-width: min(100vw - var(--side-width) - 2rem, var(--wall-height) * var(--stage-shape));
  display: grid;
  grid-template:
    ". wall . placard ." auto
    ". wall . side ." minmax(0, 1fr)
    "strip strip strip strip strip" auto
    / 2fr var(--stage-width) 1fr var(--side-width) minmax(1rem, 2fr);
  background: radial-gradient(ellipse 55% 75% at 38% 32%, var(--spotlight), transparent);
}

.wall { grid-area: wall; grid-row: 1 / 3; height: var(--stage-height) }

/* A tall window has a gap between the floor in the picture and the floor's strip, which this fills. */
.floor-filler { grid-area: 1 / 1 / 3 / -1; margin-top: var(--stage-height); background: var(--floor) }

.placard { grid-area: placard; margin: 1.5rem 0 0.75rem }
.placard h2 { margin: 0; font: italic 500 2.1rem / 1.15 var(--font-heading) }
.placard p { margin: 0.35rem 0 0; color: var(--faint-ink) }

/* Ink can't be read on the floor, so the sums end above it. */
.sidebar {
  grid-area: side;
  position: relative;
  margin-bottom: calc(var(--wall-height) - var(--floor-top));
  padding-bottom: 0.5rem;
  overflow-y: auto;
  contain: size;
}

.tools { display: flex; gap: 0.5rem; padding: 0.25rem 0.25rem 1rem }

/* The strip that has the news, the tray and the throws left. */
.floor-strip {
  grid-area: strip;
  position: relative;
  display: grid;
  grid-template: "news tray throws" / 1fr auto 1fr;
  align-items: center;
  gap: 0.5rem 1.5rem;
  padding: 0.5rem max(1.25rem, 50vw - 38rem);
  min-height: var(--strip-height);
  background: var(--floor-strip);
  color: var(--chalk);
}

/* The narrow layout has the sums below the tray. With a large font that's so in wider windows too, since
   beside the mobile they need 23em, and a picture that's 29.25em wide to have enough wall above its floor. */
@media (max-width: 860px), (max-width: 52.25em) {
  .ceiling { padding: 0 0.5rem 0 1rem }
  h1 { font-size: 1rem }

  main {
    --stage-width: min(100vw, max(20rem, 100dvh - 12rem) * var(--stage-shape));
    grid-template:
      ". wall ." auto
      "strip strip strip" auto
      "placard placard placard" auto
      "side side side" 1fr
      / 1fr var(--stage-width) 1fr;
    background: radial-gradient(ellipse 70% 45vw at 50% 40vw, var(--spotlight), transparent);
  }

  .wall { grid-row: 1 }
  .floor-filler { display: none }
  .sidebar { margin: 0; padding: 0 1rem 1.5rem; contain: none }
  .floor-strip { grid-template: "tray tray" "news throws" / 1fr auto; gap: 0.5rem 1rem; padding: 0.75rem 1rem }
  .placard { margin: 1rem 1rem 0.75rem }
  .placard h2 { font-size: 1.5rem }

  .floor-strip :global(.news) { min-height: 2.6em; font-size: 0.9rem }
  .floor-strip :global(.counts) { flex-direction: column; align-items: end }
  .floor-strip :global(.throws strong) { font-size: 1.4rem }
  .floor-strip :global(.choices) { grid-area: 3 / 1 / 4 / -1; justify-content: center }
}

/* A phone that's held sideways has no room below the mobile, so the strip goes beside it. Most such
   windows are narrow too, and keep whatever that layout sets and this doesn't. */
@media (orientation: landscape) and (560px <= width <= 960px) and (height <= 480px) {
  .room { --ceiling-height: 2.25rem }
  .ceiling button { min-height: 2rem }

  main {
    --wall-height: max(18rem, 100dvh - var(--ceiling-height));
    --stage-width: min(100vw - 15rem, var(--wall-height) * var(--stage-shape));
    grid-template:
      "wall strip" auto
      "wall side" auto
      "placard side" 1fr
      / var(--stage-width) minmax(0, 1fr);
    background: radial-gradient(ellipse 45vw 70dvh at 25% 35dvh, var(--spotlight), transparent);
  }

  .wall { grid-row: 1 / 3; overflow: clip }
  .floor-strip { grid-template: "tray" "throws" "news" / minmax(0, 1fr); gap: 0.4rem; padding: 0.6rem 0.75rem }
  .floor-filler { display: none }
  .sidebar { margin: 0; padding: 0.5rem 0.75rem; contain: none }
  .placard { margin: 1rem }

  .floor-strip :global(.tray) { flex-wrap: wrap; justify-content: center; gap: 0.5rem; border-radius: 1.9rem }
  .floor-strip :global(.slot) { width: min(2.75rem, 7vw) }
  .floor-strip :global(.tally) { min-height: 2.75rem }
  .floor-strip :global(.counts) { order: -1; align-items: baseline; margin-right: auto }
  .floor-strip :global(.news) { min-height: 3.9em; font-size: 0.9rem }
  .floor-strip :global(.verdict) { flex-wrap: wrap }
  .floor-strip :global(.choices) { grid-area: throws; flex-wrap: wrap; justify-content: center }
}
