.room {
  --ceiling-height: 3.25rem;
  --floor-height: 5.25rem;
  --side-width: 21rem;
  display: grid;
  grid-template-rows: var(--ceiling-height) 1fr;
  min-height: 100dvh;
  overflow-x: clip;
}

.ceiling {
  display: flex;
  align-items: center;
  gap: 0.25rem;
  min-width: 0;
  padding: 0 1.25rem;
  background: var(--ceiling);
  color: var(--chalk);
}

.ceiling button { background: none; color: inherit }
.ceiling button:hover { background: rgb(255 255 255 / 0.14) }

/* The name gives way on a phone with a large font, where it would make the whole room too wide. */
h1 {
  flex: 1;
  min-width: 0;
  margin: 0;
  overflow-x: clip;
  font-size: 1.25rem;
  font-weight: 500;
  text-overflow: ellipsis;
  white-space: nowrap;
}

main {
  --wall-height: max(26rem, 100dvh - var(--ceiling-height) - var(--floor-height));
  --stage-width: min(100vw - var(--side-width) - 2rem, var(--wall-height) * 9 / 8);
  display: grid;
  grid-template:
    ". wall . placard ." auto
    ". wall . side ." minmax(0, 1fr)
    "floor floor floor floor floor" auto
    / 2fr var(--stage-width) 1fr var(--side-width) minmax(1rem, 2fr);
  background: radial-gradient(ellipse 55% 75% at 38% 32%, var(--spotlight), transparent);
}

.wall { grid-area: wall; grid-row: 1 / 3; height: calc(var(--stage-width) * 8 / 9) }

/* A tall window has room below the picture, which the floor fills as far as the tray. */
.ground { grid-area: 1 / 1 / 3 / -1; margin-top: calc(var(--stage-width) * 8 / 9); background: var(--floor-edge) }

.placard { grid-area: placard; margin: 1.5rem 0 0.75rem }
.placard h2 { margin: 0; font: italic 500 2.1rem / 1.15 var(--font-heading) }
.placard p { margin: 0.35rem 0 0; color: var(--faint-ink) }

/* Ink can't be read on the floor, which begins 770 of the picture's units down. */
.sidebar {
  grid-area: side;
  position: relative;
  margin-bottom: calc(var(--wall-height) - var(--stage-width) * 770 / 900);
  padding-bottom: 0.5rem;
  overflow-y: auto;
  contain: size;
}

.tools { display: flex; gap: 0.5rem; padding: 0.25rem 0.25rem 1rem }

.floor {
  grid-area: floor;
  position: relative;
  display: grid;
  grid-template: "news tray throws" / 1fr auto 1fr;
  align-items: center;
  gap: 0.5rem 1.5rem;
  padding: 0.5rem max(1.25rem, 50vw - 38rem);
  min-height: var(--floor-height);
  background: var(--floor);
  color: var(--chalk);
}

/* The sums go below the mobile. With a large font that's so in wider windows too, since beside it they
   need 23em, and a picture that's 29.25em wide to have enough wall above its floor. */
@media (max-width: 860px), (max-width: 52.25em) {
  .ceiling { padding: 0 0.5rem 0 1rem }
  h1 { font-size: 1rem }

  main {
    --stage-width: min(100vw, max(20rem, 100dvh - 12rem) * 9 / 8);
    grid-template:
      ". wall ." auto
      "floor floor floor" auto
      "placard placard placard" auto
      "side side side" 1fr
      / 1fr var(--stage-width) 1fr;
    background: radial-gradient(ellipse 70% 45vw at 50% 40vw, var(--spotlight), transparent);
  }

  .wall { grid-row: 1 }
  .ground { display: none }
  .sidebar { margin: 0; padding: 0 1rem 1.5rem; contain: none }
  .floor { grid-template: "tray tray" "news throws" / 1fr auto; gap: 0.5rem 1rem; padding: 0.75rem 1rem }
  .placard { margin: 1rem 1rem 0.75rem }
  .placard h2 { font-size: 1.5rem }
}

/* A phone that's held sideways has no room below the mobile, so the floor's things go beside it. */
@media (orientation: landscape) and (560px <= width <= 960px) and (height <= 480px) {
  .room { --ceiling-height: 2.25rem }
  .ceiling button { min-height: 2rem }

  main {
    --wall-height: max(18rem, 100dvh - var(--ceiling-height));
    --stage-width: min(100vw - 15rem, var(--wall-height) * 9 / 8);
    grid-template:
      "wall floor" auto
      "wall side" auto
      "placard side" 1fr
      / var(--stage-width) minmax(0, 1fr);
    background: radial-gradient(ellipse 45vw 70dvh at 25% 35dvh, var(--spotlight), transparent);
  }

  .wall { grid-row: 1 / 3; overflow: clip }
  .floor { grid-template: "tray" "throws" "news" / minmax(0, 1fr); gap: 0.4rem; padding: 0.6rem 0.75rem }
  .ground { display: none }
  .sidebar { margin: 0; padding: 0.5rem 0.75rem; contain: none }
  .placard { margin: 1rem }
}
