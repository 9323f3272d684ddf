@import "stet/look";

@palette { color: #c9331f; gray: warm }

/* The page is a gallery room, with a ceiling, a wall and a floor. By night the lights are low. */
:root {
  --font-heading: "Iowan Old Style", "Palatino Linotype", Palatino, Georgia, serif;
  --ceiling: light-dark(#23201d, #0e0f14);
  --wall: light-dark(#eadfcb, #1b1e29);
  --spotlight: light-dark(#fdf9f0, #343a4d);
  --floor-strip: light-dark(#4a3426, #231a15);
  --floor: light-dark(#6d4d36, #3a2b21);
  --ink: light-dark(#23201d, #ece5d6);
  --faint-ink: light-dark(#6b6257, #aaa59b);
  --chalk: #f6efe2;
  --brass: #efbd4e;
  --dark-brass: #96691a;
  --level: light-dark(#177a4c, #5fd39b);
  --pencil: light-dark(#3f5f94, #9dbcf2);
}

/* Plain buttons are drawn in the wall's own colors. */
button:not(.primary, .ghost, .plain) {
  background: var(--spotlight);
  box-shadow: inset 0 0 0 1px color-mix(in srgb, var(--ink) 25%, transparent);
  color: var(--ink);
}

button:not(.primary, .ghost, .plain, :disabled):hover { box-shadow: inset 0 0 0 1px var(--ink) }

body {
  background: var(--wall);
  color: var(--ink);
}

/* Each cup has its own paint, wherever it's shown. */
.paint-0 { --paint: #d63a26; --on-paint: #fff }
.paint-1 { --paint: light-dark(#1f55b5, #3b72d9); --on-paint: #fff }
.paint-2 { --paint: #f2b10c; --on-paint: #23201d }
.paint-3 { --paint: light-dark(#23201d, #ece5d6); --on-paint: light-dark(#fff, #23201d) }
.paint-4 { --paint: #f07a1d; --on-paint: #23201d }
.paint-5 { --paint: #13827d; --on-paint: #fff }
.paint-6 { --paint: #9a4590; --on-paint: #fff }
