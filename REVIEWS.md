# Reviews

## 9 January 2027, of commit 3395f1a

Four bugs, none of them serious. With one tab, no reload lost a catch or a pencil mark.

### What was tried

On the built site, in Chromium:

- About 500 random moves over the twenty, a daily and each size of surprise, with 104 reloads. Each
  reload brought back the same cups, marks, tray, throws, arms and sums.
- 81 spoiled kept games, most with a daily's recipe. All were ignored, and none cost a star.
- Storage that's blocked or full, a browser that's closed or killed, and a reload during a throw.
- Two tabs that leave, restart, overtake and win at once, and a daily that's opened three days later.
- The keys after a reload and behind a dialog, a held finger, and a drag that ends on the new floor.
- 32 window sizes at three font sizes. The floor reached the tray wherever that's below the seal.

Off the page, two years of dailies and 270 surprises were each found, kept, picked up and won.

### Bugs

**1. A tab can erase the game that another tab played last, if the two stand alike.**

- Input: with a star on each of the twelve, open two tabs, both on a fresh Helping Hand. Lob the 2 at
  (555, 370), into C, in the first tab and then in the second. In the first, choose Monsoon. Reload the
  second.
- Right: the 2 in C, and 10 throws left. The ticket says that "the browser keeps whichever was played
  last", and README.md that a tab that leaves its game "doesn't erase one that another tab has played
  since".
- Seen: a fresh Helping Hand, with 11 throws left. The same happens if each tab misses once, at
  different points, and the first presses Start over. If the second tab's game differs by a pencil
  mark, it's kept.

**2. With a large browser font, Hint, Start over and the sums are squeezed out of sight.**

- Input: set Chromium's font size to "Very large" (24 px), and open Helping Hand at 1024 × 600,
  900 × 600 or 870 × 700.
- Right: both buttons and the sums can be read, as they could before the floor was changed (bd6141d).
  README.md has the sums scroll only "if there's no room for them above the floor".
- Seen: they share a scrolling strip that's 12 px high, and shows just the buttons' top edges. At
  1024 × 600 there's about 180 px of bare wall between that strip and the floor. At 960 × 1000 and
  1024 × 768 the buttons show, but no whole row of sums does, where all three used to.

**3. An old daily says that it's today's.**

- Input: on 9 January, miss once on today's mobile. Open the page on the 12th.
- Right: a caption that's true, since Today's mobile is by then a different one.
- Seen: "Daily, 2027-01-09", over "Made for today, and the same for everyone."

**4. Constellation's top row of sums runs off a narrow sideways window.**

- Input: open Constellation at 600 × 480, 640 × 480 or 560 × 320, at the usual font size.
- Right: all seven of that row's cups are in view.
- Seen: G is cut off by 20 of its 26 px, or by 5 px on a touch screen, and the page doesn't scroll
  sideways. The figures can still be read.

### For the owner to decide

Each of these was seen, and README.md allows it.

- **A reload takes back a miss,** even once the weight has hit the floor and is hopping home. On First
  Pair, lob the 3 into A, miss at (600, 520), reload during the hop, and lob the 6 into B. That's three
  stars, and "wasted none". SPEC.md says that a miss costs a throw.
- **A new tab takes over the kept game.** Play in one tab, open a second, and choose another mobile
  there without making a move. The first still shows its game, but loses it at its next reload. A
  pencil mark in a tab that has fallen behind likewise replaces the other tab's later catches.
- **A hint is forgotten by a reload before any throw or mark,** as it is by Start over. Following it
  then wins three stars.
- **A killed browser loses its latest moves.** Killed just after a newcomer's first catch, Chromium
  opened on the welcome. Closed in the usual way, it kept the game. Phones do kill browsers.
- **Saved stars that are cut short all vanish.** Twelve stars became the welcome, and the next win was
  saved alone. The old text stays under "progress.unread", which the page never reads.
- **A kept position needn't be one that play can reach.** Helping Hand, edited by hand to have 4, 2
  and 3 in A, B and D with 8 throws left, is picked up. It ends "You won in 4 throws, wasted -1".

## 9 January 2027, a second review, of commit 47ecdeb

Three more bugs, none of them serious. The first review's four weren't tried again, and the code is
unchanged since. This one looked at the throw, the controls and the display, and not at the kept game.

### What was tried

On the built site, in Chromium, with touch emulated:

- About 1,400 quick random moves by mouse, finger and keys, with dialogs, interrupted touches and a
  turned screen. No error showed, and the cups, tray, top sum and kept game agreed after each move.
- A newcomer's first throw by mouse and by finger, held fingers, a pinch, and a double click or tap on
  a mobile's card. A drag that leaves the window, or meets a key, the right button or a dialog.
- Digits with Shift and from the keypad, a capital H, and the arrows on a full mobile and in How to play.
- Forced colors, and six sideways windows from 260 to 320 pixels high.
- 20 large surprises, half of them with the processor four times slower. The slowest took 1.9 s.

Off the page:

- Every whole-number aim on each of the twenty, with the cups empty: 9.8 million lobs, with no panic.
- The arrow keys' steps can reach every open cup, in about 16,000 positions of the twenty.
- The searches for 100 small, 2,000 medium and 600 large surprises all ended within 25,000 seeds.

### Bugs

**1. On a short sideways phone, a finger can't call off a drag, so it costs a throw.**

- Input: open Constellation on a touch screen at 640 × 280, as a small phone's is under its browser's
  bars. Start a drag on the wall, bring the finger down to the window's bottom edge, and let go.
- Right: nothing is thrown, and 13 throws are left. README.md and How to play both say to drag back
  down to the floor to change your mind, and a phone has no Escape. README.md's sideways layout is for
  any window "at most 480 high".
- Seen: "Missed. The 1 is back in the tray.", and 12 throws left. The floor and nearly all of the seal
  are below the window, and the aim stays on at its edge. It's the same at 740 × 280, 640 × 290 and
  568 × 260. It works at 667 × 300, or if the page is scrolled down first.

**2. A weight that only rattles on an open cup's rim can fade, and fall through that cup.**

- Input: on a fresh First Pair, lob the 3 at (390, 287) or (390, 288). In a 1280 × 936 window, that's
  letting go of the mouse at pixel (408, 339) or (408, 340).
- Right: A catches it, as it does at (390, 286), or else it falls off outside the cup. README.md says
  that a weight "can rattle in off the rim of an empty cup", and that one that "only rattles on a rim"
  stays solid.
- Seen: it skips over A's rim, touching nothing else, and fades above the mouth. It then drops through
  the mouth and the bowl. The news is "Missed", and 7 throws are left.
- All twenty have such lobs, about one for every 250 that are caught. A test expects a weight to fall
  off at its fifth knock, but neither README.md nor How to play has that rule.

**3. With forced colors, stars that weren't won look won.**

- Input: turn on forced colors, as Windows' contrast themes do. Here Chromium emulated them. On First
  Pair, miss once and then win by the hints. Or open Mobiles with one star on each of the first ten.
- Right: one star of three for that win, and none on a mobile that hasn't been played.
- Seen: three solid stars beside "Perfectly level". Every card but the current one shows three too,
  even under "0 of 24 stars". In the dark theme the current card's title is black on dark gray, and in
  the light one the Sound button is all but invisible.

### For the owner to decide

Each of these was seen, and README.md doesn't rule it out.

- **A pinch or a swipe on the wall throws a weight.** At 390 × 664, a pinch to zoom in on Constellation
  and a swipe to reach its sums each cost a throw. The page neither zoomed nor scrolled.
- **A finger aims 100 units above itself, and nothing says so.** With a finger on "Drag to here", the
  lob peaks well above that ring. A still catches it.
- **A hint's news outlasts its aim.** After H and then Escape, the news still says "It's aimed for you",
  though nothing is aimed and T does nothing.
- **H does nothing on a Russian layout,** where that key types "р". The Hint button is still there.
