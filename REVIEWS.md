# Reviews

## 9 January 2027, of commit 3395f1a

Four bugs, none of them serious. With one tab, no reload lost a catch or a pencil mark.

### What was tried

On the built site, in Chromium:

- About 500 random moves over the twenty, a daily and each size of surprise, with 104 reloads. Each
  reload brought back the same cups, marks, tray, throws, arms and sums.
- 81 spoiled kept games, most with a daily's recipe. All were ignored, and none cost a star.
- Storage that's blocked or full, a browser that's closed or killed, and a reload during a throw.
- Two tabs that leave, restart, overtake and win at once, and a daily that's opened three days later.
- The keys after a reload and behind a dialog, a held finger, and a drag that ends on the new floor.
- 32 window sizes at three font sizes. The floor reached the tray wherever that's below the seal.

Off the page, two years of dailies and 270 surprises were each found, kept, picked up and won.

### Bugs

**1. A tab can erase the game that another tab played last, if the two stand alike.**

- Input: with a star on each of the twelve, open two tabs, both on a fresh Helping Hand. Lob the 2 at
  (555, 370), into C, in the first tab and then in the second. In the first, choose Monsoon. Reload the
  second.
- Right: the 2 in C, and 10 throws left. The ticket says that "the browser keeps whichever was played
  last", and README.md that a tab that leaves its game "doesn't erase one that another tab has played
  since".
- Seen: a fresh Helping Hand, with 11 throws left. The same happens if each tab misses once, at
  different points, and the first presses Start over. If the second tab's game differs by a pencil
  mark, it's kept.

**2. With a large browser font, Hint, Start over and the sums are squeezed out of sight.**

- Input: set Chromium's font size to "Very large" (24 px), and open Helping Hand at 1024 × 600,
  900 × 600 or 870 × 700.
- Right: both buttons and the sums can be read, as they could before the floor was changed (bd6141d).
  README.md has the sums scroll only "if there's no room for them above the floor".
- Seen: they share a scrolling strip that's 12 px high, and shows just the buttons' top edges. At
  1024 × 600 there's about 180 px of bare wall between that strip and the floor. At 960 × 1000 and
  1024 × 768 the buttons show, but no whole row of sums does, where all three used to.

**3. An old daily says that it's today's.**

- Input: on 9 January, miss once on today's mobile. Open the page on the 12th.
- Right: a caption that's true, since Today's mobile is by then a different one.
- Seen: "Daily, 2027-01-09", over "Made for today, and the same for everyone."

**4. Constellation's top row of sums runs off a narrow sideways window.**

- Input: open Constellation at 600 × 480, 640 × 480 or 560 × 320, at the usual font size.
- Right: all seven of that row's cups are in view.
- Seen: G is cut off by 20 of its 26 px, or by 5 px on a touch screen, and the page doesn't scroll
  sideways. The figures can still be read.

### For the owner to decide

Each of these was seen, and README.md allows it.

- **A reload takes back a miss,** even once the weight has hit the floor and is hopping home. On First
  Pair, lob the 3 into A, miss at (600, 520), reload during the hop, and lob the 6 into B. That's three
  stars, and "wasted none". SPEC.md says that a miss costs a throw.
- **A new tab takes over the kept game.** Play in one tab, open a second, and choose another mobile
  there without making a move. The first still shows its game, but loses it at its next reload. A
  pencil mark in a tab that has fallen behind likewise replaces the other tab's later catches.
- **A hint is forgotten by a reload before any throw or mark,** as it is by Start over. Following it
  then wins three stars.
- **A killed browser loses its latest moves.** Killed just after a newcomer's first catch, Chromium
  opened on the welcome. Closed in the usual way, it kept the game. Phones do kill browsers.
- **Saved stars that are cut short all vanish.** Twelve stars became the welcome, and the next win was
  saved alone. The old text stays under "progress.unread", which the page never reads.
- **A kept position needn't be one that play can reach.** Helping Hand, edited by hand to have 4, 2
  and 3 in A, B and D with 8 throws left, is picked up. It ends "You won in 4 throws, wasted -1".
