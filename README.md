# Feed the Hanging Mobile

This is a puzzle in a web page, written in Stet. A seal lobs numbered weights into the cups of a
branching mobile, and you try to bring every arm level. Each catch swings the mobile, which shelters
some cups and opens others. So you need the right cup for each weight, and an order to throw them in.

Twelve mobiles can be won by throwing each weight once. Eight more need a counterweight, which you
throw in just to swing the mobile, and later tip out. There are also a daily mobile and random surprises.

## Your first game

With Stet and Node 22.15 or later, run this in the project's folder:

    stet run --watch

1. Open http://127.0.0.1:8080, and press **Play**. First Pair's arm is 2 long on the left and 1 on the
   right. Since 3 × 2 = 6 × 1, the 3 belongs in cup A and the 6 in cup B.
2. With the mouse, drag from the seal to the ring that says "Drag to here", and let go. That's where the
   lob peaks. The news below says "Cup A caught the 3."
3. Press **Hint**, which aims the 6 at cup B, and then **Throw**. The page says "Perfectly level", and
   gives you two stars. Aim both lobs yourself for the third.

Pick a weight by pressing it in the tray. To call off a drag, go back down to the floor or press Escape.
Tap an empty cup to pencil a weight on it, or a full one to tip it out. Point at a cup for a forecast of
how a catch or a tip-out there would move the mobile. With the keys, a digit picks a weight, the arrows
aim, T throws and H gives a hint. Only the arrows repeat when they're held.

## The rules

### These must always hold

- An arm is balanced only when whole-number weight times whole-number distance matches on both sides.
  You win when every cup is full and every arm is balanced.
- Every mobile is built from a balanced arrangement of its weights, no two of which are alike. A cup
  holds one weight, and nothing else weighs anything.
- A throw costs exactly one from the moment that it's let go, and a missed weight returns to the tray.
- A sheltered cup catches nothing.
- No later game lowers the stars that have been won, and a damaged entry costs only its own.
- The mobiles stay the same, so the search for a clean lob must get no wider. That would swap dailies
  and remove dead ends.

### Throws and stars

- Par is the fewest throws that can win. You get par and six more, and lose if they run out. Tipping
  out is free. Only the eight show their par, since elsewhere it's the number of cups.
- There's a star for winning, one for taking no hint, and one for making no throw beyond par. Each
  attempt is judged by itself, and its stars are saved as the winning throw is let go.
- The news warns of too few throws when there are fewer than the tray has weights, or just one for a
  full mobile that isn't level. It never goes by which weights are wrong.

### Flight and shelter

- A throw waits for the mobile to stop swinging. The cups, the count and the verdict change as it lands.
- A weight passes through cords, can rattle on the rims of empty cups, and stays once it has dropped in.
  Any other knock puts it out of play. So does a fifth knock on a rim, unless it drops in just then, and
  it leaps clear of the empty cups.
- A weight that's out of play is faded until it's back, and falls through whatever is below. The news
  says if it hit an arm.
- A cup is sheltered, with an umbrella and a lid, if the page finds no clean lob into it that survives a
  small slip of the aim, as the mobile rests before the throw. A weight that it would have caught bounces
  away from its first touch as a miss, and the news names the cup. A lid changes no other lob.

### Hints and forecasts

- On the eight, a hint starts a way to win in the fewest further throws, even if too few are left, and
  never calls a weight wrong. It prefers a throw to a tip-out, then the earliest cup, then the lightest
  weight. It says "for now" if the hints would tip that weight out again.
- Elsewhere, a hint points out any wrong weight first, and sends a weight only to its own cup.
- A forecast is free, and shows just what the move would do. It lists a tipped cup only if that would be
  sheltered. There's none during a throw or after the game, and a resting pointer never hides the news.
- Holding a finger on a full cup for half a second shows its forecast and tips nothing. A finger's
  forecast stays after it lifts.

### Choosing a mobile

- All twenty are open from the start. The twelve and the eight each have a total of stars, and Next
  mobile goes through them in that order.
- Start over clears all but the pencil marks, and choosing another mobile clears those too. Choosing the
  same mobile goes back to its game, or starts over if that has ended.
- With no kept game, anyone who has a star opens on the first unsolved of the twenty, or else on First
  Pair. Anyone else gets the welcome, and is shown a first throw.

### Reloads and tabs

- The browser keeps one unfinished game, on any mobile, that has a throw or a pencil mark. It never keeps
  the seal's. The page opens on that game with the same cups, throws, marks and record of hints, as if
  any throw had landed. The mobile is at rest, the lightest weight is held, and nothing is aimed.
- Each tab plays its own game, and the one that last had a throw, a tip-out, a hint or a change of marks
  is kept. A move that leaves nothing to keep erases it, unless another tab has played since.
- Start over and choosing another mobile change the kept game only in the tab that made its last move,
  even if that tab is closed or asleep. A reloaded tab is the same tab, and a duplicate isn't. Any tab
  that opens on an older save, which names no tab, can clear it.
- A kept game is ignored if it's unreadable, is over or doesn't fit its mobile. If the browser won't
  store one, play goes on with no notice, and no earlier position comes back.

### Layout

- In a window from 560 to 960 pixels wide and at most 480 high, the tray, the throws, the news and the
  verdict are all in view beside the mobile. In any other, the floor runs unbroken down to the tray.
- Sums that are beside the mobile stay above the floor, and scroll if they must. In a window that's too
  narrow for its font, they go below the tray. With any font from 16 to 24 px, Hint, Start over and a
  whole row of sums can be in view together.

## Known limits

- The page has been tried only in Chromium, and never on a real phone.
- On a sideways phone up to 290 px high, a finger can't reach the floor to call off a drag, unless the
  page is scrolled first.
- A pinch or a swipe on the wall throws a weight. A finger aims 100 units above itself.
- With forced colors, stars that weren't won look won, and the current card and the Sound button are
  hard to see.
- A hint's news outlasts its aim after Escape. H does nothing on a Russian layout.
- A cup can be sheltered though a clean lob at it exists, since the search tries only some.
- A reload before any throw or pencil mark forgets a hint.
- A killed browser can lose its last minute of saves, and a crashed or unloaded tab may come back as a
  new one. Stars are lost if their text isn't JSON, or if a tab closes just as another overwrites its win.
- Nothing checks that play could have reached a kept position.
- Surprises of different sizes can share a title, and so a saved best, which nothing shows.

## What's proved

These hold for every mobile and every sequence of moves. Start over isn't a move, but a new game. The
proofs say nothing about what's drawn, or about a call that panics or never ends, and some rely on Stet's
experimental model of a page.

- A mobile is one tree of arms, with distinct weights from 1 to 9 and exactly one answer. An arm rests
  level just when it's balanced, and otherwise leans 3° to 15° toward the larger product.
- A game starts with par and six more throws. It's won just when the answer is in the cups, and lost just
  when the throws run out first. Its stars follow the rule above, and it stays as it ended.
- Each weight is always in one place. A throw costs exactly one, a tip-out costs nothing, and neither
  changes another cup. No move gives back a throw or undoes a hint.
- Between throws, any weight in the tray can be thrown. Only an empty, unsheltered cup catches it, and
  no move changes the game until it lands.
- Every hint counts against the stars, and a throw that's made as it aims is caught. On the eight, it
  starts a way to win in the fewest throws. Elsewhere it points out wrong weights first, and never sends
  a weight to a wrong cup or calls a right one wrong.
- A forecast lists just the empty cups whose shelter would change. A weight is penciled on one cup at a
  time, and its mark counts just while that cup is empty and the weight is in no other.
- A half-played game that's written down and rebuilt on its own mobile has the same cups, throws, marks
  and record of hints, with a throw under way charged once. One that's over or doesn't fit is refused.
- Recording or merging wins keeps the better stars for each title, and keeping a game never writes over them.

Two things are checked as the page runs. A daily or a surprise is discarded unless it has room to swing
and an order to throw it in, and asking for a hint panics if there's none. Those checks are only tested.

## What's only tested

- Tests read back what the page draws and says, its layouts, and that each control makes the right move.
  Sounds are played, and a game is won with broken audio, but nothing checks what they sound like.
- Storing each move and each win, finding the same mobile again and putting its game on the page are
  tested, as are spoiled saves and full storage. Two tabs are compared with a model.
- Where a throw lands, which cups are sheltered, and the bounces off rims and lids are checked on random
  lobs and positions.
- The twenty, and a sample of dailies and surprises, have room to swing and are won by really throwing
  their lobs. The twenty and six dailies are pinned.
- The eight's pars, and which hint is given, are compared with a slow model in all 8,357 positions. A
  test limits the work of the hardest hints, which take about 0.2 s on a desktop.
- Tests also cover the warning of too few throws, and that a hint says "too soon" only at a dead end.

## Working on it

    stet test           # runs the tests, some of which need Chromium
    stet test --scripts # also runs the scripts in test/, which need Python 3.10 and Chromium
    stet prove          # proves the claims
    stet release        # writes the site to site/dist

The code is in site/src, with tests and styles beside the files that they're for. The page tests share
helpers.tests, and app.css has all three layouts. Keep each spec function and slow model apart from the
code that it checks, however alike they look.

| Files | What they have |
|-|-|
| mobile, game, attempt, best, bookmark | The rules, and the stars and the game that are kept |
| room, vector, rig, flight, shelter | Where things hang, how a weight flies, and which cups are open |
| hint, route, shortest, plan | Moves, hints, forecasts and pencil marks |
| workshop, clearance, screening, gallery, commission | Random mobiles, the twenty, dailies and surprises |
| play, aim, keys, motion, sound, progress, keeper, welcome | The page's state, and what changes it |
| app, stage, figures, cups, confetti, floor, verdict, ledger, lobby, help, words | What it shows |
| proofs/ | The longer proofs |

The page uses Stet's look, icons, dialog and shortcuts. It leaves out extra/data_table, since its few
sums need no sorting; toasts, since news mustn't cover a cup; and tooltips, since a forecast is drawn on
the mobile and has to work by touch.
