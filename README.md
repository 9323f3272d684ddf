# Feed the Hanging Mobile

A puzzle in a web page. A seal lobs numbered weights into the cups of a branching mobile, and you
try to bring every arm level. Each catch swings the mobile, which shelters some cups and opens
others. So you need both the right cup for each weight, and an order that you can throw them in.

There are twelve mobiles of two to seven cups, eight more that need a counterweight, a new one each
day, and surprises made to order. The browser keeps the game that you're in, so a reload carries on.

It's written in Stet, whose pages are experimental. It has only been tried in Chromium.

    stet run --watch    # serves it at http://127.0.0.1:8080 (needs Node 22.15 or later)
    stet test           # runs the tests, some of which need Chromium
    stet test --scripts # also runs the scripts in test/, which need Python 3.10 and Chromium
    stet prove          # proves the claims
    stet release        # writes the site to site/dist

## How to play

- Pick a weight from the tray. Drag on the wall to where the lob should peak, and let go. To change
  your mind, drag back down to the floor or press Escape.
- Tap an empty cup to pencil a weight on it, or a full one to tip it out. Point at an empty cup to
  see how a catch there would move the mobile, or at a full one to see what tipping it out would do.
  By touch, hold a full cup for that.
- On the eight Counterweights, no straight order works. Throw in a weight just to swing the mobile,
  use the opening, and then tip it out and throw it again.
- With the keys, a digit picks a weight, the arrows aim, T throws and H gives a hint. Only the arrows
  repeat when they're held.

## The rules

From the brief:

- An arm is balanced only when whole-number weight times whole-number distance matches on both sides.
- Every mobile is built from a balanced arrangement of the weights supplied.
- A missed weight returns to the tray, and costs one throw.

Decided here, where the brief is silent:

- A cup holds one weight, and no two weights are alike. Arms, cords and cups weigh nothing.
- You win when every cup is full and every arm is balanced. An empty mobile is level, but isn't a win.
- Par is the fewest throws that can win. The eight show it beside the throws left. On any other mobile
  it's the number of cups, and isn't shown.
- You get par and six throws to spare, and you lose if they run out. Only throws beyond par are wasted.
  Tipping a weight out is free, but it has to be thrown again.
- On the eight, a hint gives the first move of a way that wins in the fewest further throws, and never
  calls a weight wrong. Among equally good moves it takes a throw before a tip-out, then the earliest
  cup, then the lightest weight. It says "for now" if the hints would tip that weight out again. It's
  the same hint even if too few throws are left to finish.
- The news warns that too few throws are left when there are fewer than the tray has weights, or when
  a full mobile isn't level and there's only one. It never goes by which weights are wrong.
- A weight passes through cords, can rattle in off the rim of an empty cup, and stays once it has
  dropped in. If it hits anything else first, it's a miss. A throw waits for the mobile to stop
  swinging.
- A weight's fifth knock puts it out of play even if that's on a rim, unless it drops in at that moment.
  It then leaps away, and comes down outside that cup and the other empty ones.
- From the knock that puts a weight out of play until it's back, it's drawn faded, and falls through
  whatever is below. The news says if that knock was on an arm. A weight that only rattles on a rim four
  times or fewer, or touches nothing before the floor, stays solid.
- A forecast costs nothing, changes nothing, and shows just what the move then does. A tip-out's lists
  the tipped cup only if that would be sheltered. There's none during a throw, or once the game is over.
- By touch, holding a full cup for half a second shows its forecast, and letting go then tips nothing.
  The forecast stays after the finger lifts, as an empty cup's does. A tap tips at once.
- A catch's or a miss's news is shown even if the pointer is resting on a cup, or a cup swings under
  it. Point at the cup again for its forecast.
- A cup wears an umbrella when the page finds no clean lob into it that would survive a small slip of
  the aim, as the mobile rests before the throw. It's then sheltered: it has a lid, and catches nothing.
- The search for that lob tries only some, and is to get no wider, since that would swap dailies and
  remove dead ends. So a cup can be sheltered though a clean lob at it exists.
- A weight that would have dropped or rattled into a sheltered cup bounces away from where it first
  touches that cup. It's an ordinary miss, no other cup can catch it, and the news names the cup. A lid
  changes no other lob, so one that only glances off that rim can still go into an open cup.
- There's a star for winning, one for taking no hint, and one for wasting no throw. Each attempt is
  judged by itself, so a hint doesn't count after Start over.
- The browser keeps your best stars, and one half-played game. That's a game that isn't over, and has
  had a throw or has a pencil mark. The seal's own demonstration is never kept.
- The page opens on the kept game, with no welcome, whether it's one of the twenty, a surprise or any
  day's daily. It has the same cups, tray, throws left and pencil marks, and a hint that was taken still
  counts. The mobile is at rest, the lightest weight is held, and nothing is aimed.
- A throw counts from the moment that it's let go, even if it's waiting for the swing. After a reload,
  the game stands as if it had landed, and isn't kept if that ended it. A winning throw earns its stars
  at once. Without a reload, the cups, the throws left and the verdict change only as it lands.
- Choosing another mobile loses your game. Start over clears all of it but the pencil marks.
- Each open tab goes on with its own game, and the browser keeps the one that last had a throw, a
  tip-out, a hint or a change of marks. A reload of any tab opens that one. A tab that ends its game
  doesn't erase one that another tab has played since.
- Choosing another mobile or Start over clears the kept game only in the tab that made its last move,
  even if another tab's game stands just the same. A reloaded tab is the same tab, and a duplicate
  isn't. In any other tab they leave the kept game whole, so marks that outlast Start over there aren't
  kept until the next move.
- A tab that has been closed or put to sleep counts as still open, so its game stays kept until a move
  in some tab replaces or ends it. A game from before tabs were told apart has no tab, and any that
  opens on it can clear it.
- A kept game is ignored if it can't be read, if it's over, or if its weights, marks or throws don't fit
  its mobile. If the browser won't store a game, play goes on with no notice, and a reload doesn't go
  back to an earlier position of it.
- With no kept game, anyone with a saved star on any mobile opens on the first unsolved of the twenty,
  or on First Pair if there's none. Anyone else gets the welcome, and is shown how to make a first throw.
- The twelve and the eight are all open from the start, and each has its own total of stars. Next mobile
  goes through the twelve and then the eight.
- On a phone that's held sideways, the tray, the throws left, the news and the verdict are beside the
  mobile, all in view. That's any window from 560 to 960 pixels wide and at most 480 high.
- In any other window, the floor runs unbroken from the seal down to the tray. Sums that are beside the
  mobile stay on the wall, and scroll if there's no room for them above the floor.
- With any browser font from 16 to 24 px, Hint, Start over and a whole row of sums can be in view
  together. In a window that's too narrow for that font, they're below the tray, and the page scrolls.
- Choosing the mobile that you're playing goes back to its game. If that's over, it starts again with
  your pencil marks kept.

## What's proved

These hold for every mobile and every sequence of moves. Start over isn't a move: it begins a new
game, with no hint counted. So does a reload before any throw or pencil mark.

**Mobiles** (mobile.stet)

- A mobile's arms are one tree over its cups, with no arm left out or listed twice.
- No two of its weights are alike, and each is from 1 to 9.
- It has exactly one answer. The arrangement that it was built from balances every arm, and no other
  arrangement of those weights does. That's because an arm's two distances fix how its load is
  shared, so the total weight fixes every cup. A search for a second answer could never find one, so
  the page makes none.
- The angle that an arm is given to rest at is zero exactly when it's balanced, and otherwise leans
  to the larger product. For any two different products, the angle is from 3° to 15°.

**The game** (game.stet)

- A new one starts with empty cups, the answer's weights in the tray, its par and six more throws, and
  no hint.
- It's won exactly when every cup is full and every arm's products match, which is exactly when the
  answer is in the cups. It's lost exactly when the throws are gone without that.
- Each weight is always in just one place: a cup, or the tray.
- A throw costs exactly one. A miss leaves the tray and the cups as they were, and a catch fills just
  the one empty cup. Tipping out empties just that cup, and costs nothing.
- Only a win has stars. It has three with no hint and no throw beyond par, one with both, and
  otherwise two. No move undoes a hint or gives a throw back.

**A throw on the page** (attempt.stet, flight.stet, play.stet and app.stet)

- While the game is on and no throw is under way, any weight in the tray can be picked and thrown.
- A throw is of the weight that's held, and is caught, if at all, by an empty cup that isn't
  sheltered.
- While it waits or flies, no pick, tip-out, hint or second throw changes the game.
- It then lands, which costs one throw, just once. No other move costs a throw. The game that it
  leaves is just the one that was worked out when it was let go. Starting over or changing mobile first
  ends the attempt, and the throw with it.
- A game that's over stays as it ended.

**Hints, forecasts and pencil marks** (route.stet, shortest.stet, attempt.stet and plan.stet)

- Every hint is counted against the stars. A hint to throw picks a weight from the tray, and names an
  empty cup, which catches a throw that's made just as the hint aims it. A hint to tip out names a
  full cup.
- On a mobile that needs a counterweight, a hint is the first move of a way to win in the fewest
  throws, which may be more than are left. It never calls a weight wrong.
- On any other, a hint sends a weight only to its own cup, and calls a weight wrong only if it is.
  Wrong weights are pointed out first.
- A forecast has the cups as they are, but for the one that's filled or emptied. It lists just the
  empty cups that would lose an umbrella, and those that would gain one. That the page asks for the
  right forecast, and then draws and words it, is only tested.
- Penciling a weight on a cup rubs it off any other. A mark counts exactly while its cup is empty
  and its weight is in no other.

**A kept game** (bookmark.stet, game.stet, attempt.stet and plan.stet)

- A game can be written down exactly when it's half played, counting a throw that's under way as
  landed. What's written has its cups, its throws left, its pencil marks and whether a hint was taken,
  and reads back unchanged.
- Given the same mobile, a game that's rebuilt from that has the same cups and throws left, and a hint
  still counts. A throw that was under way has cost exactly one, and is in its cup if it was to be
  caught. None is under way now, and the lightest weight in the tray is held.
- On its own mobile, a half-played game is always rebuilt if its pencil marks are that mobile's
  weights, with none twice. Penciling one of those weights keeps the marks that way.
- A kept game is refused if it's over, or if its cups or its marks have a weight twice, or one that
  isn't its mobile's. So is one with more throws left than the mobile starts with, less one for each
  full cup. Nothing checks that play could have reached its position.

That a reload loses no catch and no pencil mark, and gives back no throw, also needs the steps around
these, which are only tested: storing each move, erasing only a game that's done with, finding the same
mobile again, and putting the rebuilt game and its marks on the page.

**Saved stars** (best.stet, keeper.stet and app.stet)

- Recording a win, even one whose last throw is under way, keeps the better of its stars and the best
  so far under that title, and leaves every other title's alone. Adding a tab's wins to the saved stars
  keeps the better for each title.
- The game writes to storage only to save the stars, the sound switch, the kept game and the stamp by
  which a tab knows it for its own. Keeping or erasing a game never writes over the stars.

### Where the proofs stop

- They say nothing about a call that panics or never ends, or about what's drawn. Those on the page's
  handlers also rely on Stet's experimental model of a page.
- The page's game is one `Attempt`, in a var that only play.stet can change. That each control makes
  the right move on it, and that play.stet never puts an older one back, is only tested.
- That a win is recorded as its last throw is let go, and that progress.stet applies the proved rules
  to the newest saved value, is only tested. So is that a damaged entry costs only its own stars, and
  that a tab saves its wins again when another has overwritten them. Stars can still be lost if the
  saved text isn't JSON at all, or if a tab is closed at the moment that it's overwritten.
- What several tabs or a full browser do to a kept game is only tested, for two tabs against a model.
  A browser that's killed can lose its last minute of saves. A tab that has crashed, or that the browser
  has unloaded, may come back as a new one.
- That no spoiled text stops the page from opening is only tested.
- Surprises of different sizes can share a title, and so a saved best. Nothing shows a surprise's best.
- That a hint calls a right weight too soon only at a dead end is only tested.

## What's checked at run time

- A daily or surprise mobile is discarded unless it has room to swing and an order in which it can be
  thrown. The checks themselves are only tested, as is that the search finds a mobile.
- A kept daily or surprise is made again from the seed that its search ended on, and goes through the
  same checks. In Chromium on a desktop, opening on a kept large surprise took at most 0.12 s.
- Asking for a hint panics if there's none to give, which a mobile that can be won in its par should
  rule out.

## What's only tested

- Where a throw lands, and which knock puts it out of play. Both are checked against what its path
  shows, for random lobs on all twelve.
- That a weight that touches only rims is caught, or passes outside every empty cup, for random lobs at
  the rims of all twenty.
- That a lid bounces a weight clear of its cup, and changes no other lob.
- Which cups are sheltered, that just those are drawn with an umbrella and a lid, and that each part
  is drawn where the tree has it.
- The warning of too few throws, in every position of three small mobiles.
- That a throw is pending just while it's being played out. Page tests check that after each event.
- That the twelve have room to swing, and can be thrown in some order. Each is won on the page by
  following its hints. Off the page, the hints are followed from every position that has no wrong
  weight and from some that have, and each lob is really thrown.
- That the eight have room to swing and no straight order, and that each one's par is the fewest throws
  that can win. A slow model works that out from every move in every position.
- Which of the equally good moves a hint takes, when it says "for now", and that following the hints
  ends in a win. These are compared with that model from all 8,357 positions of the eight.
- That a hint is quick. A test limits its work from the two hardest positions. Timed by hand on a
  desktop, those took about 0.2 s. In Chromium, opening one of the eight took at most 0.05 s, and its
  first hint 0.12 s. None has been timed on a phone.
- That daily and surprise mobiles can be won, by really throwing the routes of a sample.
- That the mobiles stay the same. The twenty and six days' are pinned, with their arms, cords and
  seal. Their search uses floating point, with Stet's own sines and not the browser's, and has been
  tried natively, in Node and in Chromium.
- All that the page draws and says, and its handling of the mouse, touch and keys. The layout and a
  held finger are tried in Chromium, at several phones' sizes for the layout, but not on a real phone.

The sounds are played in the tests, but nothing checks what they sound like. A script wins a game in
a browser whose audio fails. Another looks for the buttons and the sums at each font size from 16 to
24 px, in windows from 320 pixels square upward.

## The code

It's all in site/src. Tests and styles sit beside the files that they're for.

| Files | What they have |
|-|-|
| mobile, game, proofs/mobile | The rules, in whole numbers, and the inductions that prove them |
| attempt, best, bookmark | A game whose throws take time, and the stars and the game that are kept |
| room, vector, rig, flight | Where things hang, and how a weight flies |
| shelter, route, plan | Open and sheltered cups, orders that can be thrown, hints and forecasts |
| shortest, proofs/shortest | The way to win in the fewest throws, and why the search misses none |
| workshop, clearance, fairness | Making mobiles at random, and rejecting the unfair ones |
| gallery, commission | The twelve mobiles, the eight, and those made to order |
| play, aim, keys, motion, sound, progress, keeper, welcome | The page's state, and what changes it |
| app, stage, figures, cups, confetti, floor, verdict, ledger, lobby, help, words | What it shows |

Of Stet's own parts, it uses the look, icons, dialog and shortcuts. It leaves out extra/data_table,
since the ledger is a fixed list of at most six equations, with nothing to sort or filter. It leaves
out toasts, since news has its own line beside the tray, where it can't cover a cup, and tooltips,
since a forecast has to be drawn on the mobile itself and work by touch.
