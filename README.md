# Feed the Hanging Mobile

A puzzle in a web page. A seal lobs numbered weights into the cups of a branching mobile, and you
try to bring every arm level. Each catch swings the mobile, which shelters some cups and opens
others. So you need both the right cup for each weight, and an order that you can throw them in.

There are twelve mobiles of two to seven cups, a new one each day, and surprises made to order.

It's written in Stet, whose pages are experimental. It has only been tried in Chromium.

    stet run --watch    # serves it at http://127.0.0.1:8080 (needs Node 22.15 or later)
    stet test           # runs the tests, some of which need Chromium
    stet prove          # proves the claims
    stet release        # writes the site to site/dist

## How to play

- Pick a weight from the tray. Drag on the wall to where the lob should peak, and let go. To change
  your mind, drag back down to the floor or press Escape.
- Tap an empty cup to pencil a weight on it, or a full one to tip it out. Point at an empty cup to
  see how a catch there would move the mobile.
- With the keys, a digit picks a weight, the arrows aim, T throws and H gives a hint.

## The rules

From the brief:

- An arm is balanced only when whole-number weight times whole-number distance matches on both sides.
- Every mobile is built from a balanced arrangement of the weights supplied.
- A missed weight returns to the tray, and costs one throw.

Decided here, where the brief is silent:

- A cup holds one weight, and no two weights are alike. Arms, cords and cups weigh nothing.
- You win when every cup is full and every arm is balanced. An empty mobile is level, but isn't a win.
- You get a throw for each weight and six to spare, and you lose if they run out. Tipping a weight
  out is free, but it has to be thrown again.
- A weight passes through cords, and can rattle in off the rim of an empty cup. If it hits anything
  else, it's a miss. A throw waits for the mobile to stop swinging.
- A cup wears an umbrella when the page finds no clean lob into it that would survive a small slip of
  the aim. That's a warning and not a lid, so a lucky throw can still get in, and it counts.
- There's a star for winning, one for taking no hint, and one for wasting no throw. Each attempt is
  judged by itself. The browser keeps your best stars, but not a game that's half played.

## What's proved

These hold for every mobile and every sequence of moves. The claims are in mobile.stet and game.stet.

- Every mobile has an arrangement that balances all of its arms, the tray starts with exactly those
  weights, and a game with that arrangement in its cups is won.
- A game is won exactly when every cup is full and every arm's products match, and is lost exactly
  when the throws are gone without that.
- The angle that an arm is given to rest at is zero exactly when it's balanced. For any two products,
  the angle leans to the larger, by 3° to 15°.
- No weight is ever lost or copied.
- A throw costs exactly one. A miss leaves the tray and the cups as they were, and a catch fills just
  the one empty cup. Tipping out empties just that cup, and costs nothing.
- Only a win has stars, and three need a game with no hint and no wasted throw.

## What's only tested

- Where a throw lands, where the parts hang, and which cups are sheltered.
- That a mobile has just one answer, has room to swing, and can be thrown in some order. The tests
  check this for the twelve, and win each on the page by following its hints. A daily or surprise
  mobile is checked when it's made, and discarded if it fails.
- Hints, forecasts, pencil marks and saved stars.
- All that the page draws and says, and its handling of the mouse, touch and keys.

The sounds are played in the tests, but nothing checks what they sound like.

## The code

It's all in site/src. Tests and styles sit beside the files that they're for.

| Files | What they have |
|-|-|
| mobile, game | The proved rules, in whole numbers |
| room, vector, rig, flight | Where things hang, and how a weight flies |
| shelter, route, plan | Open cups, orders that can be thrown, hints and forecasts |
| workshop, clearance, fairness | Making mobiles at random, and rejecting the unfair ones |
| gallery, commission | The twelve mobiles, and those made to order |
| play, aim, keys, motion, sound, progress, welcome | The page's state, and what changes it |
| app, stage, figures, cups, confetti, floor, verdict, ledger, lobby, help, words | What it shows |

Of Stet's own parts, it uses the look, icons, dialog and shortcuts. It leaves out extra/data_table,
since the ledger is a fixed list of at most six equations, with nothing to sort or filter. It leaves
out toasts, since news has its own line beside the tray, where it can't cover a cup, and tooltips,
since a forecast has to be drawn on the mobile itself and work by touch.
