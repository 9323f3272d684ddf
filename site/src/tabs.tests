// Which game the browser keeps when several tabs are open, and which of them can clear it.
import random
import test_tabs { BrowserTab, becomes_true, css, wait }
import ./helpers {
  another_tab, at_nothing, choose_mobile, cups, follow_hint, into_c, let_go, lob, lob_weight, marks,
  open_after, pencil, then_into_b, throws_left, title, tray, under_helping_hand,
}

with test_tabs

test "each tab goes on with its own game, and a new one opens on whichever was played last" {
  set_time_limit(120s)
  (first, second) = (open_after(12), another_tab())
  choose_mobile(first, "After You")
  lob_weight(first, 4, 525, 321)
  lob_weight(second, 2, 555, 370)
  expect (title(first), cups(first), throws_left(first)) == ("After You", "A B 4C", "8")
  third = another_tab()
  expect (title(third), cups(third), throws_left(third)) == ("Helping Hand", "A B 2C D", "10")

  pencil(first, 3, "A")
  third.reload()
  expect (title(third), cups(third), marks(third)) == ("After You", "A B 4C", "3A")
  expect (title(second), cups(second)) == ("Helping Hand", "A B 2C D")
}

test "when two tabs throw at once, the later throw's game is kept whole, whichever lands last" {
  (first, second) = (open_after(12), another_tab())
  choose_mobile(first, "After You")
  for tab in [first, second] { tab.click("Hint") }
  for tab in [first, second] { tab.click("Throw") }

  // A hidden tab's weight hangs in the air.
  slower = [first, second][each(0, 1)]
  slower.hide()
  wait(4s)
  slower.show()
  wait(4s)
  third = another_tab()
  expect (throws_left(first), throws_left(second)) == ("8", "10")
  expect (title(third), cups(third), tray(third)) == ("Helping Hand", "A B 2C D", "3 4 5")
}

type Ending = win | start_over | choose_another

test "a tab that ends or leaves its game doesn't erase one that another has played since" {
  first = open_after(0)
  follow_hint(first)
  first.click("Hint")
  second = another_tab()
  choose_mobile(second, "Monsoon")
  pencil(second, 6, "A")
  match Ending.all[each(0..Ending.all.size)] {
    :win => {
      first.click("Throw")
      expect becomes_true(4s, () => first.is_visible("Perfectly level"))
    }
    :start_over => first.click("Start over")
    :choose_another => choose_mobile(first, "Shy Red")
  }

  second.reload()
  expect (title(second), marks(second)) == ("Monsoon", "6A")
}

// The two ways to leave a game.
fn leave(tab: BrowserTab, starts_over: Bool) {
  if starts_over { tab.click("Start over") } else { choose_mobile(tab, "Monsoon") }
}

// A browser's Duplicate gives the new tab a copy of what the old one has stored for itself.
fn duplicate(original: BrowserTab) -> BrowserTab {
  tab = test_tabs.open_blank_tab()
  for key in original.stored_keys(:session) {
    tab.store(:session, key, original.stored(:session, key))
  }

  tab.visit("/")
  tab
}

test "a tab that has only opened on another's game doesn't erase it" {
  set_time_limit(120s)
  first = open_after(12)
  lob(first, into_c)
  for starts_over in [false, true] {
    for second in [another_tab(), duplicate(first)] {
      expect cups(second) == "A B 2C D"
      leave(second, starts_over)
      expect second.count(css(".cup .weight")) == 0
      second.close()
    }

    first.reload()
    expect (cups(first), throws_left(first)) == ("A B 2C D", "10")
  }
}

test "starting over with pencil marks doesn't replace another tab's game" {
  first = open_after(12)
  follow_hint(first)
  pencil(first, 4, "A")
  second = another_tab()
  second.click("Start over")
  expect (cups(second), marks(second)) == ("A B C D", "4A")
  first.reload()
  expect (cups(first), marks(first), throws_left(first)) == ("A B 2C D", "4A", "10")
}

test "a tab clears its own game, even after a reload" {
  tab = open_after(12)
  lob(tab, into_c)
  tab.reload()
  leave(tab, each(false, true))
  tab.reload()
  expect (title(tab), cups(tab), throws_left(tab)) == ("Helping Hand", "A B C D", "11")
}

test "a last throw ends the kept game, even in a tab that has only opened on it" {
  first = open_after(0)
  follow_hint(first)
  second = another_tab()
  let_go(second, then_into_b)
  second.reload()
  expect title(second) == "Small Family"
}

test "rubbing out the only mark ends the kept game, even in a tab that has only opened on it" {
  first = open_after(12)
  choose_mobile(first, "Monsoon")
  pencil(first, 6, "A")
  second = another_tab()
  expect (title(second), marks(second)) == ("Monsoon", "6A")
  pencil(second, 6, "A")
  expect marks(second) == ""
  first.reload()
  expect (title(first), cups(first), throws_left(first)) == ("Helping Hand", "A B C D", "11")
}

test "a closed tab's game outlasts Start over in a new tab, until a move replaces it" {
  closed = open_after(12)
  lob(closed, into_c)
  closed.close()
  tab = another_tab()
  tab.click("Start over")
  tab.reload()
  expect (cups(tab), throws_left(tab)) == ("A B 2C D", "10")
  tab.click("Start over")
  lob(tab, under_helping_hand)
  tab.reload()
  expect (cups(tab), throws_left(tab)) == ("A B C D", "10")
}

test "of two games that stand alike, the earlier one's tab doesn't erase the later" {
  set_time_limit(120s)
  (first, second) = (open_after(12), another_tab())
  (earlier, later, starts_over, kept) =
    each((into_c, into_c, false, "A B 2C D"), (under_helping_hand, at_nothing, true, "A B C D"))
  lob(first, earlier)
  lob(second, later)
  leave(first, starts_over)
  second.reload()
  expect (cups(second), throws_left(second)) == (kept, "10")
}

// There are few of these, so that two tabs' games often stand alike.
data Standing { title: Text = "Small Family", is_marked: Bool = false, misses: Int = 0 }

// `goes_on_from` is the step at which the game that this tab last opened on or stored was kept.
data Player { tab: BrowserTab, game: Standing = Standing {}, goes_on_from: Int? = none }
data Kept { game: Standing, by: BrowserTab, at_step: Int }

type Step = pencil | miss | start_over | choose_another | reload | close_and_open

fn standing(tab: BrowserTab) -> Standing {
  allowed = if title(tab) == "First Pair" { 8 } else { 9 }
  left = throws_left(tab).to_int() else panic("the game isn't over")
  Standing { title: title(tab), is_marked: marks(tab) != "", misses: allowed - left }
}

test "whatever two tabs do, only the one that last moved in the kept game can clear it" {
  set_time_limit(120s)
  var players = [Player { tab: open_after(1) }, Player { tab: another_tab() }]
  var rng = random.new(each(0..10)), kept: Kept? = none
  for at_step in 0..30 {
    edit player = players[rng.below(2)]
    step = Step.all[rng.below(Step.all.size)]
    match step {
      :pencil => {
        player.tab.press_in("Cup A", "enter")
        player.game.is_marked = not player.game.is_marked
      }
      :miss => {
        for _ in 0..5 { player.tab.press("shift+down") }
        player.tab.click("Throw")
        wait(2s)
        player.game.misses += 1
      }
      :start_over => {
        player.tab.click("Start over")
        player.game.misses = 0
      }
      :choose_another => {
        other = if player.game.title == "First Pair" { "Small Family" } else { "First Pair" }
        choose_mobile(player.tab, other)
        player.game = Standing { title: other }
      }
      :reload => player.tab.reload()
      :close_and_open => {
        player.tab.close()
        player.tab = another_tab()
      }
    }

    is_half_played = player.game.is_marked or player.game.misses > 0
    latest = if is_half_played { Kept { game: player.game, by: player.tab, at_step } } else { none }
    match step {
      :pencil | :miss => if is_half_played or kept?.at_step == player.goes_on_from { kept = latest }
      :start_over | :choose_another => if kept is none or kept?.by == player.tab { kept = latest }
      :reload | :close_and_open => player.game = kept?.game else Standing {}
    }

    if step is :reload | :close_and_open or kept == latest { player.goes_on_from = kept?.at_step }
    expect standing(player.tab) == player.game
  }

  expect standing(another_tab()) == (kept?.game else Standing {})
}

test "a welcome in one tab, and pressing its Play, leave another tab's game alone" {
  (watching, playing) = (another_tab(), open_after(0))
  pencil(playing, 6, "B")
  wait(40s)
  watching.click("Play")
  playing.reload()
  expect (title(playing), marks(playing)) == ("First Pair", "6B")
}
