// What a reload brings back. Several tabs are in tabs.tests, and bad saves in odd_saves.tests.
import clock { FakeClock }
import random
import test_tabs { BrowserTab, becomes_true, css, wait }
import ./helpers {
  another_tab, at_nothing, begin_helping_hand, choose_mobile, cups, follow_hint, held, into_a,
  into_c, let_go, lob, lob_weight, marks, news, ninth_of_january, open_after, pencil, then_into_b,
  throws_left, title, tray, under_helping_hand,
}

with test_tabs

const carrying_on = "Carrying on where you left off."

// Where the ends of every arm are drawn.
fn arms(tab: BrowserTab) -> List<Text?> {
  var ends = List<Text?>()
  for i in 1..=tab.count(css(".mobile .arm")) {
    rod = css(".mobile .arm:nth-child({i} of .arm) .rod")
    for name in ["x1", "y1", "x2", "y2"] { ends.push(tab.attribute(rod, name)) }
  }

  ends
}

test "a reload brings back the cups, the tray, the throws and the marks, at rest and unaimed" {
  set_time_limit(120s)
  tab = begin_helping_hand()
  tab.press("up")
  expect held(tab) == "4" and tab.count(css(".guide")) == 1 and tab.is_visible("Throw")
  at_rest = arms(tab)
  for _ in 0..2 {
    tab.reload()
    expect (title(tab), cups(tab), marks(tab)) == ("Helping Hand", "A B 2C D", "4A")
    expect tab.count(css(".umbrella")) == 0 and arms(tab) == at_rest
    expect tab.texts(css(".par")) == ["Par 5"] and throws_left(tab) == "9"
    expect (tray(tab), held(tab), news(tab)) == ("3 4 5", "3", carrying_on)
    expect tab.count(css(".guide")) == 0 and not tab.is_visible("Throw")
  }
}

test "a game is played to its end through reloads, and is then no longer kept" {
  set_time_limit(120s)
  tab = begin_helping_hand()
  tab.reload()
  lob_weight(tab, 4, 260, 165)
  lob_weight(tab, 3, 760, 300)
  tab.reload()
  expect tab.texts(css(".sheltered .letter")) == ["B"] and throws_left(tab) == "7"
  expect news(tab) == "{carrying_on} Every empty cup is sheltered. Tap a full one to tip it out."
  tab.click("Cup C")
  tab.reload()
  expect (cups(tab), tray(tab), throws_left(tab)) == ("4A B C 3D", "2 5", "7")
  lob_weight(tab, 2, 300, 355)
  lob_weight(tab, 5, 560, 295)
  expect news(tab) == "You won in 6 throws, wasted 1, and took no hint."
  expect tab.count(css(".earned")) == 2
  tab.reload()
  expect (title(tab), throws_left(tab)) == ("Stand-In", "11")
  expect news(tab) == "Drag to where the lob should peak, and let go."
}

test "the seal's game is never kept, and a newcomer's own skips the welcome" {
  set_time_limit(120s)
  tab = another_tab()
  expect becomes_true(20s, () => tab.count(css(".cup .weight")) == 2)
  expect tab.stored_keys(:local).is_empty()
  tab.reload()
  tab.click("Play")
  lob(tab, into_a)
  tab.reload()
  wait(5s)
  expect not tab.is_visible("Play")
  expect (title(tab), cups(tab), throws_left(tab)) == ("First Pair", "3A B", "7")
  lob(tab, then_into_b)
  expect tab.count(css(".earned")) == 3
}

test "a newcomer who has lost is welcomed again" {
  tab = open_after(0)
  for _ in 0..8 { lob(tab, at_nothing) }
  tab.reload()
  expect tab.is_visible("Play")
}

test "a pencil mark keeps a game through Start over, but not once another mobile is chosen" {
  tab = open_after(1)
  choose_mobile(tab, "Monsoon")
  pencil(tab, 6, "A")
  tab.reload()
  expect (title(tab), marks(tab), throws_left(tab)) == ("Monsoon", "6A", "12")
  lob(tab, at_nothing)
  expect throws_left(tab) == "11"
  tab.click("Start over")
  tab.reload()
  expect (title(tab), marks(tab), throws_left(tab)) == ("Monsoon", "6A", "12")
  choose_mobile(tab, "After You")
  tab.reload()
  expect title(tab) == "Small Family"
  choose_mobile(tab, "Monsoon")
  expect marks(tab) == ""
}

test "a game whose only mark has been rubbed out isn't kept" {
  tab = open_after(1)
  choose_mobile(tab, "Monsoon")
  for _ in 0..2 { pencil(tab, 6, "A") }
  tab.reload()
  expect title(tab) == "Small Family"
}

test "a mark that a catch is hiding outlasts a reload" {
  tab = open_after(0)
  pencil(tab, 6, "A")
  lob_weight(tab, 3, 375, 241)
  tab.reload()
  expect marks(tab) == ""
  tab.click("Cup A")
  expect marks(tab) == "6A"
}

test "a hint still costs its star after a reload" {
  tab = open_after(0)
  lob(tab, into_a)
  tab.click("Hint")
  tab.reload()
  lob(tab, then_into_b)
  expect news(tab) == "You won in 2 throws, wasted none, and took a hint."
}

test "each miss costs its throw, though the page is reloaded as the weight hops home" {
  set_time_limit(120s)
  tab = open_after(0)
  lob(tab, into_a)
  for left in reverse 1..=6 {
    let_go(tab, at_nothing)
    wait(1200ms)
    expect throws_left(tab) == "{left + 1}"
    tab.reload()
    expect (cups(tab), tray(tab), throws_left(tab)) == ("3A B", "6", "{left}")
  }

  if each(false, true) {
    lob(tab, then_into_b)
    expect news(tab) == "You won in 8 throws, wasted 6, and took no hint."
    expect tab.count(css(".earned")) == 2
  } else {
    let_go(tab, at_nothing)
    tab.reload()
    expect tab.is_visible("Play")
  }
}

test "a weight that's on its way into a cup is there after a reload" {
  tab = open_after(12)
  let_go(tab, into_c)
  tab.reload()
  expect (cups(tab), throws_left(tab), news(tab)) == ("A B 2C D", "10", carrying_on)
}

test "a throw that's still waiting for the swing is charged once, however many reloads follow" {
  tab = open_after(12)
  let_go(tab, into_c)
  expect becomes_true(3s, () => cups(tab) == "A B 2C D")
  let_go(tab, under_helping_hand)
  wait(200ms)
  expect (tray(tab), throws_left(tab)) == ("3 4 5", "10")
  for _ in 0..2 {
    tab.reload()
    wait(4s)
    expect (cups(tab), tray(tab), throws_left(tab)) == ("A B 2C D", "3 4 5", "9")
  }
}

fn total(tab: BrowserTab) -> Text {
  tab.click("Mobiles")
  stars = tab.texts(css(".total"))[0]
  tab.click("Close")
  stars
}

type Interruption = reload | close | start_over | choose_another | nothing

test "a winning throw earns its stars, whatever happens before it lands" {
  var tab = open_after(0)
  lob(tab, into_a)
  let_go(tab, then_into_b)
  wait(each(0ms, 300ms))
  expect (cups(tab), throws_left(tab)) == ("3A B", "7") and not tab.is_visible("Perfectly level")
  match Interruption.all[each(0..Interruption.all.size)] {
    :reload => {
      tab.reload()
      expect (title(tab), cups(tab), throws_left(tab)) == ("Small Family", "A B C", "9")
    }
    :close => {
      tab.close()
      tab = another_tab()
      expect (title(tab), cups(tab), throws_left(tab)) == ("Small Family", "A B C", "9")
    }
    :start_over => {
      tab.click("Start over")
      wait(4s)
      expect (title(tab), cups(tab), throws_left(tab)) == ("First Pair", "A B", "8")
    }
    :choose_another => choose_mobile(tab, "Monsoon")
    :nothing => expect becomes_true(3s, () => tab.is_visible("Perfectly level"))
  }

  expect total(tab) == "3 of 36 stars"
}

test "a newcomer who reloads as each weight is let go still wins, and the hint still counts" {
  tab = open_after(0)
  tab.click("Hint")
  for peak in [into_a, then_into_b] {
    let_go(tab, peak)
    tab.reload()
  }

  expect title(tab) == "Small Family" and total(tab) == "2 of 36 stars"
}

// Each throw is caught or missed at random. With no reload, the next follows as soon as it has
// landed, and so may have to wait for the swing.
test "each throw that's let go costs exactly one, wherever the reloads fall" {
  set_time_limit(120s)
  tab = open_after(1)
  var rng = random.new(each(0..12)), left = 9, caught = 0
  loop {
    is_caught = rng.chance(0.4)
    if is_caught {
      tab.click("Hint")
    } else {
      for _ in 0..5 { tab.press("shift+down") }
    }

    tab.click("Throw")
    left -= 1
    if is_caught { caught += 1 }
    is_over = caught == 3 or left == 0
    if rng.chance(0.6) {
      wait(100ms * rng.below(25))
      tab.reload()
    } else {
      expect becomes_true(5s, () => throws_left(tab) == if is_over { "" } else { "{left}" })
    }

    if is_over { break }
    expect (tray(tab), throws_left(tab)) == (["1 2 4", "2 4", "4"][caught], "{left}")
  }

  // Small Family has been won with a hint, or else lost.
  tab.reload()
  stars = if caught < 3 { 0 } else if left == 6 { 2 } else { 1 }
  expect title(tab) == if caught < 3 { "Small Family" } else { "Shy Red" }
  expect (cups(tab), throws_left(tab)) == ("A B C", "9")
  expect total(tab) == "{1 + stars} of 36 stars"
}

test "a daily is kept after its day, and its stars go under its own date"
    with Clock = FakeClock { ms: ninth_of_january } {
  set_time_limit(120s)
  tab = open_after(1)
  choose_mobile(tab, "Today's mobile")
  lob(tab, at_nothing)
  shape = arms(tab)
  tab.close()
  wait(24h)

  later = another_tab()
  expect (title(later), throws_left(later)) == ("Daily, 2027-01-09", "10") and arms(later) == shape
  for _ in 0..5 { follow_hint(later) }
  expect later.stored(:local, "progress") == `{"stars":{"First Pair":1,"Daily, 2027-01-09":1}}`
  choose_mobile(later, "Today's mobile")
  expect title(later) == "Daily, 2027-01-10"
}

test "choosing today's mobile after a reload goes back to its game" {
  tab = open_after(1)
  choose_mobile(tab, "Today's mobile")
  lob(tab, at_nothing)
  tab.reload()
  choose_mobile(tab, "Today's mobile")
  expect throws_left(tab) == "10"
}

test "a surprise comes back with its title and its shape" {
  set_time_limit(120s)
  tab = open_after(1)
  choose_mobile(tab, "Large surprise")
  lob(tab, at_nothing)
  (name, shape, weights) = (title(tab), arms(tab), tray(tab))
  expect name.starts_with("Untitled No.") and tab.count(css(".cup")) == 6
  tab.reload()
  expect (title(tab), tray(tab), throws_left(tab)) == (name, weights, "11") and arms(tab) == shape
}
