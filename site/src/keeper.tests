import clock { FakeClock }
import random
import test_tabs { BrowserTab, becomes_true, css, role, wait }
import ./helpers {
  another_tab, at_nothing, choose_mobile, cups, follow_hint, held, into_a, into_c, let_go, lob,
  lob_weight, marks, news, open_after, pencil, then_into_b, throws_left, title, tray,
  under_helping_hand,
}

with test_tabs

const carrying_on = "Carrying on where you left off."

// Where the ends of every arm are drawn.
fn arms(tab: BrowserTab) -> List<Text?> {
  var ends = List<Text?>()
  for i in 1..=tab.count(css(".mobile .arm")) {
    rod = css(".mobile .arm:nth-child({i} of .arm) .rod")
    for name in ["x1", "y1", "x2", "y2"] { ends.push(tab.attribute(rod, name)) }
  }

  ends
}

// A miss, the 2 in C, and the 4 penciled on A.
fn begin_helping_hand() -> BrowserTab {
  tab = open_after(12)
  lob_weight(tab, 2, 640, 540)
  lob_weight(tab, 2, 555, 370)
  pencil(tab, 4, "A")
  tab
}

test "a reload brings back the cups, the tray, the throws and the marks, at rest and unaimed" {
  set_time_limit(120s)
  tab = begin_helping_hand()
  tab.press("up")
  expect held(tab) == "4" and tab.count(css(".guide")) == 1 and tab.is_visible("Throw")
  at_rest = arms(tab)
  for _ in 0..2 {
    tab.reload()
    expect (title(tab), cups(tab), marks(tab)) == ("Helping Hand", "A B 2C D", "4A")
    expect tab.count(css(".umbrella")) == 0 and arms(tab) == at_rest
    expect tab.texts(css(".par")) == ["Par 5"] and throws_left(tab) == "9"
    expect (tray(tab), held(tab), news(tab)) == ("3 4 5", "3", carrying_on)
    expect tab.count(css(".guide")) == 0 and not tab.is_visible("Throw")
  }
}

test "a game is played to its end through reloads, and is then no longer kept" {
  set_time_limit(120s)
  tab = begin_helping_hand()
  tab.reload()
  lob_weight(tab, 4, 260, 165)
  lob_weight(tab, 3, 760, 300)
  tab.reload()
  expect tab.texts(css(".sheltered .letter")) == ["B"] and throws_left(tab) == "7"
  expect news(tab) == "{carrying_on} Every empty cup is sheltered. Tap a full one to tip it out."
  tab.click("Cup C")
  tab.reload()
  expect (cups(tab), tray(tab), throws_left(tab)) == ("4A B C 3D", "2 5", "7")
  lob_weight(tab, 2, 300, 355)
  lob_weight(tab, 5, 560, 295)
  expect news(tab) == "You won in 6 throws, wasted 1, and took no hint."
  expect tab.count(css(".earned")) == 2
  tab.reload()
  expect (title(tab), throws_left(tab)) == ("Stand-In", "11")
  expect news(tab) == "Drag to where the lob should peak, and let go."
}

test "the seal's game is never kept, and a newcomer's own skips the welcome" {
  set_time_limit(120s)
  tab = another_tab()
  expect becomes_true(20s, () => tab.count(css(".cup .weight")) == 2)
  expect tab.stored_keys(:local).is_empty()
  tab.reload()
  tab.click("Play")
  lob(tab, into_a)
  tab.reload()
  wait(5s)
  expect not tab.is_visible("Play")
  expect (title(tab), cups(tab), throws_left(tab)) == ("First Pair", "3A B", "7")
  lob(tab, then_into_b)
  expect tab.count(css(".earned")) == 3
}

test "a newcomer who has lost is welcomed again" {
  tab = open_after(0)
  for _ in 0..8 { lob(tab, at_nothing) }
  tab.reload()
  expect tab.is_visible("Play")
}

test "a pencil mark keeps a game through Start over, but not once another mobile is chosen" {
  tab = open_after(1)
  choose_mobile(tab, "Monsoon")
  pencil(tab, 6, "A")
  tab.reload()
  expect (title(tab), marks(tab), throws_left(tab)) == ("Monsoon", "6A", "12")
  lob(tab, at_nothing)
  expect throws_left(tab) == "11"
  tab.click("Start over")
  tab.reload()
  expect (title(tab), marks(tab), throws_left(tab)) == ("Monsoon", "6A", "12")
  choose_mobile(tab, "After You")
  tab.reload()
  expect title(tab) == "Small Family"
  choose_mobile(tab, "Monsoon")
  expect marks(tab) == ""
}

test "a game whose only mark has been rubbed out isn't kept" {
  tab = open_after(1)
  choose_mobile(tab, "Monsoon")
  for _ in 0..2 { pencil(tab, 6, "A") }
  tab.reload()
  expect title(tab) == "Small Family"
}

test "a mark that a catch is hiding outlasts a reload" {
  tab = open_after(0)
  pencil(tab, 6, "A")
  lob_weight(tab, 3, 375, 241)
  tab.reload()
  expect marks(tab) == ""
  tab.click("Cup A")
  expect marks(tab) == "6A"
}

test "a hint still costs its star after a reload" {
  tab = open_after(0)
  lob(tab, into_a)
  tab.click("Hint")
  tab.reload()
  lob(tab, then_into_b)
  expect news(tab) == "You won in 2 throws, wasted none, and took a hint."
}

test "each miss costs its throw, though the page is reloaded as the weight hops home" {
  set_time_limit(120s)
  tab = open_after(0)
  lob(tab, into_a)
  for left in reverse 1..=6 {
    let_go(tab, at_nothing)
    wait(1200ms)
    expect throws_left(tab) == "{left + 1}"
    tab.reload()
    expect (cups(tab), tray(tab), throws_left(tab)) == ("3A B", "6", "{left}")
  }

  if each(false, true) {
    lob(tab, then_into_b)
    expect news(tab) == "You won in 8 throws, wasted 6, and took no hint."
    expect tab.count(css(".earned")) == 2
  } else {
    let_go(tab, at_nothing)
    tab.reload()
    expect tab.is_visible("Play")
  }
}

test "a weight that's on its way into a cup is there after a reload" {
  tab = open_after(12)
  let_go(tab, into_c)
  tab.reload()
  expect (cups(tab), throws_left(tab), news(tab)) == ("A B 2C D", "10", carrying_on)
}

test "a throw that's still waiting for the swing is charged once, however many reloads follow" {
  tab = open_after(12)
  let_go(tab, into_c)
  expect becomes_true(3s, () => cups(tab) == "A B 2C D")
  let_go(tab, under_helping_hand)
  wait(200ms)
  expect (tray(tab), throws_left(tab)) == ("3 4 5", "10")
  for _ in 0..2 {
    tab.reload()
    wait(4s)
    expect (cups(tab), tray(tab), throws_left(tab)) == ("A B 2C D", "3 4 5", "9")
  }
}

fn total(tab: BrowserTab) -> Text {
  tab.click("Mobiles")
  stars = tab.texts(css(".total"))[0]
  tab.click("Close")
  stars
}

type Interruption = reload | close | start_over | choose_another | nothing

test "a winning throw earns its stars, whatever happens before it lands" {
  var tab = open_after(0)
  lob(tab, into_a)
  let_go(tab, then_into_b)
  wait(each(0ms, 300ms))
  expect (cups(tab), throws_left(tab)) == ("3A B", "7") and not tab.is_visible("Perfectly level")
  match Interruption.all[each(0..Interruption.all.size)] {
    :reload => {
      tab.reload()
      expect (title(tab), cups(tab), throws_left(tab)) == ("Small Family", "A B C", "9")
    }
    :close => {
      tab.close()
      tab = another_tab()
      expect (title(tab), cups(tab), throws_left(tab)) == ("Small Family", "A B C", "9")
    }
    :start_over => {
      tab.click("Start over")
      wait(4s)
      expect (title(tab), cups(tab), throws_left(tab)) == ("First Pair", "A B", "8")
    }
    :choose_another => choose_mobile(tab, "Monsoon")
    :nothing => expect becomes_true(3s, () => tab.is_visible("Perfectly level"))
  }

  expect total(tab) == "3 of 36 stars"
}

test "a newcomer who reloads as each weight is let go still wins, and the hint still counts" {
  tab = open_after(0)
  tab.click("Hint")
  for peak in [into_a, then_into_b] {
    let_go(tab, peak)
    tab.reload()
  }

  expect title(tab) == "Small Family" and total(tab) == "2 of 36 stars"
}

// Each throw is caught or missed at random. With no reload, the next follows as soon as it has
// landed, and so may have to wait for the swing.
test "each throw that's let go costs exactly one, wherever the reloads fall" {
  set_time_limit(120s)
  tab = open_after(1)
  var rng = random.new(each(0..12)), left = 9, caught = 0
  loop {
    is_caught = rng.chance(0.4)
    if is_caught {
      tab.click("Hint")
    } else {
      for _ in 0..5 { tab.press("shift+down") }
    }

    tab.click("Throw")
    left -= 1
    if is_caught { caught += 1 }
    is_over = caught == 3 or left == 0
    if rng.chance(0.6) {
      wait(100ms * rng.below(25))
      tab.reload()
    } else {
      expect becomes_true(5s, () => throws_left(tab) == if is_over { "" } else { "{left}" })
    }

    if is_over { break }
    expect (tray(tab), throws_left(tab)) == (["1 2 4", "2 4", "4"][caught], "{left}")
  }

  // Small Family has been won with a hint, or else lost.
  tab.reload()
  stars = if caught < 3 { 0 } else if left == 6 { 2 } else { 1 }
  expect title(tab) == if caught < 3 { "Small Family" } else { "Shy Red" }
  expect (cups(tab), throws_left(tab)) == ("A B C", "9")
  expect total(tab) == "{1 + stars} of 36 stars"
}

// 09:00 UTC on 9 January 2027.
const ninth_of_january = 1_799_485_200_000

test "a daily is kept after its day, and its stars go under its own date"
    with Clock = FakeClock { ms: ninth_of_january } {
  set_time_limit(120s)
  tab = open_after(1)
  choose_mobile(tab, "Today's mobile")
  lob(tab, at_nothing)
  shape = arms(tab)
  tab.close()
  wait(24h)

  later = another_tab()
  expect (title(later), throws_left(later)) == ("Daily, 2027-01-09", "10") and arms(later) == shape
  for _ in 0..5 { follow_hint(later) }
  expect later.stored(:local, "progress") == `{"stars":{"First Pair":1,"Daily, 2027-01-09":1}}`
  choose_mobile(later, "Today's mobile")
  expect title(later) == "Daily, 2027-01-10"
}

test "a daily's caption is as true three days later as on its own day"
    with Clock = FakeClock { ms: ninth_of_january } {
  set_time_limit(120s)
  tab = open_after(1)
  choose_mobile(tab, "Today's mobile")
  lob(tab, at_nothing)
  caption = tab.texts(css(".placard p"))
  tab.close()
  wait(72h)

  later = another_tab()
  expect (title(later), throws_left(later)) == ("Daily, 2027-01-09", "10")
  expect later.texts(css(".placard p")) == ["One for each day, and the same for everyone."]
  expect later.texts(css(".placard p")) == caption
}

test "choosing today's mobile after a reload goes back to its game" {
  tab = open_after(1)
  choose_mobile(tab, "Today's mobile")
  lob(tab, at_nothing)
  tab.reload()
  choose_mobile(tab, "Today's mobile")
  expect throws_left(tab) == "10"
}

test "a surprise comes back with its title and its shape" {
  set_time_limit(120s)
  tab = open_after(1)
  choose_mobile(tab, "Large surprise")
  lob(tab, at_nothing)
  (name, shape, weights) = (title(tab), arms(tab), tray(tab))
  expect name.starts_with("Untitled No.") and tab.count(css(".cup")) == 6
  tab.reload()
  expect (title(tab), tray(tab), throws_left(tab)) == (name, weights, "11") and arms(tab) == shape
}

test "each tab goes on with its own game, and a new one opens on whichever was played last" {
  set_time_limit(120s)
  (first, second) = (open_after(12), another_tab())
  choose_mobile(first, "After You")
  lob_weight(first, 4, 525, 321)
  lob_weight(second, 2, 555, 370)
  expect (title(first), cups(first), throws_left(first)) == ("After You", "A B 4C", "8")
  third = another_tab()
  expect (title(third), cups(third), throws_left(third)) == ("Helping Hand", "A B 2C D", "10")

  pencil(first, 3, "A")
  third.reload()
  expect (title(third), cups(third), marks(third)) == ("After You", "A B 4C", "3A")
  expect (title(second), cups(second)) == ("Helping Hand", "A B 2C D")
}

test "when two tabs throw at once, the later throw's game is kept whole, whichever lands last" {
  (first, second) = (open_after(12), another_tab())
  choose_mobile(first, "After You")
  for tab in [first, second] { tab.click("Hint") }
  for tab in [first, second] { tab.click("Throw") }

  // A hidden tab's weight hangs in the air.
  slower = [first, second][each(0, 1)]
  slower.hide()
  wait(4s)
  slower.show()
  wait(4s)
  third = another_tab()
  expect (throws_left(first), throws_left(second)) == ("8", "10")
  expect (title(third), cups(third), tray(third)) == ("Helping Hand", "A B 2C D", "3 4 5")
}

type Ending = win | start_over | choose_another

test "a tab that ends or leaves its game doesn't erase one that another has played since" {
  first = open_after(0)
  follow_hint(first)
  first.click("Hint")
  second = another_tab()
  choose_mobile(second, "Monsoon")
  pencil(second, 6, "A")
  match Ending.all[each(0..Ending.all.size)] {
    :win => {
      first.click("Throw")
      expect becomes_true(4s, () => first.is_visible("Perfectly level"))
    }
    :start_over => first.click("Start over")
    :choose_another => choose_mobile(first, "Shy Red")
  }

  second.reload()
  expect (title(second), marks(second)) == ("Monsoon", "6A")
}

// The two ways to leave a game.
fn leave(tab: BrowserTab, starts_over: Bool) {
  if starts_over { tab.click("Start over") } else { choose_mobile(tab, "Monsoon") }
}

// A browser's Duplicate gives the new tab a copy of what the old one has stored for itself.
fn duplicate(original: BrowserTab) -> BrowserTab {
  tab = test_tabs.open_blank_tab()
  for key in original.stored_keys(:session) {
    tab.store(:session, key, original.stored(:session, key))
  }

  tab.visit("/")
  tab
}

test "a tab that has only opened on another's game doesn't erase it" {
  set_time_limit(120s)
  first = open_after(12)
  lob(first, into_c)
  for starts_over in [false, true] {
    for second in [another_tab(), duplicate(first)] {
      expect cups(second) == "A B 2C D"
      leave(second, starts_over)
      expect second.count(css(".cup .weight")) == 0
      second.close()
    }

    first.reload()
    expect (cups(first), throws_left(first)) == ("A B 2C D", "10")
  }
}

test "starting over with pencil marks doesn't replace another tab's game" {
  first = open_after(12)
  follow_hint(first)
  pencil(first, 4, "A")
  second = another_tab()
  second.click("Start over")
  expect (cups(second), marks(second)) == ("A B C D", "4A")
  first.reload()
  expect (cups(first), marks(first), throws_left(first)) == ("A B 2C D", "4A", "10")
}

test "a tab clears its own game, even after a reload" {
  tab = open_after(12)
  lob(tab, into_c)
  tab.reload()
  leave(tab, each(false, true))
  tab.reload()
  expect (title(tab), cups(tab), throws_left(tab)) == ("Helping Hand", "A B C D", "11")
}

test "a last throw ends the kept game, even in a tab that has only opened on it" {
  first = open_after(0)
  follow_hint(first)
  second = another_tab()
  let_go(second, then_into_b)
  second.reload()
  expect title(second) == "Small Family"
}

test "rubbing out the only mark ends the kept game, even in a tab that has only opened on it" {
  first = open_after(12)
  choose_mobile(first, "Monsoon")
  pencil(first, 6, "A")
  second = another_tab()
  expect (title(second), marks(second)) == ("Monsoon", "6A")
  pencil(second, 6, "A")
  expect marks(second) == ""
  first.reload()
  expect (title(first), cups(first), throws_left(first)) == ("Helping Hand", "A B C D", "11")
}

test "a closed tab's game outlasts Start over in a new tab, until a move replaces it" {
  closed = open_after(12)
  lob(closed, into_c)
  closed.close()
  tab = another_tab()
  tab.click("Start over")
  tab.reload()
  expect (cups(tab), throws_left(tab)) == ("A B 2C D", "10")
  tab.click("Start over")
  lob(tab, under_helping_hand)
  tab.reload()
  expect (cups(tab), throws_left(tab)) == ("A B C D", "10")
}

test "of two games that stand alike, the earlier one's tab doesn't erase the later" {
  set_time_limit(120s)
  (first, second) = (open_after(12), another_tab())
  (earlier, later, starts_over, kept) =
    each((into_c, into_c, false, "A B 2C D"), (under_helping_hand, at_nothing, true, "A B C D"))
  lob(first, earlier)
  lob(second, later)
  leave(first, starts_over)
  second.reload()
  expect (cups(second), throws_left(second)) == (kept, "10")
}

// There are few of these, so that two tabs' games often stand alike.
data Standing { title: Text = "Small Family", is_marked: Bool = false, misses: Int = 0 }

// `goes_on_from` is the step at which the game that this tab last opened on or stored was kept.
data Player { tab: BrowserTab, game: Standing = Standing {}, goes_on_from: Int? = none }
data Kept { game: Standing, by: BrowserTab, at_step: Int }

type Step = pencil | miss | start_over | choose_another | reload | close_and_open

fn standing(tab: BrowserTab) -> Standing {
  allowed = if title(tab) == "First Pair" { 8 } else { 9 }
  left = throws_left(tab).to_int() else panic("the game isn't over")
  Standing { title: title(tab), is_marked: marks(tab) != "", misses: allowed - left }
}

test "whatever two tabs do, only the one that last moved in the kept game can clear it" {
  set_time_limit(120s)
  var players = [Player { tab: open_after(1) }, Player { tab: another_tab() }]
  var rng = random.new(each(0..10)), kept: Kept? = none
  for at_step in 0..30 {
    edit player = players[rng.below(2)]
    step = Step.all[rng.below(Step.all.size)]
    match step {
      :pencil => {
        player.tab.press_in("Cup A", "enter")
        player.game.is_marked = not player.game.is_marked
      }
      :miss => {
        for _ in 0..5 { player.tab.press("shift+down") }
        player.tab.click("Throw")
        wait(2s)
        player.game.misses += 1
      }
      :start_over => {
        player.tab.click("Start over")
        player.game.misses = 0
      }
      :choose_another => {
        other = if player.game.title == "First Pair" { "Small Family" } else { "First Pair" }
        choose_mobile(player.tab, other)
        player.game = Standing { title: other }
      }
      :reload => player.tab.reload()
      :close_and_open => {
        player.tab.close()
        player.tab = another_tab()
      }
    }

    is_half_played = player.game.is_marked or player.game.misses > 0
    latest = if is_half_played { Kept { game: player.game, by: player.tab, at_step } } else { none }
    match step {
      :pencil | :miss => if is_half_played or kept?.at_step == player.goes_on_from { kept = latest }
      :start_over | :choose_another => if kept is none or kept?.by == player.tab { kept = latest }
      :reload | :close_and_open => player.game = kept?.game else Standing {}
    }

    if step is :reload | :close_and_open or kept == latest { player.goes_on_from = kept?.at_step }
    expect standing(player.tab) == player.game
  }

  expect standing(another_tab()) == (kept?.game else Standing {})
}

test "a welcome in one tab, and pressing its Play, leave another tab's game alone" {
  (watching, playing) = (another_tab(), open_after(0))
  pencil(playing, 6, "B")
  wait(40s)
  watching.click("Play")
  playing.reload()
  expect (title(playing), marks(playing)) == ("First Pair", "6B")
}

// What `begin_helping_hand` leaves in the browser, but for its stamp, which older saves lack.
const kept_text =
  `{"title":"Helping Hand","loads":[0,0,2,0],"throws_left":9,"was_hinted":false,"marks":[4,0,0,0]}`

fn expect_a_fresh_start(tab: BrowserTab, kept: Str?) {
  stars = tab.stored(:local, "progress")
  tab.store(:local, "game", kept)
  tab.reload()
  expect (title(tab), throws_left(tab)) == ("Helping Hand", "11")
  expect (cups(tab), marks(tab)) == ("A B C D", "")
  expect news(tab) == "Drag to where the lob should peak, and let go."
  tab.click("Mobiles")
  expect tab.texts(css(".total"))[0] == "12 of 36 stars"
  expect tab.stored(:local, "progress") == stars
}

test "a game that was kept with no stamp is picked up, and can be cleared" {
  tab = open_after(12)
  tab.store(:local, "game", kept_text)
  tab.reload()
  expect (cups(tab), marks(tab), throws_left(tab)) == ("A B 2C D", "4A", "9")
  choose_mobile(tab, "Monsoon")
  tab.reload()
  expect (cups(tab), marks(tab), throws_left(tab)) == ("A B C D", "", "11")
}

test "a kept game that's spoiled or missing is ignored, and costs no star" {
  set_time_limit(120s)
  tab = begin_helping_hand()
  expect tab.stored(:local, "game")?.cut_text(`,"stamp":`).0 == kept_text.strip_suffix("}")
  for spoiled in [
    kept_text.replace("]}", ""),
    kept_text.replace("Helping Hand", "Helping Foot"),
    kept_text.replace("[0,0,2,0]", "[0,0,9,0]"),
    kept_text.replace("[0,0,2,0]", "[0,2,2,0]"),
    kept_text.replace(":9", ":12"),
    "",
    "null",
    "[".repeat(100_000) + "]".repeat(100_000),
  ] {
    expect_a_fresh_start(tab, spoiled)
  }

  expect_a_fresh_start(tab, none)
}

const odd_values = [
  "-1", "2.5", "1e99", "9007199254740993", "9223372036854775807", "-9223372036854775808", "null",
  `"2"`, "[]",
]

test "no odd value in a kept game stops the page from opening" {
  set_time_limit(120s)
  tab = open_after(12)
  surprise =
    `{"title":"Untitled No. 12","recipe":{"order":{"surprise":["large",12]},"seed":12000099},`
      + `"loads":[0,0,0,0,0,0],"throws_left":11,"was_hinted":false,"marks":[0,0,0,0,0,0]}`
  tab.store(:local, "game", surprise)
  tab.reload()
  expect (title(tab), throws_left(tab)) == ("Untitled No. 12", "11")

  odd = odd_values[each(0..odd_values.size)]
  for number in ["2", "9", "4"] { expect_a_fresh_start(tab, kept_text.replace(number, odd)) }
  expect_a_fresh_start(tab, surprise.replace("12000099", odd))
  expect_a_fresh_start(tab, surprise.replace("12]", "{odd}]"))
}

test "if the browser won't store the game, it plays as usual, and no older position comes back" {
  tab = open_after(1)
  was_kept = each(false, true)
  tab.set_storage_full(not was_kept)
  follow_hint(tab)
  tab.set_storage_full(true)
  follow_hint(tab)
  expect (cups(tab), news(tab)) == ("1A 2B C", "Cup B caught the 2.")
  expect tab.count(role(:alert)) == 0
  tab.reload()
  expect (title(tab), cups(tab), throws_left(tab)) == ("Small Family", "A B C", "9")

  // A setting that can't be saved does raise a notice.
  tab.click("Sound")
  expect tab.count(role(:alert)) == 1
}
