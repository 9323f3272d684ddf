import ./commission { finish, surprise }
import ./gallery { counterweight_exhibits, showpiece, straight_exhibits }
import ./helpers { at_nothing, into_a, then_into_b }
import ./plan { toggle_mark }
import ./shelter { clear_lob }
import ./vector { Vector }

fn first_pair_after(peaks: [Vector]) -> Attempt {
  var attempt = Attempt(straight_exhibits[0])
  for peak in peaks {
    expect attempt.launch(peak) is not none and attempt.land() is not none
  }

  attempt
}

test "a game has a bookmark from its first throw or pencil mark, until it's over" {
  expect Bookmark.of(first_pair_after([]), [0, 0]) is none
  expect Bookmark.of(first_pair_after([]), [0, 3]) is not none
  expect Bookmark.of(first_pair_after([at_nothing]), [0, 0]) is not none
  expect Bookmark.of(first_pair_after(List.filled(7, at_nothing)), [0, 0]) is not none
  expect Bookmark.of(first_pair_after(List.filled(8, at_nothing)), [0, 3]) is none
  expect Bookmark.of(first_pair_after([into_a, then_into_b]), [0, 3]) is none
}

type Move = toss(slot: u8, cup: u8) | miss | tip_out(cup: u8) | pencil(slot: u8, cup: u8) | hint

fn make(move: Move, edit attempt: Attempt, edit marks: List<Int>) {
  weights = attempt.exhibit.rig.mobile.weights()
  match move {
    :toss(slot, cup) => {
      attempt.pick(weights[slot % weights.size])
      peak = clear_lob(attempt.exhibit.rig, attempt.game.loads, cup % weights.size)
      _ = attempt.launch(peak else at_nothing)
    }
    :miss => _ = attempt.launch(at_nothing)
    :tip_out(cup) => _ = attempt.tip_out(cup % weights.size)
    :pencil(slot, cup) =>
      marks = toggle_mark(marks, cup % weights.size, weights[slot % weights.size])
    :hint => _ = attempt.take_hint()
  }

  _ = attempt.land()
}

// One of the twenty, or a surprise that's quick to find.
fn any_exhibit(choice: u8) -> Exhibit {
  tour.get(choice % (tour.size + 1)) else finish(surprise(:large, 12))
}

test "after any moves on any mobile, a bookmark's text brings the game back" (
  choice: u8,
  moves: [Move; 8],
) {
  set_time_limit(120s)
  var attempt = Attempt(any_exhibit(choice))
  var marks = List.filled(attempt.game.loads.size, 0)
  for move in moves {
    make(move, edit attempt, edit marks)
    kept = json.decode<Bookmark>(json.encode(Bookmark.of(attempt, marks) else continue))
    resumed = kept.resume() else panic("a game that was played fits its mobile")
    (was, now) = (attempt.game, resumed.game)
    expect resumed.exhibit == attempt.exhibit and kept.marks == marks
    expect now.loads == was.loads and now.tray.sorted() == was.tray.sorted()
    expect (now.throws_left, now.was_hinted) == (was.throws_left, was.was_hinted)
    expect resumed.held() == was.tray.min()
  }
}

// Helping Hand's weights are 2, 3, 4 and 5, and it starts with 11 throws.
const intact = Bookmark {
  title: "Helping Hand",
  recipe: none,
  loads: [0, 0, 2, 0],
  throws_left: 9,
  was_hinted: false,
  marks: [4, 0, 0, 0],
}

test "a bookmark that doesn't fit its mobile, or whose game isn't half played, resumes nothing" {
  expect intact.resume() is not none
  for spoiled in [
    Bookmark { ..intact, title: "Helping Foot" },
    Bookmark { ..intact, title: "First Pair" },
    Bookmark { ..intact, loads: [0, 0, 9, 0] },
    Bookmark { ..intact, loads: [2, 0, 2, 0] },
    Bookmark { ..intact, throws_left: 11 },
    Bookmark { ..intact, throws_left: 0 },
    Bookmark { ..intact, marks: [] },
    Bookmark { ..intact, marks: [4, 0, 0, 0, 0] },
    Bookmark { ..intact, marks: [9, 0, 0, 0] },
    Bookmark { ..intact, marks: [4, 4, 0, 0] },
    Bookmark { ..intact, loads: counterweight_exhibits[0].rig.mobile.answer, throws_left: 6 },
    Bookmark { ..intact, loads: [0, 0, 0, 0], marks: [0, 0, 0, 0], throws_left: 11 },
  ] {
    expect spoiled.resume() is none
  }
}

fn with_a_mark(exhibit: Exhibit) -> Bookmark {
  answer = exhibit.rig.mobile.answer
  marks = toggle_mark(List.filled(answer.size, 0), 0, answer[0])
  Bookmark.of(Attempt(exhibit), marks) else panic("a mark is enough")
}

test "the seal's showpiece isn't resumed, and nor is a surprise under another title" {
  expect with_a_mark(showpiece).resume() is none
  kept = with_a_mark(finish(surprise(:small, 1)))
  expect kept.resume() is not none
  expect Bookmark { ..kept, title: each("Untitled No. 2", "Two by Two") }.resume() is none
}
