// What's written down of a half-played game, and how the game is picked up from that.
import json { Json }
import ./attempt { Attempt }
import ./commission { Recipe }
import ./gallery { Exhibit, tour }
import ./game { Game, Throw, is_position, spare_throws }
import ./mobile { is_placing }

// `marks` has every pencil mark, even one that a catch is hiding for now. `stamp` is new each
// time that a game is stored, which tells apart two that stand alike. Older saves have none.
pub data Bookmark {
  title: Text,
  recipe: Recipe?,
  loads: List<Int>,
  throws_left: Int,
  was_hinted: Bool,
  marks: List<Int>,
  stamp: Text? = none,
}

pub Bookmark is Json { is_saved = true }

fn is_half_played(game: Game, marks: [Int]) -> Bool {
  game.outcome() == :playing and (game.throws_made() > 0 or marks.any(mark => mark != 0))
}

// It's none unless the game is half played. A throw that's under way counts as landed.
pub fn Bookmark.of(attempt: Attempt, marks: [Int]) -> Bookmark? {
  spec ahead = attempt.settled()
  spec is_touched = ahead.throws_left < ahead.par + spare_throws or any mark in marks { mark != 0 }
  claim (result is not none) == (ahead.outcome() is not (:won | :lost) and is_touched)
  claim if result is some(kept) {
    kept.title == attempt.exhibit.title and kept.recipe == attempt.exhibit.recipe
  }

  game = attempt.settled()
  if not is_half_played(game, marks) { return none }
  Bookmark {
    title: attempt.exhibit.title,
    recipe: attempt.exhibit.recipe,
    loads: game.loads,
    throws_left: game.throws_left,
    was_hinted: game.was_hinted,
    marks,
  }
}

pub fn Bookmark.stamped(self, stamp: Text?) -> Bookmark { Bookmark { ..self, stamp } }

// It's none unless this is a half-played game that fits its mobile.
pub fn Bookmark.resume(self) -> Attempt? {
  claim if result is some(attempt) {
    attempt.exhibit.title == @title
      and attempt.is_ready()
      and is_position(attempt.game.mobile, attempt.game.par, @loads, @throws_left)
      and is_placing(attempt.game.mobile, @marks)
  }

  @resume_on(try @exhibit())
}

fn Bookmark.exhibit(self) -> Exhibit? {
  recipe = @recipe else return tour.first_where(exhibit => exhibit.title == @title)
  remade = try recipe.remake()
  if remade.title == @title { remade } else { none }
}

fn Bookmark.resume_on(self, exhibit: Exhibit) -> Attempt? {
  resumed = try Attempt.resume(exhibit, @loads, @throws_left, @was_hinted)
  if not exhibit.rig.mobile.fits(@marks) { return none }
  if is_half_played(resumed.game, @marks) { resumed } else { none }
}

// Writing a game down and picking it up on the same mobile loses no catch and no pencil mark. Nor
// does it forget a hint, or give back a throw, even one that has yet to land.
pub proof fn nothing_is_lost(attempt: Attempt, marks: [Int]) {
  require is_placing(attempt.game.mobile, marks)

  spec throws_under_way = if attempt.pending is none { 0 } else { 1 }
  claim if Bookmark.of(attempt, marks) is some(kept) {
    kept.marks == marks
      and kept.resume_on(attempt.exhibit) is some(resumed)
      and resumed.game.throws_left == attempt.game.throws_left - throws_under_way
      and resumed.game.was_hinted == attempt.game.was_hinted
      and every cup, load in attempt.game.loads {
        resumed.game.loads[cup] == match attempt.pending {
          some(Throw { weight, landing: :caught(into) }) if into == cup => weight
          else => load
        }
      }
  }

  game.each_game_is_a_position(attempt.settled())
}

pub proof fn a_bookmark_reads_back(kept: Bookmark) {
  claim json.try_decode<Bookmark>(json.encode(kept)) == kept
}
