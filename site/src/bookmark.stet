// What's written down of a half-played game, and how the game is picked up from that.
import json { Json }
import ./attempt { Attempt }
import ./commission { Recipe }
import ./gallery { Exhibit, tour }
import ./game { Game }

// `marks` has every pencil mark, even one that a catch is hiding for now.
pub data Bookmark {
  title: Text,
  recipe: Recipe?,
  loads: List<Int>,
  throws_left: Int,
  was_hinted: Bool,
  marks: List<Int>,
}

pub Bookmark is Json { is_saved = true }

fn is_half_played(game: Game, marks: [Int]) -> Bool {
  game.outcome() == :playing and (game.throws_made() > 0 or marks.any(mark => mark != 0))
}

// It's none unless the game is half played. A throw that hasn't landed is left out.
pub fn Bookmark.of(attempt: Attempt, marks: [Int]) -> Bookmark? {
  if not is_half_played(attempt.game, marks) { return none }
  Bookmark {
    title: attempt.exhibit.title,
    recipe: attempt.exhibit.recipe,
    loads: attempt.game.loads,
    throws_left: attempt.game.throws_left,
    was_hinted: attempt.game.was_hinted,
    marks,
  }
}

// It's none unless this is a half-played game that fits its mobile.
pub fn Bookmark.resume(self) -> Attempt? { @resume_on(try @exhibit()) }

fn Bookmark.exhibit(self) -> Exhibit? {
  recipe = @recipe else return tour.first_where(exhibit => exhibit.title == @title)
  remade = try recipe.remake()
  if remade.title == @title { remade } else { none }
}

fn Bookmark.resume_on(self, exhibit: Exhibit) -> Attempt? {
  resumed = try Attempt.resume(exhibit, @loads, @throws_left, @was_hinted)
  if not exhibit.rig.mobile.fits(@marks) { return none }
  if is_half_played(resumed.game, @marks) { resumed } else { none }
}
