// The best stars that have been won on each mobile, by its title.
import ./attempt { Attempt }
import ./game { Stars }

pub fn keep_best(edit stars: Map<Text, Stars>, attempt: Attempt) {
  spec title = attempt.exhibit.title
  claim stars.get(title) == max(attempt.game.stars(), (old stars).get(title) else 0)
  claim every other: Text { other == title or stars.get(other) == (old stars).get(other) }

  // Nobody loses a star.
  claim every name, was in old stars { stars.get(name) is some(now) and now >= was }

  had = stars.get(attempt.exhibit.title) else 0
  stars[attempt.exhibit.title] = max(had, attempt.game.stars())
}
