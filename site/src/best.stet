// The best stars that have been won on each mobile, by its title.
import ./attempt { Attempt }
import ./game { Stars }

// A winning throw has earned its stars even while it's under way.
pub fn keep_best(edit stars: Map<Text, Stars>, attempt: Attempt) {
  spec title = attempt.exhibit.title
  claim stars.get(title) == max(attempt.settled().stars(), (old stars).get(title) else 0)
  claim every other: Text { other == title or stars.get(other) == (old stars).get(other) }

  // Nobody loses a star.
  claim every name, was in old stars { stars.get(name) is some(now) and now >= was }

  had = stars.get(attempt.exhibit.title) else 0
  stars[attempt.exhibit.title] = max(had, attempt.settled().stars())
}

// Adds one tab's wins to the stars that are saved.
pub fn merge(edit stars: Map<Text, Stars>, wins: Map<Text, Stars>) {
  claim every title: Text {
    (stars.get(title) else 0) == max((old stars).get(title) else 0, wins.get(title) else 0)
  }

  for title, won in wins { stars[title] = max(won, stars.get(title) else 0) }
}
