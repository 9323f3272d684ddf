// The stars that this browser's player has won.
import json { Json }
import storage
import ./attempt { Attempt }
import ./best { keep_best, merge }
import ./gallery { Exhibit, tour }
import ./game { Stars }

// The best result so far, by the mobile's title.
data Progress { stars: Map<Text, Stars> = Map() }
Progress is Json

live saved =
  storage.slot("progress", Progress {}, from_text: read_progress, on.outside_change: save_wins())

// What has been won in this tab. A browser has no lock on its storage, so another tab's save can
// overwrite one of these, which is then saved again.
var wins = Map<Text, Stars>()

fn read_progress(text: Str) -> Progress? { json.try_decode<Progress>(text) else salvage(text) }

data Unchecked { stars: Map<Text, json.RawJson> }
Unchecked is Json

// The entries that can be read, so that a damaged one doesn't cost the others.
fn salvage(text: Str) -> Progress? {
  var progress = Progress {}
  for title, entry in (try json.try_decode<Unchecked>(text)).stars {
    progress.stars[title] = json.try_decode<Stars>(entry.text()) else continue
  }

  progress
}

pub fn total_stars(collection: [Exhibit]) -> Int {
  collection.sum(exhibit => stars_for(exhibit.title))
}

// The totals count only the collections, but a daily or a surprise is experience too.
pub live is_newcomer = @saved.value.stars.all((_, stars) => stars == 0)

pub fn stars_for(title: Str) -> Stars { @saved.value.stars.get(title) else 0 }

pub fn record(attempt: Attempt) {
  keep_best(edit @wins, attempt)
  save_wins()
}

// This changes the newest saved value, since another tab may have won stars as well.
pub fn save_wins() {
  own = @wins
  if not own.is_empty() { @saved.change(it => merge(edit it.stars, own)) }
}

pub fn first_unsolved() -> Exhibit {
  tour.first_where(exhibit => stars_for(exhibit.title) == 0) else tour[0]
}
