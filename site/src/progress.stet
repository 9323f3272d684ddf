// The stars that this browser's player has won.
import json { Json }
import storage
import ./attempt { Attempt }
import ./best { keep_best }
import ./gallery { Exhibit, exhibits }
import ./game { Stars }

// The best result so far, by the mobile's title.
data Progress { stars: Map<Text, Stars> = Map() }
Progress is Json

live saved = storage.slot("progress", Progress {}, from_text: read_progress)

fn read_progress(text: Str) -> Progress? { json.try_decode<Progress>(text) else salvage(text) }

data Unchecked { stars: Map<Text, json.RawJson> }
Unchecked is Json

// The entries that can be read, so that a damaged one doesn't cost the others.
fn salvage(text: Str) -> Progress? {
  var progress = Progress {}
  for title, entry in (try json.try_decode<Unchecked>(text)).stars {
    progress.stars[title] = json.try_decode<Stars>(entry.text()) else continue
  }

  progress
}

pub live total_stars = exhibits.sum(exhibit => stars_for(exhibit.title))

pub fn stars_for(title: Str) -> Stars { @saved.value.stars.get(title) else 0 }

// This changes the newest saved value, since another tab may have won stars too.
pub fn record(attempt: Attempt) { @saved.change(it => keep_best(edit it.stars, attempt)) }

pub fn first_unsolved() -> Exhibit {
  exhibits.first_where(exhibit => stars_for(exhibit.title) == 0) else exhibits[0]
}
