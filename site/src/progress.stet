// The stars that this browser's player has won.
import json { Json }
import storage
import ./gallery { Exhibit, exhibits }
import ./game { Stars }

// The best result so far, by the mobile's title.
data Progress { stars: Map<Text, Stars> = Map() }
Progress is Json

live saved = storage.slot("progress", Progress {})

pub live total_stars = exhibits.sum(exhibit => stars_for(exhibit.title))

pub fn stars_for(title: Str) -> Stars { @saved.value.stars.get(title) else 0 }

pub fn record(title: Text, stars: Stars) {
  @saved.change(it => it.stars[title] = max(stars, it.stars.get(title) else 0))
}

pub fn first_unsolved() -> Exhibit {
  exhibits.first_where(exhibit => stars_for(exhibit.title) == 0) else exhibits[0]
}
