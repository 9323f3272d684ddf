// The half-played game that this browser keeps. It's read only as the page opens, so each tab goes
// on with its own game. It isn't in a slot, which would complain if the browser stored nothing.
import json
import ./attempt { Attempt }
import ./bookmark { Bookmark }

pub const storage_key = "game"

pub data Resumed { attempt: Attempt, marks: List<Int> }

// The game that the page opened on, if one was kept.
pub var resumed = resume()

fn resume() -> Resumed? {
  kept = try stored()
  Resumed { attempt: try kept.resume(), marks: kept.marks }
}

fn stored() -> Bookmark? {
  json.try_decode<Bookmark>(try Storage.get(:local, storage_key))
}

pub fn keep(latest: Bookmark?) {
  _ = Storage.set(:local, storage_key, latest.map(it => json.encode(it)))
}
