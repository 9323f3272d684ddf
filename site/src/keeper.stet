// The half-played game that this browser keeps. It's read only as the page opens, so each tab goes
// on with its own game. It isn't in a slot, which would complain if the browser stored nothing.
import json
import ./attempt { Attempt }
import ./bookmark { Bookmark }

const storage_key = "game"

pub data Resumed { attempt: Attempt, marks: List<Int> }

// The game that the page opened on, if one was kept.
pub var resumed = resume()

// This tab's game, as it last asked for it to be kept.
pub var own = if @resumed is some(it) { Bookmark.of(it.attempt, it.marks) } else { none }

fn resume() -> Resumed? {
  kept = try stored()
  Resumed { attempt: try kept.resume(), marks: kept.marks }
}

fn stored() -> Bookmark? {
  json.try_decode<Bookmark>(try Storage.get(:local, storage_key))
}

// Keeps this tab's game. If it isn't half played, or there's no room for it, this tab's earlier
// bookmark is out of date, and is erased. One that another tab has stored since is left alone.
pub fn keep(latest: Bookmark?) {
  // The stars are under another key, so a kept game can't cost one.
  claim before Storage.set(_, key, _) { key == "game" }

  is_stored = latest is some(it) and Storage.set(:local, storage_key, json.encode(it))
  if not is_stored and @own is not none and stored() == @own {
    _ = Storage.set(:local, storage_key, none)
  }

  @own = latest
}
