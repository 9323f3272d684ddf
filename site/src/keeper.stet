// The half-played game that this browser keeps. It's read only as the page opens, so each tab goes
// on with its own game. It isn't in a slot, which would complain if the browser stored nothing.
import json
import uuid
import ./attempt { Attempt }
import ./bookmark { Bookmark }

const storage_key = "game"
const stamp_key = "stamp"

pub data Resumed { attempt: Attempt, kept: Bookmark }

// The game that the page opened on, if one was kept.
pub var resumed = resume()

// This tab's game, as it opened on it or last asked for it to be kept.
pub var own = @resumed?.kept

// The stamp that this tab last gave a game, even if that was before a reload.
var last_stamp = Storage.get(:session, stamp_key)

// The stamp is in the tab's storage only between pages, since a duplicated tab gets a copy of that.
task carry_stamp_over_reloads {
  loop {
    set_aside(none)
    await Window.wait_for(["pagehide"])
    set_aside(@last_stamp)
    await Window.wait_for(["pageshow"])
  }
}

pub fn set_aside(stamp: Str?) {
  claim before Storage.set(_, key, _) { key == "stamp" }

  _ = Storage.set(:session, stamp_key, stamp)
}

fn resume() -> Resumed? {
  kept = try stored()
  Resumed { attempt: try kept.resume(), kept }
}

fn stored() -> Bookmark? {
  json.try_decode<Bookmark>(try Storage.get(:local, storage_key))
}

// Keeps this tab's game after a move. If it isn't half played, or there's no room for it, the
// bookmark that it went on from is out of date, and is erased. One that another tab has stored
// since is left alone.
pub fn keep(latest: Bookmark?) {
  // The stars are under another key, so a kept game can't cost one.
  claim before Storage.set(_, key, _) { key == "game" }

  @last_stamp = "{uuid.v4(Random.bytes(16))}"
  stamped = latest?.stamped(@last_stamp)
  is_stored = stamped is some(it) and Storage.set(:local, storage_key, json.encode(it))
  if not is_stored and @own is not none and stored() == @own {
    _ = Storage.set(:local, storage_key, none)
  }

  @own = stamped
}

// Keeps a game that has just been begun, unless the one that's kept was last played in another tab.
pub fn begin(fresh: Bookmark?) {
  if stored() is some(kept) and not is_last_played_here(kept) { @own = fresh } else { keep(fresh) }
}

// A game with no stamp belongs to any tab that opened on it.
fn is_last_played_here(kept: Bookmark) -> Bool {
  if kept.stamp is none { kept == @own } else { kept.stamp == @last_stamp }
}
