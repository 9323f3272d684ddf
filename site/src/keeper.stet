// The half-played game that this browser keeps. It's read only as the page opens, so each tab goes
// on with its own game. It isn't in a slot, which would complain if the browser stored nothing.
//
// All of a browser's tabs share that one place. A move in any tab takes it over, but a tab that
// only leaves its game may clear the place just if it made the last move there.
import json
import uuid
import ./attempt { Attempt }
import ./bookmark { Bookmark }

const game_key = "game"
const stamp_key = "stamp"

pub data Resumed { attempt: Attempt, kept: Bookmark }

// The game that the page opened on, if one was kept.
pub var resumed = resume()

// A tab's game, and apart from it the stamp that it was kept under, if any. A game is borrowed if
// another tab made its last move, and this one has only opened on it.
data TabGame { bookmark: Bookmark, stamp: Text? = none, is_borrowed: Bool = false }
  where bookmark.stamp is none

// This tab's game, while it's half played.
var own = @resumed.map(it => opened_on(it.kept))
pub live own_bookmark = @own?.bookmark

fn resume() -> Resumed? {
  kept = try stored()
  Resumed { attempt: try kept.resume(), kept }
}

fn stored() -> Bookmark? { json.try_decode<Bookmark>(try Storage.get(:local, game_key)) }

// An older save has no stamp, and belongs to any tab that opens on it.
fn opened_on(kept: Bookmark) -> TabGame {
  is_borrowed = kept.stamp is not none and kept.stamp != Storage.get(:session, stamp_key)
  TabGame { bookmark: kept.stamped(none), stamp: kept.stamp, is_borrowed }
}

fn TabGame.as_stored(self) -> Bookmark { @bookmark.stamped(@stamp) }

// Whether this is the game that's kept now. It isn't once another tab has moved.
fn TabGame.is_kept(self) -> Bool { stored() == @as_stored() }

// Keeps this tab's game as a move has left it. If it isn't half played, or there's no room for it,
// the game that it went on from is out of date, and is erased. One that another tab has stored
// since is left alone.
pub fn keep_move(latest: Bookmark?) {
  // The stars are under another key, so a kept game can't cost one.
  claim before Storage.set(_, key, _) { key == "game" }

  next = latest.map(bookmark => TabGame { bookmark, stamp: "{uuid.v4(Random.bytes(16))}" })
  is_stored = next is some(it) and Storage.set(:local, game_key, json.encode(it.as_stored()))
  if not is_stored and @own is some(earlier) and earlier.is_kept() {
    _ = Storage.set(:local, game_key, none)
  }

  @own = next
}

// Starting over or changing mobile counts as a move, unless the kept game is another tab's.
pub fn keep_new_game(fresh: Bookmark?) {
  if stored() is none or (@own is some(left) and not left.is_borrowed and left.is_kept()) {
    keep_move(fresh)
  } else {
    @own = fresh.map(bookmark => TabGame { bookmark })
  }
}

// A reloaded tab knows its own game by the stamp. That's in the tab's storage only between pages,
// since a duplicated tab gets a copy of what's there.
task carry_stamp_over_reloads {
  loop {
    erase_stamp()
    await Window.wait_for(["pagehide"])
    store_own_stamp()
    await Window.wait_for(["pageshow"])
  }
}

fn store_own_stamp() {
  claim before Storage.set(_, key, _) { key == "stamp" }

  if @own is some(own) and not own.is_borrowed { _ = Storage.set(:session, stamp_key, own.stamp) }
}

fn erase_stamp() {
  claim before Storage.set(_, key, _) { key == "stamp" }

  _ = Storage.set(:session, stamp_key, none)
}
