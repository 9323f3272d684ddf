// Mobiles that are made to order: one for each day, and as many surprises as anyone wants.
import json { Json }
import time
import ./gallery { Exhibit }
import ./mobile { with_load }
import ./rig { Rig }
import ./route { find_route }
import ./screening { screened_draft }
import ./shelter { sheltered_cups }
import ./workshop { CupCount }

pub table Scale | cups: CupCount | label: Str {
  small         | 4              | "Small"
  medium        | 5              | "Medium"
  large         | 6              | "Large"
}

pub Scale is Json

pub const surprise_count = 9999
pub type SurpriseNumber = Int where 1 <= it <= surprise_count

pub type Order = daily(date: time.Date) | surprise(scale: Scale, number: SurpriseNumber)
pub Order is Json

// An order and the seed at which its search ended, so that its mobile can be made again at once.
pub data Recipe { order: Order, seed: Int }
pub Recipe is Json

// A search for the first good draft from some seed onward.
pub data Commission { order: Order, title: Text, caption: Text, cups: CupCount, seed: Int }

// Searches start this far apart, so that one day's doesn't run on into the next's.
const seeds_apart = 1_000_000

pub fn daily(date: time.Date) -> Commission {
  Commission {
    order: :daily(date),
    title: daily_title(date),
    caption: "One for each day, and the same for everyone.",
    cups: 5,
    seed: -date.day_number() * seeds_apart,
  }
}

pub fn daily_title(date: time.Date) -> Text { "Daily, {date}" }

pub fn surprise(scale: Scale, number: SurpriseNumber) -> Commission {
  Commission {
    order: :surprise(scale, number),
    title: "Untitled No. {number}",
    caption: "Fresh from the workshop. It has one answer, and an order in which that can be thrown.",
    cups: scale.cups,
    seed: number * seeds_apart,
  }
}

// Tries the next few seeds, so that the page can draw between calls.
pub fn Commission.work(edit self) -> Exhibit? {
  for _ in 0..200 {
    @seed += 1
    if @exhibit_at(@seed) is some(exhibit) { return exhibit }
  }

  none
}

fn Commission.exhibit_at(self, seed: Int) -> Exhibit? {
  rig = try screened_draft(@cups, seed)
  if not needs_an_order(rig) { return none }
  Exhibit {
    title: @title,
    caption: @caption,
    rig,
    par: @cups,
    recipe: Recipe { order: @order, seed },
  }
}

// It's none if the seed belongs to another order's search, or has no good draft.
pub fn Recipe.remake(self) -> Exhibit? {
  search = match @order {
    :daily(date) => daily(date)
    :surprise(scale, number) => surprise(scale, number)
  }

  if not (search.seed < @seed <= search.seed + seeds_apart) { return none }
  search.exhibit_at(@seed)
}

// Whether some cup is sheltered along the way, so that not every order will do.
fn needs_an_order(rig: Rig) -> Bool {
  var loads = List.filled(rig.mobile.cup_count(), 0)
  for toss in find_route(rig, loads) else [] {
    if sheltered_cups(rig, loads).has(true) { return true }
    loads = with_load(loads, toss.cup, toss.weight)
  }

  false
}
