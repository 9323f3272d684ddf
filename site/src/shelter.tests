import random
import ./gallery { straight_exhibits }
import ./room
import ./rig { three_cup_rig }

// With shorter cords, A and B hang close under their arm.
pub fn tight_rig() -> Rig {
  Rig { ..three_cup_rig(), cup_cords: [80.0, 90.0, 140.0], thrower_x: 300.0 }
}

test "a catch changes which cups are sheltered" {
  expect sheltered_cups(tight_rig(), [0, 0, 0]) == [false, true, false]
  expect sheltered_cups(tight_rig(), [1, 0, 0]) == [false, true, true]
  expect sheltered_cups(tight_rig(), [0, 0, 6]) == [true, true, false]
}

test "a full cup has no lob, and doesn't count as sheltered" {
  expect clear_lob(three_cup_rig(), [0, 0, 6], 2) is none
  expect not is_sheltered(three_cup_rig(), [0, 0, 6], 2)
}

test "a clear lob is caught when it's really thrown, even a little off" {
  rig = Rig { ..three_cup_rig(), thrower_x: F64(each(150, 480, 800)) }
  loads = [each(0, 1), each(0, 2), each(0, 6)]
  course = Course(rig.origin(), rig.at_rest(loads), loads)
  for cup in 0..3 {
    peak = clear_lob(rig, loads, cup) else continue
    expect course.throw(peak).knocks.is_empty()
    for (x, y) in [(0.0, 0.0), (6.0, 0.0), (-6.0, 0.0), (0.0, 6.0), (0.0, -6.0)] {
      expect course.throw(peak + Vector { x, y }).landing == :caught(cup)
    }
  }
}

// How far the middle of a weight is from a cup that has its lid on.
fn gap(at: Vector, mouth: Vector) -> F64 {
  half = Vector { x: room.cup_radius }
  if at.y > mouth.y { return at.distance_to(mouth) - room.cup_radius }
  at.distance_to(at.nearest_between(mouth - half, mouth + half))
}

// Throws a grid of lobs, moved by `shift`, and returns how many a lid turned away.
fn check_lids(rig: Rig, loads: [Int], shift: Vector) -> Int {
  (course, sheltered) = (Course.through(rig, loads), sheltered_cups(rig, loads))
  var turned_away = 0
  for x in 0..900 by 20 {
    for y in 20..570 by 20 {
      peak = Vector { x: F64(x), y: F64(y) } + shift
      (bare, flight) = (course.throw(peak), flight_of(rig, loads, peak))
      if bare.landing is :caught(cup) and sheltered[cup] {
        check_bounce(flight, bare, cup, rig.at_rest(loads).cups[cup].mouth)
        turned_away += 1
      } else {
        expect flight == bare
      }
    }
  }

  turned_away
}

fn check_bounce(flight: Flight, bare: Flight, cup: Size, mouth: Vector) {
  knockout = flight.knockout else panic("a lid puts a weight out of play")
  (step, path) = (knockout.step, flight.path)
  expect flight.landing == :missed and knockout.by == :lid(cup) and flight.knocks.last() == step
  expect path[..step] == bare.path[..step]

  // It touches the cup, goes up, and falls to the floor without ever sinking into that cup.
  expect gap(path[step], mouth).is_near(room.weight_radius, 0.001)
  expect path[step + 1].y < path[step].y
  expect path.all(at => gap(at, mouth) > room.weight_radius / 2.0)
  expect path[path.size - 1].y >= room.floor - room.weight_radius
}

// The grids pass through (284, 151), (410, 355) and (125, 470), which would all get in.
test "the lids of Shy Red, After You and Monsoon each turn some lobs away" {
  expect check_lids(straight_exhibits[2].rig, [0, 0, 0], Vector { x: 4.0, y: 11.0 }) > 0
  expect check_lids(straight_exhibits[3].rig, [3, 0, 4], Vector { x: 10.0, y: 15.0 }) > 0
  expect check_lids(straight_exhibits[10].rig, [0; 6], Vector { x: 5.0, y: 10.0 }) > 0
}

test "a lob that a sheltered cup would have caught bounces away, and no other changes" (seed: u16) {
  set_time_limit(120s)
  var rng = random.new(seed)
  rig = straight_exhibits[rng.between(2, straight_exhibits.size - 1)].rig
  loads = rng.sample(rig.mobile.answer + [0; 9], rig.mobile.cup_count())
  _ = check_lids(rig, loads, Vector { x: rng.float(), y: rng.float() } * 20.0)
}
