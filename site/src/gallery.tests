import random
import ./clearance { swings_freely }
import ./rig { blueprint }
import ./route { after_hint, after_throwing_route, find_route, straight_hint }
import ./screening { has_room_and_route }
import ./shelter { sheltered_cups }

test "each straight exhibit has room, and its route wins three stars when it's really thrown" {
  rig = straight_exhibits[each(0..straight_exhibits.size)].rig
  expect has_room_and_route(rig)
  expect after_throwing_route(rig).stars() == 3
}

// People's stars are saved by title, so a change to the workshop mustn't swap the mobiles.
test "the straight exhibits stay as they are" {
  blueprints = straight_exhibits.map(exhibit => "{exhibit.title}\n{blueprint(exhibit.rig)}")
  expect blueprints.join("\n\n") == """
    First Pair
    answer 3 6, arms A 2:1 B
    cords 98.1 and 207.2 242.0
    notch 70.0, hook 485.0, seal 452.8

    Small Family
    answer 1 2 4, arms AB 4:3 C, A 2:1 B
    cords 118.0 81.0 and 223.8 143.7 222.1
    notch 70.0, hook 555.0, seal 510.0

    Shy Red
    answer 5 6 1, arms A 7:5 BC, B 1:6 C
    cords 128.5 119.0 and 167.0 261.4 100.9
    notch 41.7, hook 366.7, seal 647.2

    After You
    answer 3 2 4, arms A 4:2 BC, B 2:1 C
    cords 126.2 88.9 and 269.4 222.2 169.8
    notch 70.0, hook 485.0, seal 135.7

    Two by Two
    answer 4 8 3 1, arms AB 2:6 CD, A 2:1 B, C 1:3 D
    cords 162.1 65.9 105.9 and 173.9 159.0 182.0 139.6
    notch 57.7, hook 305.8, seal 454.8

    Wide Wings
    answer 1 3 2 4, arms AB 6:4 CD, A 3:1 B, C 2:1 D
    cords 158.5 102.4 90.5 and 123.7 182.4 217.4 225.0
    notch 53.6, hook 557.1, seal 168.4

    Trailing Vine
    answer 5 6 3 1, arms A 4:2 BCD, B 2:3 CD, C 1:3 D
    cords 131.4 110.8 106.6 and 201.7 211.3 112.8 95.9
    notch 62.5, hook 325.0, seal 244.6

    Five Finches
    answer 3 6 5 1 2, arms AB 8:9 CDE, A 2:1 B, CD 2:6 E, C 1:5 D
    cords 126.1 62.4 92.1 105.6 and 233.7 172.0 130.9 133.5 157.4
    notch 30.0, hook 375.0, seal 374.1

    Changeable Weather
    answer 6 2 8 3 1, arms AB 6:4 CDE, A 1:3 B, C 2:4 DE, D 1:3 E
    cords 136.1 85.3 110.6 69.2 and 234.7 222.9 185.7 118.0 150.2
    notch 41.7, hook 366.7, seal 355.6

    Sunday Orchard
    answer 2 7 6 5 4 1, arms ABC 4:6 DEF, AB 2:3 C, A 7:2 B, D 2:2 EF, E 1:4 F
    cords 89.1 80.6 117.7 48.8 76.4 and 157.8 202.9 208.7 216.9 163.6 246.8
    notch 30.0, hook 465.0, seal 233.9

    Monsoon
    answer 6 4 8 9 2 1, arms ABC 4:6 DEF, AB 4:5 C, A 2:3 B, D 1:3 EF, E 1:2 F
    cords 113.8 109.3 89.3 69.9 75.0 and 183.6 110.9 188.2 255.8 217.6 153.9
    notch 35.7, hook 432.1, seal 363.1

    Constellation
    answer 1 2 9 4 8 3 5, arms ABCDE 3:9 FG, ABC 3:3 DE, AB 3:1 C, A 2:1 B, D 2:1 E, F 5:3 G
    cords 128.6 66.9 62.6 72.8 71.6 101.1 and 141.8 158.0 188.8 208.6 246.9 238.7 235.2
    notch 32.6, hook 433.7, seal 712.4
    """
}

test "each counterweight mobile has room to swing, and no straight order" {
  rig = counterweight_exhibits[each(0..counterweight_exhibits.size)].rig
  expect swings_freely(rig)
  expect find_route(rig, List.filled(rig.mobile.cup_count(), 0)) is none
}

test "the counterweight mobiles stay as they are" {
  blueprints = counterweight_exhibits.map(it => "{it.title}, par {it.par}\n{blueprint(it.rig)}")
  expect blueprints.join("\n\n") == """
    Helping Hand, par 5
    answer 4 2 5 3, arms AB 8:6 CD, A 1:2 B, C 3:5 D
    cords 128.7 71.5 94.6 and 162.9 190.8 210.0 237.0
    notch 37.5, hook 412.5, seal 637.2

    Stand-In, par 5
    answer 2 8 7 3, arms AB 4:4 CD, A 4:1 B, C 3:7 D
    cords 99.4 102.9 119.9 and 255.5 150.8 167.1 133.3
    notch 39.5, hook 390.8, seal 547.4

    Musical Chairs, par 6
    answer 2 3 1 5, arms ABC 5:6 D, A 4:2 BC, B 1:3 C
    cords 146.3 117.4 88.1 and 134.0 101.4 106.4 200.3
    notch 50.0, hook 525.0, seal 658.2

    Out and Back, par 6
    answer 3 5 2 4 6, arms AB 9:6 CDE, A 5:3 B, C 5:1 DE, D 3:2 E
    cords 141.8 108.9 106.3 73.9 and 218.1 184.0 148.1 134.5 95.8
    notch 32.6, hook 531.5, seal 225.1

    Borrowed Time, par 6
    answer 3 7 5 1 4, arms AB 6:6 CDE, A 7:3 B, CD 4:6 E, C 1:5 D
    cords 91.1 96.1 106.3 99.8 and 191.0 241.7 194.2 92.5 240.0
    notch 30.0, hook 465.0, seal 271.8

    Understudy, par 6
    answer 1 3 6 4 8, arms ABC 6:5 DE, AB 3:2 C, A 3:1 B, D 2:1 E
    cords 132.5 85.6 76.8 83.8 and 118.5 132.6 221.2 159.1 223.2
    notch 41.7, hook 575.0, seal 513.0

    Long Way Round, par 7
    answer 3 4 2 5 1, arms AB 8:7 CDE, A 4:3 B, C 3:1 DE, D 1:5 E
    cords 133.8 74.2 72.7 103.5 and 207.8 253.5 215.8 144.0 133.4
    notch 30.0, hook 435.0, seal 443.3

    Two Helpers, par 7
    answer 6 4 2 9 5, arms ABC 7:6 DE, AB 1:5 C, A 2:3 B, D 5:9 E
    cords 110.9 104.6 87.0 119.5 and 142.1 100.9 205.1 183.8 241.8
    notch 30.0, hook 375.0, seal 496.6
    """
}

test "Shy Red begins sheltered, and a catch brings it out" {
  rig = straight_exhibits[2].rig
  expect sheltered_cups(rig, [0, 0, 0]) == [true, false, false]
  expect sheltered_cups(rig, [0, 6, 1]) == [false, false, false]
}

test "After You can be spoiled by a weight that's in its right cup" {
  rig = straight_exhibits[3].rig
  expect [[3, 0, 0], [0, 2, 0], [0, 0, 4]].any(loads => find_route(rig, loads) is none)
}

test "half of Monsoon's cups begin sheltered" {
  expect sheltered_cups(straight_exhibits[10].rig, [0; 6]).count(it => it) == 3
}

test "from any mess, doing as the hints say reaches the answer" {
  set_time_limit(120s)
  rig = straight_exhibits[each(0..straight_exhibits.size)].rig
  answer = rig.mobile.answer
  var rng = random.new(each(0..4))
  var loads = answer.map(weight => if rng.chance(0.6) { weight } else { 0 })
  if rng.chance(0.3) { rng.shuffle(edit loads) }
  for _ in 0..2 * answer.size {
    hint = straight_hint(rig, loads) else break
    loads = after_hint(rig, loads, hint)
  }

  expect loads == answer
}

// A hint empties the wrong cups first, so every game comes down to one of these positions.
test "the hints reach the answer from every position that has no weight in a wrong cup" {
  set_time_limit(120s)
  rig = straight_exhibits[each(0..straight_exhibits.size)].rig
  answer = rig.mobile.answer
  var next = Map<List<Int>, List<Int>>()
  for cups in 0..2.pow(answer.size) - 1 {
    loads = List.filled_by(answer.size, cup => answer[cup] * (cups / 2.pow(cup) % 2))
    hint = straight_hint(rig, loads) else panic("there's no hint for {loads}")
    next[loads] = after_hint(rig, loads, hint)
  }

  for start in next.keys() {
    var loads = start
    for _ in 0..2 * answer.size { loads = next.get(loads) else break }
    expect loads == answer
  }
}

test "the next mobile goes on from the twelve to the eight, and stops at the last" {
  expect after(straight_exhibits[11])?.title == "Helping Hand"
  for i, exhibit in counterweight_exhibits {
    expect after(exhibit) == counterweight_exhibits.get(i + 1)
  }
}
