// What a mobile is, and what it means for one to balance. Everything here is a whole number.
//
// Cups are numbered from left to right, so whatever hangs from one end of an arm is a run of
// neighboring cups. The arms, cords and cups themselves weigh nothing.
part proofs/mobile

pub type Weight = Int where 1 <= it <= 9

// How many notches lie between an arm's pivot and one of its ends.
pub type Distance = Int where 1 <= it <= 9

// The cups `first..middle` hang from the left end, and the cups `middle..end` from the right.
pub data Arm { first: Size, middle: Size, end: Size, left: Distance, right: Distance }
  where first < middle < end

// How much weight hangs from each end of an arm, and how hard that turns it.
pub data Pull { left_load: Int, right_load: Int, left: Int, right: Int }

// `loads` has the weight in each cup, and 0 for an empty one.
pub fn Arm.pull(self, loads: [Int]) -> Pull {
  require @end <= loads.size

  left_load = loads[@first..@middle].sum()
  right_load = loads[@middle..@end].sum()
  Pull { left_load, right_load, left: left_load * @left, right: right_load * @right }
}

pub fn Arm.is_balanced(self, loads: [Int]) -> Bool {
  require @end <= loads.size
  claim result == balances(self, loads)

  pull = @pull(loads)
  pull.left == pull.right
}

// The rule of the game: weight times distance is the same on both sides.
pub spec fn balances(arm: Arm, loads: [Int]) -> Bool {
  arm.end <= loads.size
    and loads[arm.first..arm.middle].sum() * arm.left
      == loads[arm.middle..arm.end].sum() * arm.right
}

// An empty arm is level too, but it isn't one that the player has balanced.
pub fn Pull.is_holding_level(self) -> Bool { @left == @right and @left > 0 }

pub const least_tilt = 3
pub const most_tilt = 15

// The angle at which an arm comes to rest, in degrees. It's positive when the right end is down.
pub fn Pull.tilt(self) -> Int {
  require @left >= 0 and @right >= 0
  claim (result == 0) == (@left == @right)
  claim (result > 0) == (@right > @left)

  // A near miss never passes for level.
  claim result == 0 or least_tilt <= result.abs() <= most_tilt

  if @left == @right { return 0 }
  excess = (@right - @left).abs()
  degrees = least_tilt + (most_tilt - least_tilt) * excess / (@left + @right)
  if @right > @left { degrees } else { -degrees }
}

// Whether `arms` are one tree over the cups `first..end`. That's a lone cup, or an arm that spans
// them all, followed by the tree at its left end, and then the tree at its right.
pub spec fn is_tree(arms: [Arm], first: Int, end: Int) -> Bool {
  top = arms.first() else return end == first + 1
  right_branch = top.middle - top.first
  top.first == first
    and top.end == end
    and right_branch <= arms.size
    and is_tree(arms[1..right_branch], first, top.middle)
    and is_tree(arms[right_branch..], top.middle, end)
}

pub spec fn are_all_different(weights: [Int]) -> Bool { weights.all_distinct(weight => weight) }

// `answer` is the arrangement that the mobile was built from, with a weight for each cup.
pub type Mobile { pub readonly arms: List<Arm>, pub readonly answer: List<Int> }
  claim @answer.size == @arms.size + 1
  claim is_tree(@arms, 0, @answer.size)
  claim every weight in @answer { 1 <= weight <= 9 }
  claim are_all_different(@answer)
  claim every arm in @arms { balances(arm, @answer) }

// The smallest mobile is a lone cup.
pub fn Mobile.cup(weight: Weight) -> Mobile {
  claim result.answer == [weight]

  Mobile { arms: [], answer: [weight] }
}

// Hangs two mobiles from a new arm, with the left one at `distance` and the right one wherever it
// balances. It's none if that isn't on a notch, or if they have a weight in common.
pub fn Mobile.join(left: Mobile, distance: Distance, right: Mobile) -> Mobile? {
  spec is_on_a_notch = any other: Distance {
    left.answer.sum() * distance == right.answer.sum() * other
  }

  claim (result is not none) == (is_on_a_notch and are_all_different(left.answer + right.answer))
  claim if result is some(joined) { joined.answer == left.answer + right.answer }

  if left.answer.any(weight => right.answer.has(weight)) { return none }
  pull = left.answer.sum() * distance
  right_load = right.answer.sum()
  if pull % right_load != 0 { return none }

  middle = left.cup_count()
  end = middle + right.cup_count()
  top = Arm { first: 0, middle, end, left: distance, right: try Distance.of(pull / right_load) }
  var arms: List<Arm> = [top]
  arms.extend(left.arms)
  arms.extend(right.arms.map(arm => arm.shifted(middle)))
  proof {
    prove arms[1..middle] == left.arms
    a_shifted_tree_is_a_tree(right.arms, arms[middle..], 0, right.answer.size, middle)
  }

  Mobile { arms, answer: left.answer + right.answer }
}

fn Arm.shifted(self, cups: Size) -> Arm {
  Arm { ..self, first: @first + cups, middle: @middle + cups, end: @end + cups }
}

// No arm is left out or listed twice: each two neighboring cups part at exactly one arm.
pub proof fn each_gap_has_one_arm(mobile: Mobile) {
  claim every gap in 1..mobile.answer.size { mobile.arms.count(arm => arm.middle == gap) == 1 } by {
    a_tree_parts_each_gap_once(mobile.arms, 0, mobile.answer.size, gap)
  }
}

// Every mobile has just one answer. No other arrangement of its weights balances every arm.
pub proof fn only_the_answer_balances(mobile: Mobile, loads: [Int]) {
  require is_permutation(loads, mobile.answer)
  claim (every arm in mobile.arms { balances(arm, loads) }) == (loads == mobile.answer)

  if every arm in mobile.arms { balances(arm, loads) } {
    the_total_fixes_each_cup(mobile.arms, 0, loads.size, loads, mobile.answer)
  }
}

pub fn Mobile.cup_count(self) -> Size { @answer.size }

// The weights that the player is given. They're sorted, so that their order gives nothing away.
pub fn Mobile.weights(self) -> List<Int> {
  claim is_permutation(result, @answer)

  @answer.sorted()
}

// These loads, but with `weight` in one cup. A weight of 0 empties it.
pub fn with_load(loads: [Int], cup: Size, weight: Int) -> List<Int> {
  List.filled_by(loads.size, i => if i == cup { weight } else { loads[i] })
}

// Whether `numbers` has one of the mobile's weights or a 0 for each cup, and no weight twice.
pub spec fn is_placing(mobile: Mobile, numbers: [Int]) -> Bool {
  numbers.size == mobile.answer.size and every i, number in numbers {
    number == 0 or (mobile.answer.has(number) and not numbers[..i].has(number))
  }
}

pub fn Mobile.fits(self, numbers: [Int]) -> Bool {
  claim result == is_placing(self, numbers)

  if numbers.size != @answer.size { return false }
  for i, number in numbers {
    if number != 0 and (not @answer.has(number) or numbers[..i].has(number)) { return false }
  }

  true
}

pub fn Mobile.is_level(self, loads: [Int]) -> Bool {
  require loads.size == @answer.size
  claim result == every arm in @arms { balances(arm, loads) }

  @arms.all(arm => arm.is_balanced(loads))
}

pub fn Mobile.tilts(self, loads: [Int]) -> List<F64> {
  @arms.map(arm => F64(arm.pull(loads).tilt()))
}
