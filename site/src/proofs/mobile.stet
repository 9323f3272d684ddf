// The inductions behind the claims in mobile.stet. Each follows a tree down its two branches.
part of mobile

// `moved` has the same arms, `cups` further to the right.
proof fn a_shifted_tree_is_a_tree(arms: [Arm], moved: [Arm], first: Int, end: Int, cups: Int) {
  require is_tree(arms, first, end), moved.size == arms.size
  require every i, arm in arms {
    moved[i].first == arm.first + cups
      and moved[i].middle == arm.middle + cups
      and moved[i].end == arm.end + cups
  }

  decreases arms.size
  claim is_tree(moved, first + cups, end + cups)

  if arms.first() is some(top) {
    split = top.middle - top.first
    a_shifted_tree_is_a_tree(arms[1..split], moved[1..split], first, top.middle, cups)
    a_shifted_tree_is_a_tree(arms[split..], moved[split..], top.middle, end, cups)
  }
}

proof fn a_tree_parts_each_gap_once(arms: [Arm], first: Int, end: Int, gap: Int) {
  require is_tree(arms, first, end)
  decreases arms.size
  claim arms.count(arm => arm.middle == gap) == if first < gap < end { 1 } else { 0 }

  if arms.first() is some(top) {
    split = top.middle - top.first
    a_tree_parts_each_gap_once(arms[1..split], first, top.middle, gap)
    a_tree_parts_each_gap_once(arms[split..], top.middle, end, gap)
  }
}

// A balanced arm can share its load between its two ends in just one way. So the load on a whole
// tree fixes the load on each branch, and so on down to the cups.
proof fn the_total_fixes_each_cup(arms: [Arm], first: Int, end: Int, one: [Int], other: [Int]) {
  require is_tree(arms, first, end), 0 <= first < end <= one.size, one.size == other.size
  require every arm in arms { balances(arm, one) and balances(arm, other) }
  require one[first..end].sum() == other[first..end].sum()
  decreases arms.size
  claim one[first..end] == other[first..end]

  if arms.first() is some(top) {
    split = top.middle - top.first
    prove one[first..top.middle].sum() == other[first..top.middle].sum()
    the_total_fixes_each_cup(arms[1..split], first, top.middle, one, other)
    the_total_fixes_each_cup(arms[split..], top.middle, end, one, other)
  }
}
