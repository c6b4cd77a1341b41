// Why `workable_sums` blocks just the nodes that it should. Its loop leaves each node's sums as
// wide as they can be, so no picks can get outside them, and there are picks for any that aren't
// empty.
part of solver

spec fn Problem.is_within_bounds(self, reach: [Span], sums: [Span], at: Int) -> Bool {
  if not 0 <= at < min(@choices.size, min(reach.size, sums.size)) { return false }
  reach[at].low <= sums[at].low
    and sums[at].high <= reach[at].high
    and if @targets[at] is some(target) {
      target.low <= sums[at].low and sums[at].high <= target.high
    } else {
      true
    }
}

spec fn Problem.has_narrowed_parent(self, sums: [Span], at: Int) -> Bool {
  if not 0 <= at < min(@choices.size, sums.size) { return false }
  if sums[at].low <= sums[at].high and @tree.parents[at] is some(parent) {
    sums[at].low - @choices[at].high <= sums[parent].low
      and sums[parent].high <= sums[at].high - @choices[at].low
  } else {
    true
  }
}

// The bound comes from the node's reach, its target, or an unblocked child from `first_child` on.
spec fn Problem.has_reason_for_low(
  self,
  reach: [Span],
  sums: [Span],
  at: Int,
  first_child: Size,
) -> Bool {
  if reach.size != @choices.size or sums.size != reach.size or not 0 <= at < sums.size {
    return false
  }

  sums[at].low == reach[at].low
    or (@targets[at] is some(target) and sums[at].low == target.low)
    or any child in first_child..sums.size {
      @tree.parents[child] == at
        and sums[child].low <= sums[child].high
        and sums[at].low == sums[child].low - @choices[child].high
    }
}

spec fn Problem.has_reason_for_high(
  self,
  reach: [Span],
  sums: [Span],
  at: Int,
  first_child: Size,
) -> Bool {
  if reach.size != @choices.size or sums.size != reach.size or not 0 <= at < sums.size {
    return false
  }

  sums[at].high == reach[at].high
    or (@targets[at] is some(target) and sums[at].high == target.high)
    or any child in first_child..sums.size {
      @tree.parents[child] == at
        and sums[child].low <= sums[child].high
        and sums[at].high == sums[child].high - @choices[child].low
    }
}

// What the loop leaves.
spec fn Problem.is_narrowed(self, reach: [Span], sums: [Span], blocked: [Size]) -> Bool {
  @is_reach(reach) and sums.size == reach.size and every at in 0..sums.size {
    @choices[at].low <= @choices[at].high
      and @is_within_bounds(reach, sums, at)
      and @has_narrowed_parent(sums, at)
      and @has_reason_for_low(reach, sums, at, 0)
      and @has_reason_for_high(reach, sums, at, 0)
      and blocked.has(at) == (sums[at].low > sums[at].high)
  }
}

pub proof fn stays_in_reach(problem: Problem, reach: [Span], picks: [Int], at: Int) {
  require problem.is_reach(reach), problem.allows(picks), 0 <= at < reach.size
  claim reach[at].low <= problem.tree.path_sum(picks, at) <= reach[at].high
}

proof fn stays_in_sums(
  problem: Problem,
  reach: [Span],
  sums: [Span],
  blocked: [Size],
  picks: [Int],
  start: Int,
  at: Int,
) {
  require problem.is_narrowed(reach, sums, blocked)
  require problem.is_rest_solved_by(picks, start, blocked)
  require problem.tree.carries_outside(start, at, blocked)
  decreases sums.size - at
  claim sums[at].low <= problem.tree.path_sum(picks, at) <= sums[at].high

  stays_in_reach(problem, reach, picks, at)
  prove every child in 0..sums.size {
    if problem.tree.parents[child] == at and sums[child].low <= sums[child].high {
      sums[child].low - problem.choices[child].high
        <= problem.tree.path_sum(picks, at)
        <= sums[child].high - problem.choices[child].low
    }
  } by {
    stays_in_sums(problem, reach, sums, blocked, picks, start, child)
  }
}

// The path sum at each node, if each pick brings it as near to its goal as it can.
spec fn Problem.sum_toward(self, goals: [Int], at: Int) -> Int {
  decreases at

  if not 0 <= at < min(@choices.size, goals.size) { return 0 }
  before = if @tree.parents[at] is some(parent) { @sum_toward(goals, parent) } else { 0 }
  max(before + @choices[at].low, min(goals[at], before + @choices[at].high))
}

spec fn Problem.pick_toward(self, goals: [Int], at: Int) -> Int {
  if not 0 <= at < @choices.size { return 0 }
  @sum_toward(goals, at)
    - if @tree.parents[at] is some(parent) { @sum_toward(goals, parent) } else { 0 }
}

spec fn Problem.picks_toward(self, goals: [Int]) -> [Int] {
  range_list(0, @choices.size).map(at => @pick_toward(goals, at))
}

proof fn picks_add_up(problem: Problem, goals: [Int]) {
  require goals.size == problem.choices.size
  require every choice in problem.choices { choice.low <= choice.high }
  claim problem.allows(problem.picks_toward(goals))
  claim every at in 0..goals.size {
    problem.tree.path_sum(problem.picks_toward(goals), at) == problem.sum_toward(goals, at)
  }
}

// Aiming the same amount above each node's lowest sum gains that amount as early as it can.
proof fn gains_early(problem: Problem, reach: [Span], goals: [Int], gain: Int, at: Int) {
  require problem.is_reach(reach), goals.size == reach.size, gain >= 0, 0 <= at < reach.size
  require every choice in problem.choices { choice.low <= choice.high }
  require every each in 0..=at { goals[each] == reach[each].low + gain }
  decreases at
  claim problem.sum_toward(goals, at) == min(reach[at].low + gain, reach[at].high)

  if problem.tree.parents[at] is some(parent) { gains_early(problem, reach, goals, gain, parent) }
}

pub proof fn reach_has_no_gaps(problem: Problem, reach: [Span], at: Int, sum: Int) {
  require problem.is_reach(reach), 0 <= at < reach.size, reach[at].low <= sum <= reach[at].high
  require every choice in problem.choices { choice.low <= choice.high }
  claim any picks: List<Int> {
    problem.allows(picks) and problem.tree.path_sum(picks, at) == sum
  }

  gain = sum - reach[at].low
  goals = range_list(0, reach.size).map(each => reach[each].low + gain)
  gains_early(problem, reach, goals, gain, at)
  picks_add_up(problem, goals)
}

proof fn follows_sums(
  problem: Problem,
  reach: [Span],
  sums: [Span],
  blocked: [Size],
  goals: [Int],
  start: Int,
  at: Int,
) {
  require problem.is_narrowed(reach, sums, blocked), goals.size == sums.size, 0 <= start < sums.size
  require sums[start].low <= problem.sum_toward(goals, start) <= sums[start].high
  require every each in start + 1..sums.size { goals[each] == sums[each].low }
  require problem.tree.carries_outside(start, at, blocked)
  decreases at
  claim sums[at].low <= problem.sum_toward(goals, at) <= sums[at].high

  if at != start and problem.tree.parents[at] is some(parent) {
    follows_sums(problem, reach, sums, blocked, goals, start, parent)
  }
}

proof fn unblocked_is_solvable(
  problem: Problem,
  reach: [Span],
  sums: [Span],
  blocked: [Size],
  start: Int,
) {
  require problem.is_narrowed(reach, sums, blocked), 0 <= start < sums.size, not blocked.has(start)
  claim any picks: List<Int> { problem.is_rest_solved_by(picks, start, blocked) }

  gain = sums[start].low - reach[start].low
  goals = range_list(0, sums.size)
    .map(at => if at <= start { reach[at].low + gain } else { sums[at].low })
  gains_early(problem, reach, goals, gain, start)
  picks_add_up(problem, goals)
  picks = problem.picks_toward(goals)
  prove every at in 0..sums.size {
    if problem.tree.carries_outside(start, at, blocked) { problem.meets_target(picks, at) }
  } by {
    follows_sums(problem, reach, sums, blocked, goals, start, at)
  }
}

proof fn empty_sums_are_blocked(problem: Problem, reach: [Span], sums: [Span], blocked: [Size]) {
  require problem.is_narrowed(reach, sums, blocked)
  require blocked.all_distinct(at => at), every at in blocked { at < sums.size }
  claim problem.is_blocked_at(blocked)

  prove every start in 0..sums.size {
    if not blocked.has(start) {
      any picks: List<Int> { problem.is_rest_solved_by(picks, start, blocked) }
    }
  } by {
    unblocked_is_solvable(problem, reach, sums, blocked, start)
  }

  prove every start in 0..sums.size {
    every picks: List<Int> {
      if problem.is_rest_solved_by(picks, start, blocked) { not blocked.has(start) }
    }
  } by {
    stays_in_sums(problem, reach, sums, blocked, picks, start, start)
  }
}
