// Picks a whole number for each node of a tree, so that the sums along its paths stay in bounds.
// It knows nothing of lines or millimetres.
import ./tree { Tree }

part proofs/solver

// The whole numbers from low to high. It's empty if low is above high.
pub data Span { low: Int, high: Int }

pub fn Span.only(n: Int) -> Span { Span { low: n, high: n } }
pub fn Span.has(self, n: Int) -> Bool { @low <= n <= @high }
pub fn Span.is_empty(self) -> Bool { @low > @high }

pub fn Span.overlap(self, other: Span) -> Span {
  Span { low: max(@low, other.low), high: min(@high, other.high) }
}

pub data Problem {
  tree: Tree,
  choices: List<Span>,   // What may be picked for each node.
  targets: List<Span?>,  // What the picks on the path to a node have to add up to, if it matters.
} where choices.size == tree.parents.size, targets.size == tree.parents.size

pub spec fn Problem.allows(self, picks: [Int]) -> Bool {
  picks.size == @choices.size
    and every node in 0..picks.size { @choices[node].low <= picks[node] <= @choices[node].high }
}

pub spec fn Problem.meets_target(self, picks: [Int], node: Int) -> Bool {
  if 0 <= node < @targets.size and @targets[node] is some(target) {
    target.low <= @tree.path_sum(picks, node) <= target.high
  } else {
    true
  }
}

pub spec fn Problem.is_solved_by(self, picks: [Int]) -> Bool {
  @allows(picks) and every node in 0..@targets.size { @meets_target(picks, node) }
}

pub spec fn Problem.is_rest_solved_by(self, picks: [Int], start: Int, skipped: [Size]) -> Bool {
  @allows(picks) and every node in 0..@targets.size {
    if @tree.carries_outside(start, node, skipped) { @meets_target(picks, node) }
  }
}

pub data Blocked { nodes: List<Size> }

// A node is blocked just if no picks meet the targets in its branch, even leaving out the smaller
// branches that are blocked themselves.
pub spec fn Problem.is_blocked_at(self, nodes: [Size]) -> Bool {
  nodes.all_distinct(node => node)
    and (every node in nodes { node < @choices.size })
    and every start in 0..@choices.size {
      nodes.has(start) == every picks: List<Int> { not @is_rest_solved_by(picks, start, nodes) }
    }
}

pub spec fn Problem.is_reach(self, reach: [Span]) -> Bool {
  reach.size == @choices.size and every node in 0..reach.size {
    if @tree.parents[node] is some(parent) {
      reach[node].low == reach[parent].low + @choices[node].low
        and reach[node].high == reach[parent].high + @choices[node].high
    } else {
      reach[node] == @choices[node]
    }
  }
}

// For each node, the path sums that the choices can reach, whatever the targets are.
pub fn Problem.reachable_sums(self) -> List<Span> {
  claim @is_reach(result)

  var reach = List<Span>()
  for node, choice in @choices {
    below = if @tree.parents[node] is some(parent) { reach[parent] } else { Span.only(0) }
    reach.push(Span { low: below.low + choice.low, high: below.high + choice.high })
  }

  reach
}

// Each of these sums meets the node's target, and can be reached from each of its parent's.
spec fn Problem.is_workable(self, sums: [Span], node: Int) -> Bool {
  if sums.size != @choices.size or not 0 <= node < sums.size { return false }
  own = sums[node]
  choice = @choices[node]
  from = if @tree.parents[node] is some(parent) { sums[parent] } else { Span { low: 0, high: 0 } }
  own.low <= own.high
    and (if @targets[node] is some(target) {
      target.low <= own.low and own.high <= target.high
    } else {
      true
    })
    and own.low - choice.high <= from.low
    and from.high <= own.high - choice.low
}

// For each node, the path sums from which every target in its branch can still be met.
fn Problem.workable_sums(self) -> List<Span> {
  proved require every choice in @choices { choice.low <= choice.high }
  claim if succeeds {
    result.size == @choices.size and every node in 0..result.size { @is_workable(result, node) }
  }

  claim if fails Blocked { nodes } { not nodes.is_empty() and @is_blocked_at(nodes) }

  reach = @reachable_sums()
  var sums = List.filled_by(reach.size, node => {
    if @targets[node] is some(target) { reach[node].overlap(target) } else { reach[node] }
  })

  var blocked = List<Size>()
  for node in reverse 0..sums.size {
    invariant sums.size == @choices.size
    invariant every at in 0..sums.size { @is_within_bounds(reach, sums, at) }
    invariant every at in node..sums.size { @has_narrowed_parent(sums, at) }
    invariant every at in 0..sums.size { @has_reason_for_low(reach, sums, at, node) }
    invariant every at in 0..sums.size { @has_reason_for_high(reach, sums, at, node) }
    invariant blocked.all_distinct(at => at)
    invariant every at in blocked { node <= at < sums.size }
    invariant every at in node..sums.size { blocked.has(at) == (sums[at].low > sums[at].high) }

    own = sums[node]
    if own.is_empty() {
      // Its parent isn't narrowed, so that only the smallest branch is named.
      blocked.push(node)
    } else if @tree.parents[node] is some(parent) {
      choice = @choices[node]
      needed = Span { low: own.low - choice.high, high: own.high - choice.low }
      sums[parent] = sums[parent].overlap(needed)
    }
  }

  blocked.reverse()
  proof empty_sums_are_blocked(self, reach, sums, blocked)
  if not blocked.is_empty() { fail Blocked { nodes: blocked } }
  sums
}

// A node whose turn it is. Whichever of `options` it takes, the rest can still be picked.
pub data Turn { node: Size, options: Span, sum_before: Int }

// Picks for each node in order. `prefer` says what it would like, and the nearest option is taken.
pub fn Problem.solve(self, prefer: fn(Turn) -> Int) -> List<Int> {
  require every choice in @choices { not choice.is_empty() }
  claim if succeeds { @is_solved_by(result) }
  claim if fails Blocked { nodes } { not nodes.is_empty() and @is_blocked_at(nodes) }

  workable = @workable_sums()
  var picks = List<Int>(), sums = List<Int>()
  for node, goal in workable {
    invariant picks.size == node and sums.size == node
    invariant every at in 0..node {
      @choices[at].has(picks[at])
        and workable[at].has(sums[at])
        and sums[at] == picks[at] + if @tree.parents[at] is some(parent) { sums[parent] } else { 0 }
    }

    sum_before = if @tree.parents[node] is some(parent) { sums[parent] } else { 0 }
    options =
      @choices[node].overlap(Span { low: goal.low - sum_before, high: goal.high - sum_before })
    pick = prefer(Turn { node, options, sum_before }).clamp(options.low, options.high)
    picks.push(pick)
    sums.push(sum_before + pick)
  }

  prove every at in 0..sums.size { sums[at] == @tree.path_sum(picks, at) }

  picks
}
