// Picks a whole number for each node of a tree, so that the sums along its paths stay in bounds.
// It knows nothing of lines or millimetres.
import ./tree { Tree }

// The whole numbers from low to high. It's empty if low is above high.
pub data Span { low: Int, high: Int }

pub fn Span.only(n: Int) -> Span { Span { low: n, high: n } }
pub fn Span.has(self, n: Int) -> Bool { @low <= n <= @high }
pub fn Span.is_empty(self) -> Bool { @low > @high }

fn Span.overlap(self, other: Span) -> Span {
  Span { low: max(@low, other.low), high: min(@high, other.high) }
}

pub data Problem {
  tree: Tree,
  choices: List<Span>,   // What may be picked for each node.
  targets: List<Span?>,  // What the picks on the path to a node have to add up to, if it matters.
} where choices.size == tree.parents.size, targets.size == tree.parents.size

pub spec fn Problem.allows(self, picks: [Int]) -> Bool {
  picks.size == @choices.size
    and every node in 0..picks.size { @choices[node].low <= picks[node] <= @choices[node].high }
}

pub spec fn Problem.meets_target(self, picks: [Int], node: Int) -> Bool {
  if 0 <= node < @targets.size and @targets[node] is some(target) {
    target.low <= @tree.path_sum(picks, node) <= target.high
  } else {
    true
  }
}

pub spec fn Problem.is_solved_by(self, picks: [Int]) -> Bool {
  @allows(picks) and every node in 0..@targets.size { @meets_target(picks, node) }
}

pub spec fn Problem.is_branch_solved_by(self, picks: [Int], start: Int) -> Bool {
  @allows(picks) and every node in 0..@targets.size {
    if @tree.carries(start, node) { @meets_target(picks, node) }
  }
}

// No picks meet all of the targets in the branch that starts at any one of these nodes.
pub data Blocked { nodes: List<Size> }

// For each node, the path sums that the choices can reach, whatever the targets are.
pub fn Problem.reachable_sums(self) -> List<Span> {
  claim result.size == @choices.size
  claim every node in 0..result.size {
    if @tree.parents[node] is some(parent) {
      result[node].low == result[parent].low + @choices[node].low
        and result[node].high == result[parent].high + @choices[node].high
    } else {
      result[node] == @choices[node]
    }
  }

  lows = @tree.path_sums(@choices.map(span => span.low))
  highs = @tree.path_sums(@choices.map(span => span.high))
  List.filled_by(lows.size, node => Span { low: lows[node], high: highs[node] })
}

// Each of these sums meets the node's target, and can be reached from each of its parent's.
spec fn Problem.is_workable(self, sums: [Span], node: Int) -> Bool {
  if sums.size != @choices.size or not 0 <= node < sums.size { return false }
  own = sums[node]
  choice = @choices[node]
  from = if @tree.parents[node] is some(parent) { sums[parent] } else { Span { low: 0, high: 0 } }
  own.low <= own.high
    and (if @targets[node] is some(target) {
      target.low <= own.low and own.high <= target.high
    } else {
      true
    })
    and own.low - choice.high <= from.low
    and from.high <= own.high - choice.low
}

// For each node, the path sums from which every target in its branch can still be met.
fn Problem.workable_sums(self) -> List<Span> {
  claim if succeeds {
    result.size == @choices.size and every node in 0..result.size { @is_workable(result, node) }
  }

  claim if fails Blocked { nodes } {
    not nodes.is_empty() and every node in nodes {
      node < @choices.size and every picks: List<Int> { not @is_branch_solved_by(picks, node) }
    }
  }

  reach = @reachable_sums()
  var sums = List.filled_by(reach.size, node => {
    if @targets[node] is some(target) { reach[node].overlap(target) } else { reach[node] }
  })

  var blocked = List<Size>()
  prove every picks: List<Int> {
    if @allows(picks) {
      every at in 0..reach.size { reach[at].low <= @tree.path_sum(picks, at) <= reach[at].high }
    }
  }

  for node in reverse 0..sums.size {
    invariant sums.size == @choices.size
    invariant every at in 0..sums.size {
      reach[at].low <= sums[at].low
        and sums[at].high <= reach[at].high
        and if @targets[at] is some(target) {
          target.low <= sums[at].low and sums[at].high <= target.high
        } else {
          true
        }
    }

    invariant if blocked.is_empty() {
      every at in node..sums.size { @is_workable(sums, at) }
    }

    invariant every picks: List<Int> {
      every at in 0..sums.size {
        if @is_branch_solved_by(picks, at) {
          sums[at].low <= @tree.path_sum(picks, at) <= sums[at].high
        }
      }
    }

    invariant every at in blocked { node <= at < sums.size and sums[at].low > sums[at].high }

    prove every at in 0..sums.size {
      if @tree.parents[node] is some(up) and @tree.carries(node, at) { @tree.carries(up, at) }
    } by {
      tree.carried_by_parent(@tree, node, at)
    }

    own = sums[node]
    if own.is_empty() {
      // Its parent isn't narrowed, so that the blame stays on the smallest branch.
      blocked.push(node)
    } else if @tree.parents[node] is some(parent) {
      choice = @choices[node]
      needed = Span { low: own.low - choice.high, high: own.high - choice.low }
      sums[parent] = sums[parent].overlap(needed)
    }
  }

  if not blocked.is_empty() { fail Blocked { nodes: blocked.reversed() } }
  sums
}

// A node whose turn it is. Whichever of `options` it takes, the rest can still be picked.
pub data Turn { node: Size, options: Span, sum_before: Int }

// Picks for each node in order. `prefer` says what it would like, and the nearest option is taken.
pub fn Problem.solve(self, prefer: fn(Turn) -> Int) -> List<Int> {
  require every choice in @choices { not choice.is_empty() }
  claim if succeeds { @is_solved_by(result) }
  claim if fails Blocked { nodes } {
    not nodes.is_empty() and every node in nodes {
      node < @choices.size and every picks: List<Int> { not @is_branch_solved_by(picks, node) }
    }
  }

  workable = @workable_sums()
  var picks = List<Int>(), sums = List<Int>()
  for node, goal in workable {
    invariant picks.size == node and sums.size == node
    invariant every at in 0..node {
      @choices[at].has(picks[at])
        and workable[at].has(sums[at])
        and sums[at] == picks[at] + if @tree.parents[at] is some(parent) { sums[parent] } else { 0 }
    }

    sum_before = if @tree.parents[node] is some(parent) { sums[parent] } else { 0 }
    options =
      @choices[node].overlap(Span { low: goal.low - sum_before, high: goal.high - sum_before })
    pick = prefer(Turn { node, options, sum_before }).clamp(options.low, options.high)
    picks.push(pick)
    sums.push(sum_before + pick)
  }

  prove every at in 0..sums.size { sums[at] == @tree.path_sum(picks, at) }

  picks
}
