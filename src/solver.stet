// Picks a whole number for each node of a tree, so that the sums along its paths stay in bounds.
// It knows nothing of lines or millimetres.
import ./tree { Tree }

// The whole numbers from low to high. It's empty if low is above high.
pub data Span { low: Int, high: Int }

pub fn Span.only(n: Int) -> Span { Span { low: n, high: n } }
pub fn Span.has(self, n: Int) -> Bool { @low <= n <= @high }
pub fn Span.is_empty(self) -> Bool { @low > @high }

fn Span.overlap(self, other: Span) -> Span {
  Span { low: max(@low, other.low), high: min(@high, other.high) }
}

pub data Problem {
  tree: Tree,
  choices: List<Span>,   // What may be picked for each node.
  targets: List<Span?>,  // What the picks on the path to a node have to add up to, if it matters.
} where choices.size == tree.parents.size, targets.size == tree.parents.size

// No picks meet all of the targets in the branch that starts at any one of these nodes.
pub data Blocked { nodes: List<Size> }

// For each node, the path sums that the choices can reach, whatever the targets are.
pub fn Problem.reachable_sums(self) -> List<Span> {
  lows = @tree.path_sums(@choices.map(span => span.low))
  highs = @tree.path_sums(@choices.map(span => span.high))
  List.filled_by(lows.size, node => Span { low: lows[node], high: highs[node] })
}

// For each node, the path sums from which every target in its branch can still be met.
fn Problem.workable_sums(self) -> List<Span> {
  reach = @reachable_sums()
  var sums = List.filled_by(reach.size, node => {
    if @targets[node] is some(target) { reach[node].overlap(target) } else { reach[node] }
  })

  var blocked = List<Size>()
  for node in reverse 0..sums.size {
    own = sums[node]
    if own.is_empty() {
      // Its parent isn't narrowed, so that the blame stays on the smallest branch.
      blocked.push(node)
    } else if @tree.parents[node] is some(parent) {
      choice = @choices[node]
      needed = Span { low: own.low - choice.high, high: own.high - choice.low }
      sums[parent] = sums[parent].overlap(needed)
    }
  }

  if not blocked.is_empty() { fail Blocked { nodes: blocked.reversed() } }
  sums
}

// A node whose turn it is. Whichever of `options` it takes, the rest can still be picked.
pub data Turn { node: Size, options: Span, sum_before: Int }

// Picks for each node in order. `prefer` says what it would like, and the nearest option is taken.
pub fn Problem.solve(self, prefer: fn(Turn) -> Int) -> List<Int> {
  require every choice in @choices { not choice.is_empty() }

  workable = @workable_sums()
  var picks = List<Int>(), sums = List<Int>()
  for node, goal in workable {
    sum_before = if @tree.parents[node] is some(parent) { sums[parent] } else { 0 }
    options =
      @choices[node].overlap(Span { low: goal.low - sum_before, high: goal.high - sum_before })
    pick = prefer(Turn { node, options, sum_before }).clamp(options.low, options.high)
    picks.push(pick)
    sums.push(sum_before + pick)
  }

  picks
}
