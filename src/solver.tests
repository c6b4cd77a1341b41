fn span(low: Int, high: Int) -> Span { Span { low, high } }

// A trunk of 1 or 2, with two branches of 1 or 2 that have these targets.
fn fork(left: Span, right: Span) -> Problem {
  Problem {
    tree: Tree { parents: [none, 0, 0] },
    choices: [span(1, 2), span(1, 2), span(1, 2)],
    targets: [none, left, right],
  }
}

test "a trunk gives way to what its branches need" {
  expect fork(span(4, 4), span(3, 4)).solve(_ => 1) == [2, 2, 1]
  expect fork(span(2, 2), span(2, 4)).solve(_ => 2) == [1, 1, 2]
}

test "a target out of reach blocks just its own node" {
  expect fork(span(3, 3), span(5, 6)).solve(_ => 1) fails Blocked { nodes: [2] }
  expect fork(span(3, 2), span(0, 1)).solve(_ => 1) fails Blocked { nodes: [1, 2] }
}

test "branches that need different trunks block the trunk" {
  expect fork(span(2, 2), span(4, 4)).solve(_ => 1) fails Blocked { nodes: [0] }
}

type Small = Int where 0 <= it <= 2
type SmallSum = Int where 0 <= it <= 7
data Sketch { parent: u8, low: Small, width: Small, target: (SmallSum, Small)?, wish: SmallSum }
type Sketches = List<Sketch> where it.size <= 6

fn problem_of(sketches: [Sketch]) -> Problem {
  var parents = List<Size?>()
  for node, sketch in sketches {
    parent = Int(sketch.parent) % (node + 1)
    parents.push(if parent == node { none } else { parent })
  }

  Problem {
    tree: Tree { parents },
    choices: sketches.map(sketch => span(sketch.low, sketch.low + sketch.width)),
    targets: sketches.map(sketch => sketch.target.map(((low, width)) => span(low, low + width))),
  }
}

fn all_picks(problem: Problem) -> List<List<Int>> {
  var all: List<List<Int>> = [[]]
  for choice in problem.choices {
    var longer = List<List<Int>>()
    for picks in all {
      for pick in choice.low..=choice.high { longer.push(picks + [pick]) }
    }

    all = longer
  }

  all
}

fn path_to(problem: Problem, node: Size) -> List<Size> {
  if problem.tree.parents[node] is some(parent) {
    path_to(problem, parent) + [node]
  } else {
    [node]
  }
}

// Looks at the targets in one branch, or at all of them if `branch` is none.
fn meets_targets(problem: Problem, picks: [Int], branch: Size?) -> Bool {
  for node, wanted in problem.targets {
    target = wanted else continue
    path = path_to(problem, node)
    if branch is some(start) and not path.has(start) { continue }
    if not target.low <= path.sum(each => picks[each]) <= target.high { return false }
  }

  true
}

test "agrees with trying every combination" (sketches: Sketches) {
  problem = problem_of(sketches)
  candidates = all_picks(problem)
  solutions = candidates.filter(picks => meets_targets(problem, picks, none))
  found = problem.solve(turn => sketches[turn.node].wish) catch blocked {
    expect solutions.is_empty() and not blocked.nodes.is_empty()
    for node in blocked.nodes {
      expect not candidates.any(picks => meets_targets(problem, picks, node))
    }

    return
  }

  expect solutions.has(found)

  // No solution is out of the caller's reach.
  for solution in solutions {
    expect problem.solve(turn => solution[turn.node]) == solution
  }
}
