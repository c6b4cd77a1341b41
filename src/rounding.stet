// States a design as a problem for the solver, whose picks are cut lengths in whole steps.
// Lengths that are Ints here are in thousandths of a millimetre, so all of the arithmetic is exact.
import ./design { Design, Length, Line, Mm }
import ./solver { Problem, Span, Turn }

pub data Rounding {
  problem: Problem,
  step: Int,
  ideal_cuts: List<Int>,  // What each line would be cut to if there were no step.
  ideal_sums: List<Int>,  // Those, added up along the path to each line.
}

fn ideal_cut(line: Line) -> Int { (line.ideal + line.sew_bottom + line.sew_top).units }

// The numbers of steps that come within `margin` of `length`.
fn steps_near(length: Int, margin: Int, step: Int) -> Span {
  Span { low: (length - margin).ceil_div(step), high: (length + margin).floor_div(step) }
}

// For each line, the tightest tolerance of the points that it carries, if it carries any.
fn tightest_tolerances(design: Design) -> List<Int?> {
  var tightest = design.lines.map(line => line.tolerance.map(tolerance => tolerance.units))
  for node in reverse 0..tightest.size {
    parent = design.tree.parents[node] else continue
    own = tightest[node] else continue
    tightest[parent] = min(own, tightest[parent] else own)
  }

  tightest
}

// A line may always be rounded either way, and may move as far as `tolerance`. But it has to be
// longer than its allowances, or nothing would be left once it's sewn.
fn allowed_cuts(line: Line, tolerance: Int?, step: Int) -> Span {
  rounded = step - 1
  near = steps_near(ideal_cut(line), max(rounded, tolerance else rounded), step)
  shortest = (line.sew_bottom + line.sew_top).units / step + 1
  Span { low: max(near.low, shortest), high: near.high }
}

pub fn Rounding.new(design: Design, step: Length) -> Rounding {
  lines = design.lines
  ideal_cuts = lines.map(line => ideal_cut(line))
  ideal_sums = design.tree.path_sums(ideal_cuts)
  tightest = tightest_tolerances(design)

  // A path's allowances are in both its cuts and its ideal cuts, so they cancel in its deviation.
  problem = Problem {
    tree: design.tree,
    choices: List.filled_by(lines.size, at => allowed_cuts(lines[at], tightest[at], step.units)),
    targets: List.filled_by(lines.size, at => {
      tolerance = try lines[at].tolerance
      steps_near(ideal_sums[at], tolerance.units, step.units)
    }),
  }

  Rounding { problem, step: step.units, ideal_cuts, ideal_sums }
}

fn Rounding.closest_sum(self, node: Size) -> Int { (@ideal_sums[node] + @step / 2) / @step }

// The cut that best makes up for the errors of the lines below it. With these, errors don't add up.
pub fn Rounding.closest_cut(self, turn: Turn) -> Int { @closest_sum(turn.node) - turn.sum_before }

// For each line, the smallest deviation that its top could have if no other point mattered.
pub fn Rounding.best_deviations(self) -> List<Mm> {
  reach = @problem.reachable_sums()
  List.filled_by(reach.size, node => {
    steps = @closest_sum(node).clamp(reach[node].low, reach[node].high)
    Mm.units(steps * @step - @ideal_sums[node])
  })
}
