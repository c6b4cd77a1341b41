// States a design as a problem for the solver, whose picks are cut lengths in whole steps.
// Lengths that are Ints here are in thousandths of a millimetre, so all of the arithmetic is exact.
import ./design {
  Design, Length, Limits, Line, Mm, largest_margin_units, longest_cut, shortest_finished,
}
import ./solver { Problem, Span, Turn }

part proofs/rounding

// The longest cut, of 4 km, in the finest steps, of 0.001 mm.
const most_steps_in_a_cut = 4_000_000_000

pub data Rounding {
  problem: Problem,
  step: Int,
  ideal_cuts: List<Int>,  // What each line would be cut to if there were no step.
  ideal_sums: List<Int>,  // Those, added up along the path to each line.
  materials: List<Size>,  // A number for each line's material, as names are slow to compare.

  // The lines with a fixed cut, and those without. They're in the design's order, which is the
  // quickest to go through.
  fixed_lines: List<Size>,
  free_lines: List<Size>,

  free_by_name: List<Size>,  // The free lines again, whatever the order of the rows.
}

pub spec fn Rounding.lists_every_line(self) -> Bool {
  (every at in @fixed_lines { at < @materials.size })
    and (every at in @free_lines { at < @materials.size })
    and every at in 0..@materials.size { @fixed_lines.has(at) or @free_lines.has(at) }
}

fn ideal_cut(line: Line) -> Int { (line.ideal + line.sew_bottom + line.sew_top).units }

// The numbers of steps that come within `margin` of `length`.
fn steps_near(length: Int, margin: Int, step: Int) -> Span {
  require step > 0
  claim every n: Int { result.has(n) == (-margin <= n * step - length <= margin) }

  Span { low: (length - margin).ceil_div(step), high: (length + margin).floor_div(step) }
}

// A line may always be rounded either way, and may move as far as `tolerance`. But it can't be
// left too short to sew.
fn allowed_cuts(line: Line, tolerance: Int?, step: Int) -> Span {
  require step > 0, line.ideal >= shortest_finished
  claim result.low <= result.high
  claim if (tolerance else 0) <= largest_margin_units and step <= largest_margin_units {
    0 <= result.low and result.high <= most_steps_in_a_cut
  }

  claim every n: Int {
    finished = line.finished(n * step)
    error = finished - line.ideal.units
    result.has(n)
      == (finished >= shortest_finished.units
        and (-step < error < step or (tolerance is some(limit) and -limit <= error <= limit)))
  }

  rounded = step - 1
  near = steps_near(ideal_cut(line), max(rounded, tolerance else rounded), step)
  shortest = line.shortest_cut().units.ceil_div(step)
  Span { low: max(near.low, shortest), high: near.high }
}

fn any_cut(line: Line, step: Length) -> Span {
  claim every n: Int {
    result.has(n) == (line.shortest_cut().units <= n * step.units <= longest_cut.units)
  }

  Span { low: line.shortest_cut().units.ceil_div(step.units), high: longest_cut.units / step.units }
}

fn only_cut(cut: Length, step: Length) -> Span {
  require cut % step == 0
  claim every n: Int { result.has(n) == (n * step.units == cut.units) }

  Span.only(cut.units / step.units)
}

// The problem asks for just what the design does, and no more.
pub spec fn Rounding.states(self, design: Design, step: Length, limits: Limits) -> Bool {
  @problem.tree == design.tree and every at in 0..design.lines.size {
    (every n: Int {
      @problem.choices[at].has(n)
        == design.allows_length(step, limits, at, design.lines[at].finished(n * step.units))
    })
      and every steps: List<Int> {
        if steps.size == design.lines.size {
          @problem.meets_target(steps, at)
            == design.tolerates(at, design.deviation(step, steps, at))
        }
      }
  }
}

// Its step and ideal sums give the design's own deviations.
pub spec fn Rounding.measures(self, design: Design, step: Length) -> Bool {
  @step == step.units and @ideal_sums.size == design.lines.size and every steps: List<Int> {
    if steps.size == design.lines.size {
      every at in 0..design.lines.size {
        design.deviation(step, steps, at)
          == design.tree.path_sum(steps, at) * step.units - @ideal_sums[at]
      }
    }
  }
}

// Sharing relies on this to keep the keys of different materials apart.
pub spec fn Rounding.has_short_choices(self) -> Bool {
  every choice in @problem.choices { 0 <= choice.low and choice.high <= most_steps_in_a_cut }
}

// Two lines have the same number just if they're of the same material.
pub spec fn are_material_numbers(design: Design, numbers: [Size]) -> Bool {
  numbers.size == design.lines.size and every a in 0..numbers.size {
    every b in 0..numbers.size {
      (numbers[a] == numbers[b]) == (design.lines[a].material == design.lines[b].material)
    }
  }
}

// A material's number is the position of its first line.
fn material_numbers(design: Design) -> List<Size> {
  claim are_material_numbers(design, result)

  var firsts = Map<Text, Size>(), numbers = List<Size>()
  for at, line in design.lines {
    invariant numbers.size == at
    invariant every before in 0..at { firsts.get(design.lines[before].material) == numbers[before] }
    invariant every name, first in firsts { first < at and design.lines[first].material == name }

    numbers.push(firsts.get_or_insert(line.material, at))
  }

  numbers
}

pub fn Rounding.new(design: Design, step: Length, limits: Limits) -> Rounding {
  claim result.states(design, step, limits)
  claim result.measures(design, step)
  claim are_material_numbers(design, result.materials)
  claim every sum in result.ideal_sums { sum >= 0 }
  claim every choice in result.problem.choices { choice.low <= choice.high }
  claim result.has_short_choices()
  claim result.lists_every_line()

  lines = design.lines
  ideal_cuts = lines.map(line => ideal_cut(line))
  ideal_sums = design.tree.path_sums(ideal_cuts)
  tightest = design.tightest_tolerances()

  problem = Problem {
    tree: design.tree,
    choices: List.filled_by(lines.size, at => {
      if lines[at].fixed_cut is some(cut) { return only_cut(cut, step) }
      match limits {
        :usual => allowed_cuts(lines[at], tightest[at], step.units)
        :lifted => any_cut(lines[at], step)
      }
    }),
    targets: List.filled_by(lines.size, at => {
      tolerance = try lines[at].tolerance
      steps_near(ideal_sums[at], tolerance.units, step.units)
    }),
  }

  prove every steps: List<Int> {
    if steps.size == lines.size {
      every at in 0..lines.size {
        design.deviation(step, steps, at)
          == design.tree.path_sum(steps, at) * step.units - ideal_sums[at]
      }
    }
  } by {
    prove every at in 0..lines.size {
      design.deviation(step, steps, at)
        == design.tree.path_sum(steps, at) * step.units - ideal_sums[at]
    } by {
      deviation_of_cuts(design, step, ideal_cuts, steps, at)
    }
  }

  all: List<Size> = List.filled_by(lines.size, at => at)
  free_lines = all.filter(at => lines[at].fixed_cut is none)
  Rounding {
    problem,
    step: step.units,
    ideal_cuts,
    ideal_sums,
    materials: material_numbers(design),
    fixed_lines: all.filter(at => lines[at].fixed_cut is not none),
    free_lines,
    free_by_name: free_lines.sorted_by(at => lines[at].name[..]),
  }
}

// Only the choices have changed, and only lines that need it may go past their usual limits.
pub spec fn Rounding.is_lifted_from(self, usual: Rounding, design: Design, step: Length) -> Bool {
  identical(self, Rounding { ..usual, problem: @problem })
    and identical(@problem.tree, usual.problem.tree)
    and identical(@problem.targets, usual.problem.targets)
    and @has_short_choices()
    and every at, choice in @problem.choices {
      every n: Int {
        if choice.has(n) and at < design.lines.size {
          finished = design.lines[at].finished(n * step.units)
          design.allows_length(step, :usual, at, finished)
            or (design.allows_length(step, :lifted, at, finished)
              and design.needs_lifted_limits(step, at))
        }
      }
    }
}

// Lets lines have their `needed` cuts, with some room to share them, if they're on the same main as
// a branch that's `blocked` within the usual limits. Any other line keeps its usual limit.
pub fn Rounding.lift_limits(
  edit self,
  design: Design,
  step: Length,
  blocked: [Size],
  needed: [Int],
) {
  proved require @states(design, step, :usual) and @has_short_choices()
  proved require design.allows_cuts(step, :lifted, needed)
  proved require every at in blocked {
    at < design.lines.size and design.needs_lifted_limits(step, at)
  }

  claim @is_lifted_from(old self, design, step)

  roots = design.tree.roots()
  blocked_roots = Set.of(blocked.map(at => roots[at]))
  tightest = design.tightest_tolerances()
  @problem.choices = List.filled_by(needed.size, at => {
    usual = @problem.choices[at]
    if usual.has(needed[at]) or not blocked_roots.has(roots[at]) { return usual }

    near = steps_near(needed[at] * step.units, step.units + (tightest[at] else 0), step.units)
    near.overlap(any_cut(design.lines[at], step))
  })
}

// The whole number of steps that's nearest to a line's ideal sum.
fn Rounding.rounded_sum(self, node: Size) -> Int { (@ideal_sums[node] + @step / 2) / @step }

// The cut that best makes up for the errors of the lines below it. With these, errors don't add up.
pub fn Rounding.unshared_cut(self, turn: Turn) -> Int { @rounded_sum(turn.node) - turn.sum_before }

// Of the numbers of steps in `reach`, the one that's nearest to a line's ideal sum.
fn Rounding.closest_sum_in(self, reach: Span, node: Size) -> Int {
  proved require @step > 0 and node < @ideal_sums.size and @ideal_sums[node] >= 0
  claim reach.low <= result <= reach.high
  claim every n: Int {
    if reach.low <= n <= reach.high {
      (result * @step - @ideal_sums[node]).abs() <= (n * @step - @ideal_sums[node]).abs()
    }
  }

  @rounded_sum(node).clamp(reach.low, reach.high)
}

// For each line, the smallest deviation that its top could have if no other point mattered. A
// refusal gives these as how far off the "closest cuts" are.
pub fn closest_deviations(design: Design, step: Length) -> List<Mm> {
  claim result.size == design.lines.size
  claim every at, closest in result { design.is_closest_deviation(step, at, closest.units) }

  limits = design.widest_limits()
  rounding = Rounding(design, step, limits)
  reach = rounding.problem.reachable_sums()
  prove every steps: List<Int> {
    rounding.problem.allows(steps) == design.allows_cuts(step, limits, steps)
  }

  List.filled_by(reach.size, at => {
    sum = rounding.closest_sum_in(reach[at], at)
    closest = sum * step.units - rounding.ideal_sums[at]
    proof solver.reach_has_no_gaps(rounding.problem, reach, at, sum)
    prove every steps: List<Int> {
      if design.allows_cuts(step, limits, steps) {
        closest.abs() <= design.deviation(step, steps, at).abs()
      }
    } by {
      solver.stays_in_reach(rounding.problem, reach, steps, at)
    }

    Mm.units(closest)
  })
}
