// Why the usual limits never make a branch impossible in a design with no fixed cuts. If every line
// can be rounded either way, the top of each can be put on its nearest step, and no cuts bring any
// point closer than that.
part of rounding

// A path's allowances are in both its cuts and its ideal cuts, so they cancel in its deviation.
proof fn deviation_of_cuts(design: Design, step: Length, ideal_cuts: [Int], steps: [Int], at: Int) {
  require ideal_cuts.size == design.lines.size, steps.size == design.lines.size
  require every each, line in design.lines { line.finished(ideal_cuts[each]) == line.ideal.units }
  claim design.deviation(step, steps, at)
    == design.tree.path_sum(steps, at) * step.units - design.tree.path_sum(ideal_cuts, at)
}

spec fn ideal_cuts_of(design: Design) -> [Int] {
  design.lines.map(line => line.ideal.units + line.sew_bottom.units + line.sew_top.units)
}

spec fn nearest_multiple(length: Int, step: Length) -> Int {
  claim -step.units < 2 * (result * step.units - length) <= step.units

  (length + step.units / 2).floor_div(step.units)
}

// The whole number of steps that's nearest to the ideal cuts on a line's path.
spec fn nearest_sum(design: Design, step: Length, at: Int) -> Int {
  nearest_multiple(design.tree.path_sum(ideal_cuts_of(design), at), step)
}

spec fn nearest_cut(design: Design, step: Length, at: Int) -> Int {
  if not 0 <= at < design.lines.size { return 0 }
  nearest_sum(design, step, at)
    - if design.tree.parents[at] is some(parent) { nearest_sum(design, step, parent) } else { 0 }
}

spec fn nearest_cuts(design: Design, step: Length) -> [Int] {
  range_list(0, design.lines.size).map(at => nearest_cut(design, step, at))
}

proof fn is_within_half_a_step(design: Design, step: Length, at: Int) {
  require 0 <= at < design.lines.size
  claim -step.units < 2 * design.deviation(step, nearest_cuts(design, step), at) <= step.units

  steps = nearest_cuts(design, step)
  prove every each in 0..steps.size {
    design.tree.path_sum(steps, each) == nearest_sum(design, step, each)
  }

  deviation_of_cuts(design, step, ideal_cuts_of(design), steps, at)
}

// Both ends of a line move by at most half a step, so it's only rounded down or up.
proof fn nearest_cuts_are_allowed(design: Design, step: Length) {
  require every line in design.lines { not line.is_too_short(step) }
  require not design.has_fixed_cuts()
  claim design.allows_cuts(step, :usual, nearest_cuts(design, step))
}

// Any other cuts put the top of a line a whole number of steps away from where these do.
proof fn no_cuts_are_closer(design: Design, step: Length, steps: [Int], at: Int) {
  require steps.size == design.lines.size, 0 <= at < steps.size
  claim design.deviation(step, nearest_cuts(design, step), at).abs()
    <= design.deviation(step, steps, at).abs()

  nearest = nearest_cuts(design, step)
  is_within_half_a_step(design, step, at)
  deviation_of_cuts(design, step, ideal_cuts_of(design), nearest, at)
  deviation_of_cuts(design, step, ideal_cuts_of(design), steps, at)
}

pub proof fn blocked_is_out_of_reach(design: Design, step: Length, blocked: [Size]) {
  require every line in design.lines { not line.is_too_short(step) }
  require not design.has_fixed_cuts()
  require design.are_smallest_blocked(step, :usual, blocked)
  claim every at in 0..design.lines.size { blocked.has(at) == design.is_out_of_reach(step, at) }

  nearest = nearest_cuts(design, step)
  nearest_cuts_are_allowed(design, step)
  prove every at in 0..design.lines.size {
    every steps: List<Int> {
      if steps.size == design.lines.size {
        design.deviation(step, nearest, at).abs() <= design.deviation(step, steps, at).abs()
      }
    }
  } by {
    no_cuts_are_closer(design, step, steps, at)
  }

  prove every at in 0..design.lines.size {
    design.is_out_of_reach(step, at)
      == not design.tolerates(at, design.deviation(step, nearest, at))
  }

  prove every at in 0..design.lines.size {
    if design.is_out_of_reach(step, at) { blocked.has(at) }
  }

  prove every at in 0..design.lines.size {
    if not design.is_out_of_reach(step, at) {
      design.suits_branch(step, :usual, nearest, at, blocked)
    }
  }
}
