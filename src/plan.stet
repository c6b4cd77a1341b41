// Chooses a cut for every line of a design, and works out what the cuts come to.
import ./batches { Batches, batch_keys, distinct, keys_per_material }
import ./design { Design, Length, Limits, Mm, shortest_ideal, ten_millimetres }
import ./rounding { Rounding, are_material_numbers, blocked_is_out_of_reach }
import ./sharing
import ./solver { Blocked }

part proofs/plan

pub data Cut {
  length: Mm,    // With both allowances.
  finished: Mm,  // Once it's sewn.

  // These two are from the harness to the top of this line.
  ideal_path: Mm,
  finished_path: Mm,
}

pub fn Cut.deviation(self) -> Mm {
  claim result.units == @finished_path.units - @ideal_path.units

  @finished_path - @ideal_path
}

pub data Plan {
  cuts: List<Cut>,  // One for each of the design's lines, in the same order.
  batches_before_sharing: Size,
}

// Each cut is its finished length and each allowance once, and paths add up finished lengths alone.
pub spec fn are_measured(design: Design, cuts: [Cut]) -> Bool {
  cuts.size == design.lines.size and every at, cut in cuts {
    line = design.lines[at]
    (ideal_below, finished_below) = if design.tree.parents[at] is some(parent) {
      (cuts[parent].ideal_path.units, cuts[parent].finished_path.units)
    } else {
      (0, 0)
    }

    cut.length.units == line.sew_bottom.units + cut.finished.units + line.sew_top.units
      and cut.ideal_path.units == ideal_below + line.ideal.units
      and cut.finished_path.units == finished_below + cut.finished.units
  }
}

fn measure(design: Design, step: Length, picks: [Int]) -> List<Cut> {
  require picks.size == design.lines.size
  claim are_measured(design, result)
  claim every at, cut in result { cut.length.units == picks[at] * step.units }

  lines = design.lines
  finished = List.filled_by(lines.size, at => {
    picks[at] * step.units - lines[at].sew_bottom.units - lines[at].sew_top.units
  })

  ideal_paths = design.tree.path_sums(lines.map(line => line.ideal.units))
  finished_paths = design.tree.path_sums(finished)
  List.filled_by(lines.size, at => Cut {
    length: Mm.units(picks[at] * step.units),
    finished: Mm.units(finished[at]),
    ideal_path: Mm.units(ideal_paths[at]),
    finished_path: Mm.units(finished_paths[at]),
  })
}

// How many different pairs of a material and a length there are, if the lines have these lengths.
pub spec fn batch_count(design: Design, lengths: [Int]) -> Int {
  lines = range_list(0, min(design.lines.size, lengths.size))
  distinct(lines.map(at => (design.lines[at].material, lengths[at]))).size
}

// The cuts before any sharing, which bring the top of each line as near to its ideal as they can.
fn unshared_cuts(rounding: Rounding) -> List<Int> {
  rounding.problem.solve(turn => rounding.unshared_cut(turn))
}

// For a design with branches that are `blocked` within the usual limits. It fails with those that
// are impossible.
fn make_up_for_fixed_cuts(
  design: Design,
  step: Length,
  edit rounding: Rounding,
  blocked: [Size],
) -> List<Int> {
  proved require rounding.states(design, step, :usual) and rounding.has_short_choices()
  proved require every at in blocked {
    at < design.lines.size and design.needs_lifted_limits(step, at)
  }

  claim if succeeds {
    rounding.is_lifted_from(old rounding, design, step) and rounding.problem.is_solved_by(result)
  }

  claim if fails Blocked { nodes } {
    not nodes.is_empty() and design.are_smallest_blocked(step, :lifted, nodes)
  }

  // This follows from the last, and spares `Plan.new` a long search for why.
  claim if fails Blocked { nodes } {
    every start in nodes { design.is_blocked(step, :lifted, start, []) }
  }

  needed = unshared_cuts(Rounding(design, step, :lifted)) catch impossible {
    proof smallest_are_blocked(design, step, :lifted, impossible.nodes)
    fail impossible
  }

  rounding.lift_limits(design, step, blocked, needed)
  unshared_cuts(rounding) catch _ {
    panic("each line that was blocked may now have what it needs")
  }
}

pub data BadLines {
  too_short: List<Size> = [],
  fixed_off_step: List<Size> = [],
  fixed_too_short: List<Size> = [],
}

// Each list has all of the lines with that fault, and no others.
spec fn BadLines.are_those_of(self, design: Design, step: Length) -> Bool {
  (every at in @too_short + @fixed_off_step + @fixed_too_short { at < design.lines.size })
    and every at, line in design.lines {
      @too_short.has(at) == line.is_too_short(step)
        and @fixed_off_step.has(at) == line.is_fixed_off_step(step)
        and @fixed_too_short.has(at) == line.is_fixed_too_short()
    }
}

fn check_lines(design: Design, step: Length) {
  claim succeeds == every line in design.lines { not line.is_bad(step) }
  claim if fails BadLines(bad) { bad.are_those_of(design, step) }

  var bad = BadLines {}
  for at, line in design.lines {
    if line.ideal < shortest_ideal(step) { bad.too_short.push(at) }

    cut = line.fixed_cut else continue
    if cut % step != 0 { bad.fixed_off_step.push(at) }
    if cut < line.shortest_cut() { bad.fixed_too_short.push(at) }
  }

  if bad != BadLines {} { fail bad }
}

// It fails with any BadLines, or if there are none, with the smallest impossible branches as
// Blocked.
//
// The claims are grouped by the rule that they serve. One that's marked as a harm follows from the
// others, and is there on purpose: it says what must never happen without the spec function that
// states the rule, so a slip in that function can't go unnoticed.
pub fn Plan.new(design: Design, step: Length) -> Plan {
  spec limits = design.widest_limits()

  // ## Bad lines
  // A design is bad input just if it has any, and all of them are named.
  claim (fails BadLines) == any line in design.lines { line.is_bad(step) }
  claim if fails BadLines(bad) { bad.are_those_of(design, step) }

  // ## The cuts
  // Each allowance is cut once, and never counts toward a path.
  claim if succeeds { are_measured(design, result.cuts) }

  // Each cut is on the step and within its line's limits, and each point is within its tolerance.
  claim if succeeds {
    every at, cut in result.cuts {
      cut.length % step == 0
        and design.allows_length(step, limits, at, cut.finished.units)
        and design.tolerates(at, cut.finished_path.units - cut.ideal_path.units)
    }
  }

  // A line only goes past its usual limit if there's no other way to cut all that's on its main.
  claim if succeeds {
    every at, cut in result.cuts {
      design.allows_length(step, :usual, at, cut.finished.units)
        or design.needs_lifted_limits(step, at)
    }
  }

  // A harm, beside `allows_length`: a fixed line is never given another cut.
  claim if succeeds {
    every at, line in design.lines {
      line.fixed_cut is not some(cut) or result.cuts[at].length == cut
    }
  }

  // A harm, beside `allows_length`: no line is too short to sew.
  claim if succeeds {
    every cut in result.cuts { cut.finished >= 10 }
  }

  // ## Sharing
  // The count before sharing is that of the unshared cuts, and sharing never raises it.
  claim if succeeds {
    any unshared_cuts(_) returned unshared {
      result.batches_before_sharing == batch_count(design, unshared)
    }
  }

  claim if succeeds {
    batch_count(design, result.cuts.map(cut => cut.length.units)) <= result.batches_before_sharing
  }

  // That count isn't of lines that are too short to sew. Other claims only cover the final cuts.
  claim every unshared_cuts(_) returned unshared {
    every at, line in design.lines {
      at < unshared.size and line.finished(unshared[at] * step.units) >= ten_millimetres
    }
  }

  // ## Impossible branches
  // A refusal names at least one line of the design, and none twice.
  claim if fails Blocked { nodes } {
    not nodes.is_empty()
      and nodes.all_distinct(start => start)
      and every start in nodes { start < design.lines.size }
  }

  // It names just the smallest impossible branches.
  claim if fails Blocked { nodes } { design.are_smallest_blocked(step, limits, nodes) }

  // The usual limits are never what makes a branch impossible. With fixed cuts, `limits` are the
  // lifted ones. With none, no cuts at all could meet a point that's named.
  claim if fails Blocked { nodes } and not design.has_fixed_cuts() {
    every at in 0..design.lines.size { nodes.has(at) == design.is_out_of_reach(step, at) }
  }

  // A harm, beside `are_smallest_blocked`: no branch that could be cut is named.
  claim if fails Blocked { nodes } {
    every start in nodes { design.is_impossible(step, start) }
  }

  // A harm, beside `are_smallest_blocked`: no point that's impossible by itself goes unnamed.
  claim if fails Blocked { nodes } {
    every at in 0..design.lines.size {
      nodes.has(at) or any steps: List<Int> {
        design.allows_cuts(step, limits, steps)
          and design.tolerates(at, design.deviation(step, steps, at))
      }
    }
  }

  check_lines(design, step)
  var rounding = Rounding(design, step, :usual)
  unshared = unshared_cuts(rounding) catch blocked {
    proof smallest_are_blocked(design, step, :usual, blocked.nodes)
    if not design.has_fixed_cuts() {
      proof blocked_is_out_of_reach(design, step, blocked.nodes)
      fail blocked
    }

    make_up_for_fixed_cuts(design, step, edit rounding, blocked.nodes)
  }

  picks = sharing.share_lengths(rounding, unshared)
  cuts = measure(design, step, picks)
  prove every at, cut in cuts {
    cut.finished_path.units - cut.ideal_path.units == design.deviation(step, picks, at)
  }

  prove every at, cut in cuts {
    rounding.problem.choices[at].has(picks[at])
      and cut.finished.units == design.lines[at].finished(picks[at] * step.units)
  }

  spec lengths = cuts.map(cut => cut.length.units)
  proof counts_batches(design, rounding.materials, picks, lengths, step.units)

  // The claim counts the unshared cuts in whole steps, so in their unit a step is 1.
  proof counts_batches(design, rounding.materials, unshared, unshared, 1)

  Plan { cuts, batches_before_sharing: Batches(rounding, unshared).all.size }
}
