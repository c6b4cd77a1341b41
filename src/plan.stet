// Chooses a cut for every line of a design, and works out what the cuts come to.
import ./design { Design, Length, Mm }
import ./rounding { Rounding }
import ./sharing

pub data Cut {
  length: Mm,    // With both allowances.
  finished: Mm,  // Once it's sewn.

  // These two are from the harness to the top of this line.
  ideal_path: Mm,
  finished_path: Mm,
}

pub fn Cut.deviation(self) -> Mm { @finished_path - @ideal_path }

pub data Plan {
  cuts: List<Cut>,  // One for each of the design's lines, in the same order.
  lengths_before_sharing: Size,
}

fn measure(design: Design, step: Length, picks: [Int]) -> List<Cut> {
  lines = design.lines
  finished = List.filled_by(lines.size, at => {
    picks[at] * step.units - lines[at].sew_bottom.units - lines[at].sew_top.units
  })

  ideal_paths = design.tree.path_sums(lines.map(line => line.ideal.units))
  finished_paths = design.tree.path_sums(finished)
  List.filled_by(lines.size, at => Cut {
    length: Mm.units(picks[at] * step.units),
    finished: Mm.units(finished[at]),
    ideal_path: Mm.units(ideal_paths[at]),
    finished_path: Mm.units(finished_paths[at]),
  })
}

// Fails with solver.Blocked, which has the first line of each impossible branch.
pub fn Plan.new(design: Design, step: Length) -> Plan {
  rounding = Rounding(design, step)
  closest = rounding.problem.solve(turn => rounding.closest_cut(turn))
  picks = sharing.share_lengths(rounding, closest)
  Plan {
    cuts: measure(design, step, picks),
    lengths_before_sharing: sharing.different_lengths(closest).size,
  }
}
