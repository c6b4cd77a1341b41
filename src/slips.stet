// Finds the lines that may show a slip in a design, though it can be cut.
import ./design { Design, Length }
import ./plan { Cut }

pub spec fn is_past_limit(design: Design, step: Length, cuts: [Cut], at: Int) -> Bool {
  if not 0 <= at < min(design.lines.size, cuts.size) { return false }
  error = cuts[at].finished.units - design.lines[at].ideal.units
  design.lines[at].fixed_cut is none and not design.keeps_usual_limit(step, at, error)
}

// The lines with no fixed cut that have ended up past their usual limits.
pub fn lines_past_limit(design: Design, step: Length, cuts: [Cut]) -> List<Size> {
  require cuts.size == design.lines.size
  claim result == range_list(0, cuts.size).filter(at => is_past_limit(design, step, cuts, at))

  tightest = design.tightest_tolerances()
  all: List<Size> = List.filled_by(cuts.size, at => at)
  all.filter(at => {
    line = design.lines[at]
    moved = (cuts[at].finished - line.ideal).units.abs()
    line.fixed_cut is none and moved >= step.units and moved > (tightest[at] else 0)
  })
}

// Each of these is either a centre line, or is missing from one side of the wing.
pub fn single_lines_with_pairs(design: Design) -> List<Size> {
  claim result.all_distinct(at => at) and every at in result { at < design.lines.size }
  claim every at, line in design.lines {
    result.has(at)
      == (not line.is_mirrored and any child in 0..design.lines.size {
        design.tree.parents[child] == at and design.lines[child].is_mirrored
      })
  }

  all: List<Size> = List.filled_by(design.lines.size, at => at)
  var carries_pair = List.filled(all.size, false)
  for at, line in design.lines {
    if line.is_mirrored and design.tree.parents[at] is some(parent) { carries_pair[parent] = true }
  }

  all.filter(at => carries_pair[at] and not design.lines[at].is_mirrored)
}
