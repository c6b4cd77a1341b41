// What the designer supplies: the lines of half a wing, and how they hang together.
import ./tree { Tree, carried_by_parent }

pub type Mm = Decimal(3)
pub type Metres = Decimal(3)

// The limit of a kilometre is far beyond any wing, and keeps the sums along a path from
// overflowing.
pub type Length = Mm where 0 < it <= 1_000_000, "has to be above 0, and at most 1000000"
pub type Margin = Mm where 0 <= it <= 1_000_000, "has to be from 0 to 1000000"

// That kilometre, in thousandths of a millimetre.
pub const largest_margin_units = 1_000_000_000

// Nothing shorter can be sewn.
pub const shortest_finished: Mm = 10

// From this length on, a line can be rounded either way and still be sewn.
pub fn shortest_ideal(step: Length) -> Mm { shortest_finished + step }

// The most that an ideal length, two allowances and a tolerance come to.
pub const longest_cut: Mm = 4_000_000

// How far a line without a fixed cut may be from its ideal. Usually it's rounded either way, or
// moved by the tightest tolerance of the points that it carries. It can take more to make up for
// fixed cuts.
pub type Limits = usual | lifted

// One segment, from the harness or a junction to the next junction or the wing.
pub data Line {
  name: Text,
  material: Text,  // It's empty in a design with no materials.
  ideal: Length,   // Its finished length, if nothing were rounded.
  sew_bottom: Margin,
  sew_top: Margin,
  tolerance: Margin?,  // A line has one if it ends at an attachment point.

  // A mirrored pair is one Line, so that its two sides can't be given different lengths.
  is_mirrored: Bool,

  fixed_cut: Length? = none,  // The cut that the designer has decided, with both allowances.
}

pub fn Line.pieces(self) -> Int {
  if @is_mirrored { 2 } else { 1 }
}

pub fn Line.shortest_cut(self) -> Mm { @sew_bottom + shortest_finished + @sew_top }

pub data Design { lines: List<Line>, tree: Tree } where lines.size == tree.parents.size

pub fn Design.has_materials(self) -> Bool { @lines.any(line => not line.material.is_empty()) }

pub fn Design.has_fixed_cuts(self) -> Bool {
  claim result == any line in @lines { line.fixed_cut is not none }

  @lines.any(line => line.fixed_cut is not none)
}

// Without fixed cuts, lifting the limits would meet no more points: see proofs/rounding.stet.
pub fn Design.widest_limits(self) -> Limits {
  claim (result is :usual) == every line in @lines { line.fixed_cut is none }

  if @has_fixed_cuts() { :lifted } else { :usual }
}

// For each line, the tightest tolerance of the points that it carries, if it carries any. It's in
// thousandths of a millimetre.
pub fn Design.tightest_tolerances(self) -> List<Int?> {
  claim result.size == @lines.size
  claim every limit in result { (limit else 0) <= largest_margin_units }
  claim every at in 0..result.size {
    every error: Int {
      @branch_tolerates(at, error) == (result[at] is some(limit) and -limit <= error <= limit)
    }
  }

  var tightest = @lines.map(line => line.tolerance.map(tolerance => tolerance.units))
  for node in reverse 0..tightest.size {
    invariant tightest.size == @lines.size
    invariant every at in 0..tightest.size {
      if @lines[at].tolerance is some(own) { tightest[at] is some(limit) and limit <= own.units }
    }

    invariant every at in node..tightest.size {
      if @tree.parents[at] is some(up) and tightest[at] is some(own) {
        tightest[up] is some(limit) and limit <= own
      }
    }

    invariant every at in 0..tightest.size {
      if tightest[at] is some(limit) {
        any point in 0..tightest.size {
          @tree.carries(at, point) and @lines[point].tolerance is some(own) and own.units == limit
        }
      }
    }

    prove every at in 0..tightest.size {
      if @tree.parents[node] is some(up) and @tree.carries(node, at) { @tree.carries(up, at) }
    } by {
      carried_by_parent(@tree, node, at)
    }

    parent = @tree.parents[node] else continue
    own = tightest[node] else continue
    tightest[parent] = min(own, tightest[parent] else own)
  }

  prove every point in 0..tightest.size {
    every at in 0..tightest.size {
      if @tree.carries(at, point) and tightest[point] is some(own) {
        tightest[at] is some(limit) and limit <= own
      }
    }
  }

  tightest
}

pub spec fn Design.has_all_materials_or_none(self) -> Bool {
  (every line in @lines { line.material != "" }) or every line in @lines { line.material == "" }
}

// Every path ends at an attachment point, and none goes on past one.
pub spec fn Design.ends_at_points(self) -> Bool {
  every at, line in @lines {
    (line.tolerance is none) == any parent in @tree.parents { parent == at }
  }
}

// Whatever hangs on one line of a pair hangs on the other too.
pub spec fn Design.has_matching_sides(self) -> Bool {
  every at, line in @lines {
    if @tree.parents[at] is some(parent) and @lines[parent].is_mirrored { line.is_mirrored }
  }
}

// The rest says what a design asks of its cuts. Its lengths are in thousandths of a millimetre, and
// `steps` has each line's cut length as a number of steps.

// These repeat `shortest_finished` and `longest_cut`, so that the claims don't take their limits
// from the code that they judge.
pub const ten_millimetres = 10_000
const four_kilometres = 4_000_000_000

pub spec fn Line.finished(self, cut: Int) -> Int { cut - @sew_bottom.units - @sew_top.units }

pub spec fn Line.is_too_short(self, step: Length) -> Bool {
  @ideal.units < ten_millimetres + step.units
}

pub spec fn Line.is_fixed_off_step(self, step: Length) -> Bool {
  @fixed_cut is some(cut) and cut.units % step.units != 0
}

pub spec fn Line.is_fixed_too_short(self) -> Bool {
  @fixed_cut is some(cut) and @finished(cut.units) < ten_millimetres
}

pub spec fn Line.is_bad(self, step: Length) -> Bool {
  @is_too_short(step) or @is_fixed_off_step(step) or @is_fixed_too_short()
}

// How far the top of a line ends up from its ideal distance to the harness.
pub spec fn Design.deviation(self, step: Length, steps: [Int], at: Int) -> Int {
  decreases at

  if not 0 <= at < min(@lines.size, steps.size) { return 0 }
  below = if @tree.parents[at] is some(parent) { @deviation(step, steps, parent) } else { 0 }
  below + @lines[at].finished(steps[at] * step.units) - @lines[at].ideal.units
}

// Whether this much error is allowed at the top of a line. Only a point has a limit.
pub spec fn Design.tolerates(self, at: Int, error: Int) -> Bool {
  if 0 <= at < @lines.size and @lines[at].tolerance is some(tolerance) {
    -tolerance.units <= error <= tolerance.units
  } else {
    true
  }
}

// Whether a line carries any point, and this much error would be allowed at all of them.
pub spec fn Design.branch_tolerates(self, start: Int, error: Int) -> Bool {
  (any at in 0..@lines.size {
    @tree.carries(start, at) and @lines[at].tolerance is not none
  })
    and every at in 0..@lines.size {
      if @tree.carries(start, at) { @tolerates(at, error) }
    }
}

// Whether a line that's this far from its ideal is only rounded, or moved within its tolerances.
pub spec fn Design.keeps_usual_limit(self, step: Length, at: Int, error: Int) -> Bool {
  -step.units < error < step.units or @branch_tolerates(at, error)
}

// Whether a line, taken alone, may have this finished length.
pub spec fn Design.allows_length(
  self,
  step: Length,
  limits: Limits,
  at: Int,
  finished: Int,
) -> Bool {
  if not 0 <= at < @lines.size { return false }
  if @lines[at].fixed_cut is some(cut) { return finished == @lines[at].finished(cut.units) }
  if limits is :lifted {
    return ten_millimetres <= finished <= @lines[at].finished(four_kilometres)
  }

  finished >= ten_millimetres and @keeps_usual_limit(step, at, finished - @lines[at].ideal.units)
}

pub spec fn Design.allows_cuts(self, step: Length, limits: Limits, steps: [Int]) -> Bool {
  steps.size == @lines.size and every at in 0..@lines.size {
    @allows_length(step, limits, at, @lines[at].finished(steps[at] * step.units))
  }
}

// Whether these cuts meet the points in a branch, but for the smaller branches that are `skipped`.
pub spec fn Design.suits_branch(
  self,
  step: Length,
  limits: Limits,
  steps: [Int],
  start: Int,
  skipped: [Size],
) -> Bool {
  @allows_cuts(step, limits, steps) and every at in 0..@lines.size {
    if @tree.carries_outside(start, at, skipped) { @tolerates(at, @deviation(step, steps, at)) }
  }
}

// A branch is *blocked* within some limits if no cuts within them suit it. That alone is no reason
// to refuse a design, since the usual limits may yet be lifted.
pub spec fn Design.is_blocked(
  self,
  step: Length,
  limits: Limits,
  start: Int,
  skipped: [Size],
) -> Bool {
  every steps: List<Int> { not @suits_branch(step, limits, steps, start, skipped) }
}

// A branch is *impossible* if it's blocked even within the design's widest limits.
pub spec fn Design.is_impossible(self, step: Length, start: Int) -> Bool {
  @is_blocked(step, @widest_limits(), start, [])
}

// A blocked branch blocks all that carry it, so only the smallest are worth naming. A line is one
// of `starts` just if its branch would still be blocked without the others above it.
pub spec fn Design.are_smallest_blocked(
  self,
  step: Length,
  limits: Limits,
  starts: [Size],
) -> Bool {
  every start in 0..@lines.size {
    starts.has(start) == @is_blocked(step, limits, start, starts)
  }
}

// Some branch on the same main as this line is blocked within the usual limits.
pub spec fn Design.needs_lifted_limits(self, step: Length, at: Int) -> Bool {
  any start in 0..@lines.size {
    @tree.root(start) == @tree.root(at) and @is_blocked(step, :usual, start, [])
  }
}

// No cuts on the step meet this point, however far they move its lines.
pub spec fn Design.is_out_of_reach(self, step: Length, at: Int) -> Bool {
  every steps: List<Int> {
    if steps.size == @lines.size { not @tolerates(at, @deviation(step, steps, at)) }
  }
}

// Some cuts leave the top of this line off by `error`, and none leave it off by less.
pub spec fn Design.is_closest_deviation(self, step: Length, at: Int, error: Int) -> Bool {
  (any steps: List<Int> {
    @allows_cuts(step, @widest_limits(), steps) and @deviation(step, steps, at) == error
  })
    and every steps: List<Int> {
      if @allows_cuts(step, @widest_limits(), steps) {
        error.abs() <= @deviation(step, steps, at).abs()
      }
    }
}

pub proof fn lifting_allows_more(design: Design, step: Length, at: Int, finished: Int) {
  about design.allows_length(step, :usual, at, finished)
  claim if design.allows_length(step, :usual, at, finished) {
    design.allows_length(step, :lifted, at, finished)
  }
}

pub proof fn skipping_asks_less(
  design: Design,
  step: Length,
  limits: Limits,
  steps: [Int],
  start: Int,
  skipped: [Size],
) {
  about design.suits_branch(step, limits, steps, start, skipped)
  claim if design.suits_branch(step, limits, steps, start, []) {
    design.suits_branch(step, limits, steps, start, skipped)
  }
}

// A refusal never says that a point is impossible and then gives a figure that's within tolerance.
pub proof fn impossible_point_is_off_by_too_much(
  design: Design,
  step: Length,
  at: Int,
  closest: Int,
) {
  require design.ends_at_points(),
    0 <= at < design.lines.size,
    design.lines[at].tolerance is not none
  require design.is_impossible(step, at)
  require design.is_closest_deviation(step, at, closest)
  claim not design.tolerates(at, closest)

  prove every other in 0..design.lines.size {
    if design.tree.carries(at, other) { other == at }
  }
}
