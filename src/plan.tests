// Examples come first, by subject, and then the tests on drawn designs. The model that those use is
// in slow_model.tests.
import random
import ./design { Line, Margin }
import ./sheet
import ./slow_model {
  Color, Sketch, Sketches, SmallStep, cost, count_batches, deviation_at, keeps_limits, lifted_cuts,
  long_enough, parent_of, path_to, points_carried, smallest_impossible, suits_all, suits_branch,
  usual_cuts,
}
import ./tree { Tree }

// ## Helpers

fn line(
  ideal: Length,
  tolerance: Margin? = none,
  sew_bottom: Margin = 0,
  sew_top: Margin = 0,
  material: Str = "",
) -> Line {
  Line { name: "line", material, ideal, sew_bottom, sew_top, tolerance, is_mirrored: true }
}

fn fixed(free: Line, cut: Length) -> Line { Line { ..free, fixed_cut: cut } }

fn design_of(rows: [(Size?, Line)]) -> Design {
  Design { lines: rows.map(row => row.1), tree: Tree { parents: rows.map(row => row.0) } }
}

fn lengths(plan: Plan) -> List<Mm> { plan.cuts.map(cut => cut.length) }

// ## Rounding

test "errors along a path make up for each other" {
  // Rounded one by one, these would all go down, and leave the point 12 short.
  plan = Plan(design_of([(none, line(4004)), (0, line(2004)), (1, line(1004, 2))]), 10)
  expect lengths(plan).sum() == 7010
  expect plan.cuts[2].deviation() == -2
}

test "allowances are cut once, and are no part of the finished length" {
  plan = Plan(design_of([(none, line(3000, none, 120, 80)), (0, line(1003, 0, 45, 52))]), 100)
  expect plan.cuts == [
    Cut { length: 3200, finished: 3000, ideal_path: 3000, finished_path: 3000 },
    Cut { length: 1100, finished: 1003, ideal_path: 4003, finished_path: 4003 },
  ]
}

test "a small error at the point comes before small changes to its lines" {
  // Rounding each line to its nearest would be within tolerance too, at 12 short.
  plan = Plan(design_of([(none, line(4004)), (0, line(2004)), (1, line(1004, 20))]), 10)
  expect plan.cuts[2].deviation() == -2
}

// ## Refusals

test "a point may be off by exactly its tolerance, and no more" {
  expect lengths(Plan(design_of([(none, line(1002.5, 2.5))]), 10)) == [1000]
  expect Plan(design_of([(none, line(1002.5, 2.499))]), 10) fails Blocked { nodes: [0] }
}

test "an impossible point doesn't get its trunk named" {
  design = design_of([(none, line(1009)), (0, line(21, 0)), (0, line(20, 1)), (0, line(505, 0))])
  expect Plan(design, 10) fails Blocked { nodes: [3] }
}

test "a line that's too short is refused, whatever its tolerance and its allowances" {
  expect Plan(design_of([(none, line(1, each(50, 8), 20, 20))]), 10) fails BadLines {
    too_short: [0],
    ..,
  }
}

test "two points can share a trunk once their lines are long enough" {
  // At 1, the first could only be rounded up, so it would need a trunk that the second can't use.
  expect Plan(
    design_of([(none, line(1009)), (0, line(1, 0)), (0, line(20, 1))]),
    10,
  ) fails BadLines { too_short: [1], .. }

  expect lengths(Plan(design_of([(none, line(1009)), (0, line(21, 0)), (0, line(20, 1))]), 10))
    == [1010, 20, 20]
}

// ## Making up for fixed cuts

test "a fixed cut is made up for by the lines next to it, with no error left at the points" {
  trunk: List<(Size?, Line)> = [(none, line(4000)), (0, line(2000))]
  uppers: List<(Size?, Line)> = [(1, fixed(line(1000, 5), 1030)), (1, line(700, 5))]
  plan = Plan(design_of(trunk + uppers), each(1, 5))
  expect lengths(plan)[2..] == [1030, 730] and plan.cuts[2..].all(cut => cut.deviation() == 0)

  // The main may take a part of the change, but only within its usual limit.
  expect 3995 <= plan.cuts[0].length <= 4000
}

test "a line keeps to its usual limit if that will do, even if those on another main can't" {
  design = design_of([
    (none, fixed(line(4000), 4008)),
    (0, line(1000, 5)),
    (none, fixed(line(3000), 3011)),
    (2, line(700, 5)),
  ])

  expect lengths(Plan(design, 1)) == [4008, 995, 3011, 689]
}

test "a line makes up for a fixed cut down to 10 mm, and no further" {
  expect lengths(Plan(design_of([(none, fixed(line(1000), 1095)), (0, line(100, 5))]), 1))
    == [1095, 10]

  design = design_of([(none, fixed(line(1000), 1096)), (0, line(100, 5))])
  expect Plan(design, 1) fails Blocked { nodes: [1] }
  expect rounding.closest_deviations(design, 1)[1] == 6
}

test "a line makes up for fixed cuts up to 4 km, and no further" {
  link = fixed(line(1_000_000), 10)
  chain: List<(Size?, Line)> = [(none, link), (0, link), (1, link), (2, fixed(line(40), 10))]
  expect lengths(Plan(design_of(chain + [(3, line(1_000_000, 0))]), 0.001))[4] == 4_000_000
  expect Plan(design_of(chain + [(3, line(1_000_000, 0, 0.001))]), 0.001) fails Blocked {
    nodes: [4],
  }
}

// ## Sharing

test "lines share a length as far as their tolerances let them" {
  wide = Plan(design_of([(none, line(1000, 4)), (none, line(1005, 4)), (none, line(1008, 4))]), 1)
  expect lengths(wide) == [1004, 1004, 1004] and wide.batches_before_sharing == 3

  tight = Plan(design_of([(none, line(1000, 3)), (none, line(1006, 3)), (none, line(1008, 3))]), 1)
  expect lengths(tight) == [1000, 1007, 1007]
}

test "it's the cut lengths that are shared, and not the finished ones" {
  plan = Plan(design_of([(none, line(1000, 5, 50, 50)), (none, line(1062, 5, 20, 20))]), 1)
  expect lengths(plan) == [1101, 1101]
}

test "a link doesn't all but vanish to share a length" {
  design = design_of([(none, line(12, 15, 50, 49.9)), (none, line(30, 0, 35, 35))])
  expect Plan(design, 1).cuts.map(cut => cut.finished) == [12.1, 30]
  expect Plan(design, 5) fails BadLines { too_short: [0], .. }
}

test "a line makes up for a trunk that moved to share its length" {
  design = design_of([(none, line(3000)), (0, line(1000, 5)), (none, line(3004, 0))])
  expect lengths(Plan(design, 1)) == [3004, 996, 3004]
}

test "a junction isn't moved far to save a length, though the point would be right" {
  expect lengths(Plan(design_of([(none, line(1100)), (0, line(900, 5))]), 1)) == [1100, 900]
  expect lengths(Plan(design_of([(none, line(1005)), (0, line(995, 5))]), 1)) == [1000, 1000]
}

test "tolerance isn't spent where it saves nothing" {
  design =
    design_of([(none, line(4000)), (0, line(1500, 20)), (0, line(1200, 20)), (none, line(700, 20))])
  expect lengths(Plan(design, 0.5)) == [4000, 1500, 1200, 700]
}

test "tolerance isn't spent to match a line of another material" {
  design =
    design_of([(none, line(1000, 4, material: "red")), (none, line(1004, 4, material: "Red"))])
  expect lengths(Plan(design, 1)) == [1000, 1004]
}

test "a line leaves another material's length to join its own" {
  design = design_of([
    (none, line(1000, 4, material: "red")),
    (none, line(1000, 4, material: "blue")),
    (none, line(1004, 0, material: "red")),
  ])

  plan = Plan(design, 1)
  expect lengths(plan) == [1004, 1000, 1004] and plan.batches_before_sharing == 3
}

// ## Sharing around fixed cuts

test "lines that make up for a fixed cut share a length, but aren't moved far to" {
  design = design_of([
    (none, fixed(line(4000), 4030)),
    (0, line(1000, 3)),
    (0, line(1004, 3)),
    (0, line(2000)),
    (3, line(1900, 3)),
  ])

  // The last two split their 30 mm as evenly as the upper's usual limit lets them.
  expect lengths(Plan(design, 1)) == [4030, 972, 972, 1973, 1897]
}

test "free lines meet at a fixed line's cut, if anywhere else would add a batch" {
  made: List<Line> = [1000, 1004, 1010].map(cut => fixed(line(Mm(cut), 0), Mm(cut)))
  lines = made + [line(1000, 7), line(1010, 7)]
  design = Design { lines, tree: Tree { parents: List.filled(5, none) } }
  expect lengths(Plan(design, each(1, 0.001)))[3..] == [1004, 1004]
}

test "a free line may take a fixed line's cut, so that two others can have a new one" {
  made: List<Line> = [1000, 1010, 2000].map(cut => fixed(line(Mm(cut), 0), Mm(cut)))
  lines = made + [line(1000, 5), line(1010, 5), line(2005, 5)]
  design = Design { lines, tree: Tree { parents: List.filled(6, none) } }
  expect lengths(Plan(design, each(5, 1)))[3..] == [1005, 1005, 2000]
}

// ## Helpers for drawn designs

// Enough lines, and near enough in length, that there are many ways to share them.
fn random_sketches(edit rng: random.Rng) -> List<Sketch> {
  colors = rng.between(1, Color.all.size)
  List.filled_by(rng.between(1, 12), _ => Sketch {
    material: Color.all[rng.below(colors)],
    parent: u8(rng.below(256)),
    ideal: rng.between(11, 24),
    bottom: rng.between(0, 5),
    top: rng.between(0, 5),
    tolerance: rng.between(0, 5),
  })
}

// Fixes one line, and some of the others, to cuts of up to a few steps from their ideals.
fn random_fixed_cuts(sketches: [Sketch], step: Int, edit rng: random.Rng) -> List<Int?> {
  first = rng.below(sketches.size)
  List.filled_by(sketches.size, at => {
    if at != first and rng.chance(0.6) { return none }
    sketch = sketches[at]
    finished = max(10, sketch.ideal + rng.between(-12, 8))
    (finished + sketch.bottom + sketch.top).round_up(step)
  })
}

fn sketched_design(sketches: [Sketch]) -> Design {
  design_of(List.filled_by(sketches.size, at => {
    sketch = sketches[at]
    tolerance: Margin? = if points_carried(sketches, at) == [at] {
      Mm(sketch.tolerance)
    } else {
      none
    }

    (bottom, top) = (Mm(sketch.bottom), Mm(sketch.top))
    (parent_of(sketches, at), line(Mm(sketch.ideal), tolerance, bottom, top, sketch.material.name))
  }))
}

fn with_fixed_cuts(design: Design, cuts: [Mm?]) -> Design {
  lines = List.filled_by(cuts.size, at => {
    if cuts[at] is some(cut) { fixed(design.lines[at], cut) } else { design.lines[at] }
  })

  Design { ..design, lines }
}

// Each line's closest deviation is one that a candidate gives, and none gives a smaller one.
fn expect_closest_deviations(
  design: Design,
  sketches: [Sketch],
  step: Int,
  candidates: [List<Int>],
) {
  for at, closest in rounding.closest_deviations(design, Mm(step)) {
    deviations = candidates.map(cuts => Mm(deviation_at(sketches, cuts, at)))
    expect deviations.has(closest) and deviations.all(other => closest.abs() <= other.abs())
  }
}

fn all_of(design: Design, material: Str) -> Design {
  Design { ..design, lines: design.lines.map(line => Line { ..line, material }) }
}

fn sheet_rows(design: Design) -> List<Text> {
  List.filled_by(design.lines.size, at => {
    row = design.lines[at]
    parent = design.tree.parents[at].map(parent => "L{parent}") else ""
    tolerance = row.tolerance.map(tolerance => tolerance.text()) else ""
    "L{at},{parent},{row.ideal},{row.sew_bottom},{row.sew_top},{tolerance},yes,{row.material}\n"
  })
}

// What the designer is told of each line, by its name.
type Verdict = cut(Cut) | impossible | too_short

fn verdicts(rows: [Text], step: Length) -> Map<Text, Verdict> {
  header = "name,parent,length,sew_bottom,sew_top,tolerance,mirrored,material\n"
  design = sheet.parse(header + rows.join(""))
  plan = Plan(design, step) catch e {
    return match e {
      BadLines(bad) => Map.of(bad.too_short, at => (design.lines[at].name, Verdict.too_short))
      Blocked(blocked) => Map.of(blocked.nodes, at => (design.lines[at].name, Verdict.impossible))
    }
  }

  Map.of_pairs(List.filled_by(plan.cuts.size, at => {
    (design.lines[at].name, Verdict.cut(plan.cuts[at]))
  }))
}

// ## Drawn designs, with no fixed cuts

test "agrees with trying every cut" (drawn: Sketches, step: SmallStep) {
  all: List<Size> = List.filled_by(drawn.size, at => at)
  short = all.filter(at => drawn[at].ideal < 10 + step)
  if not short.is_empty() {
    expect Plan(sketched_design(drawn), Mm(step)) fails BadLines { too_short: short, .. }
  }

  sketches = long_enough(drawn, step)
  candidates = usual_cuts(sketches, step)
  plan = Plan(sketched_design(sketches), Mm(step)) catch Blocked(blocked) {
    expect not blocked.nodes.is_empty()
    expect blocked.nodes == smallest_impossible(sketches, candidates)
    for line in blocked.nodes {
      expect not candidates.any(cuts => suits_branch(sketches, cuts, line))
    }

    return
  }

  cuts = candidates.first_where(cuts => cuts.map(cut => Mm(cut)) == lengths(plan))
    else panic("the plan has a cut that isn't acceptable")
  expect suits_all(sketches, cuts)
  expect count_batches(sketches, cuts) <= plan.batches_before_sharing
  for at, cut in plan.cuts {
    expect cut.deviation() == Mm(deviation_at(sketches, cuts, at))
  }
}

test "the closest cuts are the best of all cuts" (sketches: Sketches, step: SmallStep) {
  design = sketched_design(sketches)
  expect_closest_deviations(design, sketches, step, usual_cuts(sketches, step))
}

// The limit on how far one line moves must not be what makes an ordinary design impossible.
test "half a step of tolerance is always enough" (sketches: Sketches, step: SmallStep) {
  roomy = long_enough(sketches, step).map(sketch => Sketch { ..sketch, tolerance: step / 2 })

  expect Plan(sketched_design(roomy), Mm(step)).cuts.size == sketches.size
}

// Cuts add up to a whole number of steps, so no cuts at all could meet a point that's refused here.
test "only a point between two steps is refused" (sketches: Sketches, step: SmallStep) {
  long = long_enough(sketches, step)
  all: List<Size> = List.filled_by(long.size, at => at)
  hopeless = all.filter(at => {
    over =
      path_to(long, at).sum(each => long[each].ideal + long[each].bottom + long[each].top) % step
    points_carried(long, at) == [at] and min(over, step - over) > long[at].tolerance
  })

  _ = Plan(sketched_design(long), Mm(step)) catch Blocked(blocked) {
    expect blocked.nodes == hopeless
    return
  }

  expect hopeless.is_empty()
}

test "before sharing, the top of each line is on its nearest step" (
  sketches: Sketches,
  step: SmallStep,
) {
  roomy = long_enough(sketches, step).map(sketch => Sketch { ..sketch, tolerance: 3 })
  tops = List.filled_by(roomy.size, at => {
    ideal = path_to(roomy, at).sum(each => roomy[each].ideal + roomy[each].bottom + roomy[each].top)
    (2 * ideal + step) / (2 * step)
  })

  cuts = List.filled_by(roomy.size, at => {
    tops[at] - if parent_of(roomy, at) is some(parent) { tops[parent] } else { 0 }
  })

  expect Plan(sketched_design(roomy), Mm(step)).batches_before_sharing == count_batches(roomy, cuts)
}

test "the order of the rows changes no cut, and no line that's named" (seed: u32, step: SmallStep) {
  var rng = random.new(seed)
  drawn = random_sketches(edit rng)
  rows =
    sheet_rows(sketched_design(if each(true, false) { long_enough(drawn, step) } else { drawn }))
  var shuffled = copy rows
  rng.shuffle(edit shuffled)
  expect verdicts(shuffled, Mm(step)) == verdicts(rows, Mm(step))

  // In steps of a millimetre, none of these designs is refused.
  expect verdicts(shuffled, 1) == verdicts(rows, 1)
}

test "a design that's all of one material gets the same cuts as with none" (seed: u32) {
  var rng = random.new(seed)
  design = sketched_design(random_sketches(edit rng))
  expect Plan(all_of(design, "red"), 1) == Plan(all_of(design, ""), 1)
}

// ## Drawn designs, with fixed cuts

test "with fixed cuts, agrees with trying every cut of the other lines" (seed: u32) {
  var rng = random.new(seed)
  step = rng.between(3, 6)
  sketches = long_enough(random_sketches(edit rng).first_items(4), step)
  fixed_cuts = random_fixed_cuts(sketches, step, edit rng)
  design = with_fixed_cuts(sketched_design(sketches), fixed_cuts.map(cut => cut.map(mm => Mm(mm))))
  candidates = lifted_cuts(sketches, fixed_cuts, step)
  plan = Plan(design, Mm(step)) catch Blocked(blocked) {
    expect not blocked.nodes.is_empty()
      and blocked.nodes == smallest_impossible(sketches, candidates)
    expect_closest_deviations(design, sketches, step, candidates)
    return
  }

  cuts = candidates.first_where(cuts => cuts.map(cut => Mm(cut)) == lengths(plan))
    else panic("the plan has a cut that isn't acceptable")
  expect suits_all(sketches, cuts)
  expect count_batches(sketches, cuts) <= plan.batches_before_sharing
  for main in 0..sketches.size {
    if parent_of(sketches, main) is not none { continue }
    expect keeps_limits(sketches, fixed_cuts, step, cuts, main) == candidates.any(other => {
      suits_branch(sketches, other, main) and keeps_limits(sketches, fixed_cuts, step, other, main)
    })
  }
}

test "any of a list's cuts can be fixed, and the rest then keep their usual limits" (
  seed: u32,
  step: SmallStep,
) {
  var rng = random.new(seed)
  sketches = long_enough(random_sketches(edit rng), step)
    .map(sketch => Sketch { ..sketch, tolerance: max(sketch.tolerance, step / 2) })
  design = sketched_design(sketches)
  first = Plan(design, Mm(step))
  expect Plan(with_fixed_cuts(design, lengths(first).map(cut => some(cut))), Mm(step)).cuts
    == first.cuts

  kept: List<Mm?> = lengths(first).map(cut => if rng.chance(0.5) { cut } else { none })
  second = lengths(Plan(with_fixed_cuts(design, kept), Mm(step)))
  expect every at, cut in kept { cut is none or cut == second[at] }

  (cuts, none_fixed) = (second.map(cut => cut.units / 1000), List<Int?>.filled(kept.size, none))
  expect suits_all(sketches, cuts)
  expect every main in 0..sketches.size { keeps_limits(sketches, none_fixed, step, cuts, main) }
}

test "sharing spends tolerance only to save a batch that holds a free line" (seed: u32) {
  var rng = random.new(seed)
  step = rng.between(2, 5)
  sketches = long_enough(random_sketches(edit rng).first_items(5), step)
    .map(sketch => Sketch { ..sketch, tolerance: max(sketch.tolerance, 3) })
  workable = usual_cuts(sketches, step).filter(cuts => suits_all(sketches, cuts))
  made = workable[rng.below(workable.size)]
  fixed_cuts: List<Int?> = made.map(cut => if rng.chance(0.5) { cut } else { none })
  design = with_fixed_cuts(sketched_design(sketches), fixed_cuts.map(cut => cut.map(mm => Mm(mm))))

  before = unshared_cuts(Rounding(design, Mm(step), :usual)).map(steps => steps * step)
  after = lengths(Plan(design, Mm(step))).map(cut => cut.units / 1000)
  candidates = workable.filter(cuts => {
    count_batches(sketches, cuts) <= count_batches(sketches, before)
      and every at, cut in fixed_cuts { cut is none or cut == cuts[at] }
  })

  found = cost(sketches, fixed_cuts, after)
  expect candidates.has(after) and found <= cost(sketches, fixed_cuts, before)
  expect candidates.all(cuts => found.0 <= cost(sketches, fixed_cuts, cuts).0)

  // The search may miss the smallest deviations, but not if moving one line would give them.
  for cuts in candidates {
    moved = List.filled_by(cuts.size, at => cuts[at] != after[at]).count(is_moved => is_moved)
    if moved == 1 { expect found <= cost(sketches, fixed_cuts, cuts) }
  }
}
