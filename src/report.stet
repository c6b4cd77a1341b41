// Writes out a plan for the cutting table, or why there is none.
import unicode
import ./design { Design, Length, Mm, shortest_ideal }
import ./plan { Cut, Plan, TooShort }
import ./rounding
import ./solver { Blocked }

fn shown(length: Mm) -> Text { length.text().without_trailing_zeros() }

fn signed(length: Mm) -> Text {
  if length > 0 { "+{shown(length)}" } else { shown(length) }
}

// The lines that are cut to each length, longest first.
fn batches(plan: Plan) -> List<List<Size>> {
  claim every at in 0..plan.cuts.size { result.flat_map(batch => batch).count_of(at) == 1 }
  claim every batch in result {
    batch.size > 0 and every at in batch { at < plan.cuts.size }
  }

  claim every batch in result {
    every at in batch { plan.cuts[at].length == plan.cuts[batch[0]].length }
  }

  claim every next in 1..result.size {
    plan.cuts[result[next][0]].length < plan.cuts[result[next - 1][0]].length
  }

  var lines: List<Size> = List.filled_by(plan.cuts.size, at => at)
  prove every at in 0..plan.cuts.size { lines[at] == at and lines.count_of(at) == 1 }
  lines.sort_by(at => -plan.cuts[at].length)
  runs = lines.chunks_by(at => plan.cuts[at].length)

  proof runs_fall(plan.cuts, lines)
  copies = runs.map(batch => copy batch)
  prove identical(copies, runs)
  copies
}

proof fn runs_fall(cuts: [Cut], lines: [Size]) {
  require every at in lines { at < cuts.size }
  require every next in 1..lines.size { cuts[lines[next]].length <= cuts[lines[next - 1]].length }
  decreases lines.size

  spec runs = lines.chunks_by(at => cuts[at].length)
  claim if lines.size > 0 { runs[0][0] == lines[0] }
  claim every run in runs { run[0] < cuts.size }
  claim every next in 1..runs.size { cuts[runs[next][0]].length < cuts[runs[next - 1][0]].length }

  if lines.size > 0 {
    end = runs[0].size
    prove identical(runs[1..], lines[end..].chunks_by(at => cuts[at].length))
    prove cuts[lines[end - 1]].length == cuts[lines[0]].length
    runs_fall(cuts, lines[end..])
  }
}

fn cutting_table(design: Design, plan: Plan) -> Text {
  var rows: List<List<Text>> = [
    ["Cut", "Pieces", "Line", "Sides", "Sew bottom", "Sew top", "Finished", "Ideal"],
  ]

  for batch in batches(plan) {
    for position, at in batch {
      line = design.lines[at]
      cut = plan.cuts[at]
      is_first = position == 0
      rows.push([
        if is_first { shown(cut.length) } else { "" },
        if is_first { "{batch.sum(each => design.lines[each].pieces())}" } else { "" },
        line.name,
        if line.is_mirrored { "both" } else { "one" },
        shown(line.sew_bottom),
        shown(line.sew_top),
        shown(cut.finished),
        shown(line.ideal),
      ])
    }
  }

  unicode.format_table(rows, [:right, :right, :left, :left, :right, :right, :right, :right])
}

fn point_table(design: Design, plan: Plan) -> Text {
  var rows: List<List<Text>> = [["Point", "Ideal", "Finished", "Deviation", "Tolerance"]]
  for at, line in design.lines {
    tolerance = line.tolerance else continue
    cut = plan.cuts[at]
    rows.push([
      line.name,
      shown(cut.ideal_path),
      shown(cut.finished_path),
      signed(cut.deviation()),
      shown(tolerance),
    ])
  }

  unicode.format_table(rows, [:left, :right, :right, :right, :right])
}

pub fn cutting_list(design: Design, step: Length, plan: Plan) -> Text {
  pieces = design.lines.sum(line => line.pieces()).with_noun("piece", "pieces")
  lengths = batches(plan).size.with_noun("length", "different lengths")
  """
    PROTOTYPE CUTTING LIST (mm, in steps of {shown(step)})
    {pieces} in {lengths} ({plan.lengths_before_sharing} before sharing)

    {cutting_table(design, plan)}
    ATTACHMENT POINTS (mm from the harness)

    {point_table(design, plan)}
    """
}

// A message for each line that's too short.
pub fn short_lines(design: Design, step: Length, short: TooShort) -> List<Text> {
  least = "the least that a step of {shown(step)} mm allows is {shown(shortest_ideal(step))} mm"
  short.lines.map(at => {
    line = design.lines[at]
    "{line.name} is too short: it's {shown(line.ideal)} mm, and {least}"
  })
}

// A message for each impossible branch.
pub fn impossible_branches(design: Design, step: Length, blocked: Blocked) -> List<Text> {
  best = rounding.best_deviations(design, step)
  blocked.nodes.map(at => {
    path = design.tree.path_to(at).map(each => design.lines[each].name).join(" > ")
    tolerance = design.lines[at].tolerance else panic("only a point can be impossible")
    "impossible branch {path}: the closest cuts are off by {signed(best[at])} mm, "
      + "and the tolerance is {shown(tolerance)} mm"
  })
}
