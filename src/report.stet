// Writes out a plan for the cutting table, or why there is none.
import unicode
import ./design { Design, Length, Line, Metres, Mm, shortest_ideal }
import ./plan { BadLines, Cut, Plan }
import ./rounding
import ./slips { lines_past_limit, single_lines_with_pairs }
import ./solver { Blocked }
import ./spools { Spools }
import ./usage { usages }

fn shown<Unit: Decimal>(length: Unit) -> Text { length.text().without_trailing_zeros() }

fn signed(length: Mm) -> Text {
  if length > 0 { "+{shown(length)}" } else { shown(length) }
}

// Materials come in order of name, each from its longest cut to its shortest.
spec fn is_listed_before(design: Design, cuts: [Cut], a: Size, b: Size) -> Bool {
  if max(a, b) >= min(design.lines.size, cuts.size) { return false }
  design.lines[a].material < design.lines[b].material
    or (design.lines[a].material == design.lines[b].material and cuts[a].length > cuts[b].length)
}

// The lines that are cut from each material to each length.
fn batches(design: Design, plan: Plan) -> List<List<Size>> {
  require plan.cuts.size == design.lines.size
  claim every at in 0..plan.cuts.size { result.flat_map(batch => batch).count_of(at) == 1 }
  claim every batch in result {
    batch.size > 0 and every at in batch { at < plan.cuts.size }
  }

  claim every batch in result {
    every at in batch { plan.cuts[at].length == plan.cuts[batch[0]].length }
  }

  claim every batch in result {
    every at in batch { design.lines[at].material == design.lines[batch[0]].material }
  }

  claim every next in 1..result.size {
    is_listed_before(design, plan.cuts, result[next - 1][0], result[next][0])
  }

  var lines: List<Size> = List.filled_by(plan.cuts.size, at => at)
  prove every at in 0..plan.cuts.size { lines[at] == at and lines.count_of(at) == 1 }

  // Two stable sorts are much faster than one by both keys.
  lines.sort_by(at => -plan.cuts[at].length)
  lines.sort_by(at => design.lines[at].material[..])
  runs = lines.chunks_by(at => (design.lines[at].material, plan.cuts[at].length))

  proof runs_are_in_order(design, plan.cuts, lines)
  copies = runs.map(batch => copy batch)
  prove identical(copies, runs)
  copies
}

proof fn runs_are_in_order(design: Design, cuts: [Cut], lines: [Size]) {
  require cuts.size == design.lines.size, every at in lines { at < cuts.size }
  require every next in 1..lines.size {
    not is_listed_before(design, cuts, lines[next], lines[next - 1])
  }

  decreases lines.size

  spec runs = lines.chunks_by(at => (design.lines[at].material, cuts[at].length))
  claim if lines.size > 0 { runs[0][0] == lines[0] }
  claim every run in runs { run[0] < cuts.size }
  claim every next in 1..runs.size {
    is_listed_before(design, cuts, runs[next - 1][0], runs[next][0])
  }

  if lines.size > 0 {
    end = runs[0].size
    prove identical(
      runs[1..],
      lines[end..].chunks_by(at => (design.lines[at].material, cuts[at].length)),
    )
    prove cuts[lines[end - 1]].length == cuts[lines[0]].length
    runs_are_in_order(design, cuts, lines[end..])
  }
}

const cutting_columns: List<(Text, unicode.Align)> = [
  ("Material", :left),
  ("Cut", :right),
  ("Pieces", :right),
  ("Line", :left),
  ("Sides", :left),
  ("Sew bottom", :right),
  ("Sew top", :right),
  ("Finished", :right),
  ("Ideal", :right),
]

fn cutting_table(design: Design, plan: Plan, listed: [List<Size>]) -> Text {
  first_column = if design.has_materials() { 0 } else { 1 }
  columns = cutting_columns[first_column..]
  var rows: List<List<Text>> = [columns.map(column => column.0)]
  for batch in listed {
    for position, at in batch {
      line = design.lines[at]
      cut = plan.cuts[at]
      is_first = position == 0
      var cells: List<Text> = [
        if is_first { line.material } else { "" },
        if is_first { shown(cut.length) } else { "" },
        if is_first { "{batch.sum(each => design.lines[each].pieces())}" } else { "" },
        line.name,
        if line.is_mirrored { "both" } else { "one" },
        shown(line.sew_bottom),
        shown(line.sew_top),
        shown(cut.finished),
        shown(line.ideal),
      ]

      cells.remove_range(0, first_column)
      rows.push(cells)
    }
  }

  unicode.format_table(rows, columns.map(column => column.1))
}

fn point_table(design: Design, plan: Plan) -> Text {
  var rows: List<List<Text>> = [["Point", "Ideal", "Finished", "Deviation", "Tolerance"]]
  for at, line in design.lines {
    tolerance = line.tolerance else continue
    cut = plan.cuts[at]
    rows.push([
      line.name,
      shown(cut.ideal_path),
      shown(cut.finished_path),
      signed(cut.deviation()),
      shown(tolerance),
    ])
  }

  unicode.format_table(rows, [:left, :right, :right, :right, :right])
}

fn material_table(design: Design, plan: Plan, spools: Spools?) -> Text {
  var rows: List<List<Text>> = [["Material", "Pieces", "Lengths", "Needed"]]
  if spools is not none { rows[0].append(["Stock", "To order"]) }

  for used in usages(design, plan.cuts, spools) {
    var cells: List<Text> = [used.material, "{used.pieces}", "{used.batches}", shown(used.needed)]
    if spools is some(given) {
      stock: Metres = given.of(used.material).stock
      cells.append([shown(stock), shown(used.to_order(stock))])
    }

    rows.push(cells)
  }

  unicode.format_table(rows, [:left, :right, :right, :right, :right, :right])
}

pub fn cutting_list(design: Design, step: Length, plan: Plan, spools: Spools?) -> Text {
  pieces = design.lines.sum(line => line.pieces()).with_noun("piece", "pieces")
  listed = batches(design, plan)
  lengths = listed.size.with_noun("length", "different lengths")
  totals = if design.has_materials() {
    "\nMATERIALS (metres)\n\n{material_table(design, plan, spools)}"
  } else {
    ""
  }

  """
    PROTOTYPE CUTTING LIST (mm, in steps of {shown(step)})
    {pieces} in {lengths} ({plan.batches_before_sharing} before sharing)

    {cutting_table(design, plan, listed)}
    ATTACHMENT POINTS (mm from the harness)

    {point_table(design, plan)}{totals}
    """
}

pub fn limit_warning(line: Line, cut: Cut) -> Text {
  change = signed(cut.finished - line.ideal)
  "{line.name} finishes {change} mm from its ideal, to make up for a fixed cut"
}

pub fn warnings(design: Design, step: Length, plan: Plan) -> List<Text> {
  claim every at, cut in plan.cuts {
    if slips.is_past_limit(design, step, plan.cuts, at) {
      result.has(limit_warning(design.lines[at], cut))
    }
  }

  past_limit = lines_past_limit(design, step, plan.cuts)
    .map(at => limit_warning(design.lines[at], plan.cuts[at]))
  single = single_lines_with_pairs(design)
    .map(at => "{design.lines[at].name} is a single line, but carries mirrored lines")
  past_limit + single
}

fn fixed_at(line: Line) -> Text {
  cut = line.fixed_cut else panic("only a line with a fixed cut can have a bad one")
  "{line.name} has a fixed cut of {shown(cut)} mm"
}

// A message for each fault of each line.
pub fn bad_lines(design: Design, step: Length, bad: BadLines) -> List<Text> {
  least = "the least that a step of {shown(step)} mm allows is {shown(shortest_ideal(step))} mm"
  too_short = bad.too_short.map(at => {
    line = design.lines[at]
    "{line.name} is too short: it's {shown(line.ideal)} mm, and {least}"
  })

  fixed_off_step = bad.fixed_off_step.map(at => {
    "{fixed_at(design.lines[at])}, which isn't a multiple of the step of {shown(step)} mm"
  })

  fixed_too_short = bad.fixed_too_short.map(at => {
    line = design.lines[at]
    "{fixed_at(line)}, and the least that its allowances allow is {shown(line.shortest_cut())} mm"
  })

  too_short + fixed_off_step + fixed_too_short
}

// A message for each impossible branch.
pub fn impossible_branches(design: Design, step: Length, blocked: Blocked) -> List<Text> {
  closest = rounding.closest_deviations(design, step)
  blocked.nodes.map(at => {
    path = design.tree.path_to(at)
    reason = if design.lines[at].tolerance is some(tolerance) {
      "the closest cuts are off by {signed(closest[at])} mm, "
        + "and the tolerance is {shown(tolerance)} mm{fixed_among(design, path)}"
    } else {
      "the fixed cuts keep its points from all being met at once"
    }

    "impossible branch {path.map(each => design.lines[each].name).join(" > ")}: {reason}"
  })
}

fn fixed_among(design: Design, path: [Size]) -> Text {
  fixed = path.filter(at => design.lines[at].fixed_cut is not none)
  if fixed.is_empty() { return "" }
  " (fixed: {fixed.map(at => design.lines[at].name).join(", ")})"
}

pub fn advice(design: Design) -> Str {
  if design.has_fixed_cuts() {
    "try a finer step, a wider tolerance or fewer fixed cuts"
  } else {
    "try a finer step or a wider tolerance"
  }
}
