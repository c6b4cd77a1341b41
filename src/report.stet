// Writes a plan out for the cutting table.
import unicode
import ./design { Design, Length, Mm }
import ./plan { Plan }

fn shown(length: Mm) -> Text { length.text().without_trailing_zeros() }

fn signed(length: Mm) -> Text {
  if length > 0 { "+{shown(length)}" } else { shown(length) }
}

// The lines that are cut to each length, longest first.
fn batches(plan: Plan) -> List<List<Size>> {
  var lines: List<Size> = List.filled_by(plan.cuts.size, at => at)
  lines.sort_by(at => -plan.cuts[at].length)
  lines.chunks_by(at => plan.cuts[at].length).map(batch => copy batch)
}

fn cutting_table(design: Design, plan: Plan) -> Text {
  var rows: List<List<Text>> = [
    ["Cut", "Pieces", "Line", "Sides", "Sew bottom", "Sew top", "Finished", "Ideal"],
  ]

  for batch in batches(plan) {
    for position, at in batch {
      line = design.lines[at]
      cut = plan.cuts[at]
      is_first = position == 0
      rows.push([
        if is_first { shown(cut.length) } else { "" },
        if is_first { "{batch.sum(each => design.lines[each].pieces())}" } else { "" },
        line.name,
        if line.is_mirrored { "both" } else { "one" },
        shown(line.sew_bottom),
        shown(line.sew_top),
        shown(cut.finished),
        shown(line.ideal),
      ])
    }
  }

  unicode.format_table(rows, [:right, :right, :left, :left, :right, :right, :right, :right])
}

fn point_table(design: Design, plan: Plan) -> Text {
  var rows: List<List<Text>> = [["Point", "Ideal", "Finished", "Deviation", "Tolerance"]]
  for at, line in design.lines {
    tolerance = line.tolerance else continue
    cut = plan.cuts[at]
    rows.push([
      line.name,
      shown(cut.ideal_path),
      shown(cut.finished_path),
      signed(cut.deviation()),
      shown(tolerance),
    ])
  }

  unicode.format_table(rows, [:left, :right, :right, :right, :right])
}

pub fn cutting_list(design: Design, step: Length, plan: Plan) -> Text {
  pieces = design.lines.sum(line => line.pieces()).with_noun("piece", "pieces")
  lengths = batches(plan).size.with_noun("length", "different lengths")
  """
    PROTOTYPE CUTTING LIST (mm, in steps of {shown(step)})
    {pieces} in {lengths}

    {cutting_table(design, plan)}
    ATTACHMENT POINTS (mm from the harness)

    {point_table(design, plan)}
    """
}
