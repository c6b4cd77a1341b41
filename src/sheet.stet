// Reads a design from CSV, as a spreadsheet saves it.
import csv
import ./design { Design, Length, Line, Margin }
import ./grid { BadSheet, Grid, OptionalColumn, is_empty_in }
import ./spools { Spool, Spools }
import ./tree { Tree }

type Answer = yes | no

data Cells<Allowance> {
  name: Text,
  parent: Text?,
  length: Length,
  sew_bottom: Allowance,
  sew_top: Allowance,
  tolerance: Margin?,
  mirrored: Answer,
}

Cells<Allowance: csv.Csv> is csv.Csv

type Row = Cells<Margin?>

const columns: List<Text> = csv.column_names<Row>()

data FixedCell { fixed_cut: Length }

FixedCell is csv.Csv

// A row, its material or an empty text, any fixed cut, and where to find it in the file.
data Entry { row: Row, material: Text, fixed_cut: Length?, line_number: Int }

fn Entry.error(self, problem: Str) -> BadSheet {
  BadSheet { message: "{problem}, on line {@line_number}" }
}

// Without a sheet of materials, an empty allowance is a bad cell like any other.
fn read_row(grid: Grid, reader: csv.Reader, has_spools: Bool) -> Row {
  if has_spools { return grid.decode<Row>(reader) }

  Cells { name, parent, length, sew_bottom, sew_top, tolerance, mirrored } =
    grid.decode<Cells<Margin>>(reader)
  Row { name, parent, length, sew_bottom, sew_top, tolerance, mirrored }
}

fn read_fixed_cut(grid: Grid, reader: csv.Reader, column: OptionalColumn) -> Length? {
  if column.cell(reader).is_empty() { return none }
  grid.decode<FixedCell>(reader).fixed_cut
}

fn read_entries(text: Str, has_spools: Bool) -> List<Entry> {
  grid = Grid(text, columns)
  material_column = grid.optional_column("material")
  fixed_column = grid.optional_column("fixed_cut")
  var reader = grid.reader(), entries = List<Entry>()
  while reader.next() {
    if is_empty_in(reader, columns) { continue }
    row = read_row(grid, reader, has_spools)
    material = material_column.cell(reader)
    fixed_cut = read_fixed_cut(grid, reader, fixed_column)
    entries.push(Entry { row, material, fixed_cut, line_number: reader.line })
  }

  entries
}

// For each entry, the position of the one that it hangs on.
fn find_parents(entries: [Entry]) -> List<Size?> {
  claim if succeeds { entries.all_distinct(entry => entry.row.name) }
  claim if succeeds {
    result.size == entries.size and every at, entry in entries {
      if result[at] is some(parent) {
        parent < entries.size and entry.row.parent == entries[parent].row.name
      } else {
        entry.row.parent is none
      }
    }
  }

  var positions = Map<Text, Size>()
  for at, entry in entries {
    invariant every before in 0..at { positions.get(entries[before].row.name) == before }
    invariant every name, before in positions { before < at and entries[before].row.name == name }

    name = entry.row.name
    if name.is_empty() { fail entry.error("the name is missing") }
    if positions.has(name) { fail entry.error("{name} has a second row") }

    positions[name] = at
  }

  var parents = List<Size?>()
  for entry in entries {
    if entry.row.parent is some(name) {
      parents.push(positions.get(name) else fail entry.error("no row is named {name}"))
    } else {
      parents.push(none)
    }
  }

  parents
}

// These positions all have this parent, and fall without repeats to no less than `lowest`.
spec fn are_hanging_on(parents: [Size?], parent: Int?, positions: [Size], lowest: Int) -> Bool {
  (every at in positions { 0 <= lowest <= at < parents.size and parents[at] == parent })
    and positions.all_distinct(at => at)
}

// Lists the positions branch by branch, with parents first and otherwise in the file's order.
fn branch_order(entries: [Entry], parents: [Size?]) -> List<Size> {
  claim if succeeds {
    result.all_distinct(at => at)
      and (every at in result { at < parents.size })
      and every at in 0..parents.size { result.has(at) }
  }

  var children = List.filled(parents.size, List<Size>()), waiting = List<Size>()
  for at in reverse 0..parents.size {
    invariant are_hanging_on(parents, none, waiting, at)
    invariant every up in 0..children.size { are_hanging_on(parents, up, children[up], at) }

    if parents[at] is some(parent) { children[parent].push(at) } else { waiting.push(at) }
  }

  var order = List<Size>(), is_reached = List.filled(parents.size, false)
  while waiting.pop() is some(at) {
    invariant order.all_distinct(each => each) and waiting.all_distinct(each => each)
    invariant every each in 0..parents.size { is_reached[each] == order.has(each) }
    invariant every each in order {
      each < parents.size and (parents[each] is not some(up) or order.has(up))
    }

    invariant every each in waiting {
      each < parents.size
        and not is_reached[each]
        and (parents[each] is not some(up) or order.has(up))
    }

    order.push(at)
    is_reached[at] = true
    waiting.extend(children[at])
  }

  if is_reached.find(false) is some(at) {
    entry = entries[at]
    fail entry.error("{entry.row.name} doesn't lead to the harness, as its parents form a loop")
  }

  order
}

// A tolerance on the wrong kind of row is usually a mistyped parent, so neither mistake is let by.
fn check_tolerances(entries: [Entry], parents: [Size?]) {
  claim succeeds == every at, entry in entries {
    (entry.row.tolerance is none) == any parent in parents { parent == at }
  }

  carriers = Set.of(parents.filter_map(parent => parent))
  for at, entry in entries {
    name = entry.row.name
    if carriers.has(at) and entry.row.tolerance is not none {
      fail entry.error("{name} has a tolerance, but it carries other lines and isn't at the wing")
    }

    if not carriers.has(at) and entry.row.tolerance is none {
      fail entry.error("{name} carries no other line, so it ends at the wing and needs a tolerance")
    }
  }
}

// Nothing would say which of the two parents a single line hangs on, and the other would carry less
// or nothing. If `no` was a slip, one side of the wing would be left without a line.
fn check_mirrors(entries: [Entry], parents: [Size?]) {
  claim succeeds == every at, entry in entries {
    if parents.get(at) is some(some(parent))
        and parent < entries.size
        and entries[parent].row.mirrored is :yes {
      entry.row.mirrored is :yes
    }
  }

  for at, entry in entries {
    parent = entries[parents[at] else continue].row
    if parent.mirrored is :yes and entry.row.mirrored is :no {
      fail entry.error("{entry.row.name} has to be mirrored, as it hangs on the pair {parent.name}")
    }
  }
}

fn check_materials(entries: [Entry]) {
  claim succeeds
    == ((every entry in entries { entry.material != "" })
      or every entry in entries { entry.material == "" })

  if entries.all(entry => entry.material.is_empty()) { return }

  lacking = entries.filter(entry => entry.material.is_empty())
  if not lacking.is_empty() {
    named = lacking.map(entry => "{entry.row.name}, on line {entry.line_number}").join(", or ")
    fail BadSheet { message: "some lines have a material, but not {named}" }
  }
}

fn check_spools(entries: [Entry], spools: Spools) {
  claim if succeeds {
    every entry in entries {
      entry.material != "" and spools.by_material.has(entry.material)
    }
  }

  for entry in entries {
    // By now, either every line has a material or none has.
    if entry.material.is_empty() {
      fail BadSheet { message: "{spools.file_name} was given, but the design has no materials" }
    }

    if not spools.by_material.has(entry.material) {
      fail entry.error(
        "{entry.material} isn't in {spools.file_name}, but the design uses it for {entry.row.name}"
      )
    }
  }
}

fn Entry.spool(self, spools: Spools?) -> read Spool {
  given = spools else panic("an allowance can only be empty if there's a sheet of materials")
  given.of(@material)
}

fn Entry.line(self, spools: Spools?) -> Line {
  Line {
    name: @row.name,
    material: @material,
    ideal: @row.length,
    sew_bottom: @row.sew_bottom else @spool(spools).sew_bottom,
    sew_top: @row.sew_top else @spool(spools).sew_top,
    tolerance: @row.tolerance,
    is_mirrored: @row.mirrored is :yes,
    fixed_cut: @fixed_cut,
  }
}

// The line at this place has the row's name, material and numbers, and hangs on the line that the
// row names. An allowance is the material's just if the row has none at that end.
spec fn Entry.is_read_as(self, spools: Spools?, design: Design, place: Int) -> Bool {
  if not 0 <= place < design.lines.size { return false }
  line = design.lines[place]
  usual: Spool? = if spools is some(given) { given.by_material.get(@material) } else { none }
  line.name == @row.name
    and line.material == @material
    and line.ideal == @row.length
    and (@row.sew_bottom else usual?.sew_bottom) == line.sew_bottom
    and (@row.sew_top else usual?.sew_top) == line.sew_top
    and line.tolerance == @row.tolerance
    and line.is_mirrored == (@row.mirrored is :yes)
    and line.fixed_cut == @fixed_cut
    and if design.tree.parents[place] is some(parent) {
      @row.parent == design.lines[parent].name
    } else {
      @row.parent is none
    }
}

// Each row is one line, and each line is one row.
spec fn are_read_as(entries: [Entry], spools: Spools?, design: Design) -> Bool {
  entries.all_distinct(entry => entry.row.name)
    and design.lines.all_distinct(line => line.name)
    and (every entry in entries {
      any place in 0..design.lines.size { entry.is_read_as(spools, design, place) }
    })
    and every place in 0..design.lines.size {
      any entry in entries { entry.is_read_as(spools, design, place) }
    }
}

spec fn has_every_material(spools: Spools?, design: Design) -> Bool {
  if spools is some(given) {
    every line in design.lines { line.material != "" and given.by_material.has(line.material) }
  } else {
    true
  }
}

fn assemble(entries: [Entry], spools: Spools?) -> Design {
  claim if succeeds { are_read_as(entries, spools, result) }
  claim if succeeds { result.ends_at_points() and result.has_matching_sides() }
  claim if succeeds {
    result.has_all_materials_or_none() and has_every_material(spools, result)
  }

  parents = find_parents(entries)
  order = branch_order(entries, parents)
  check_tolerances(entries, parents)
  check_mirrors(entries, parents)
  check_materials(entries)
  if spools is some(given) { check_spools(entries, given) }

  var places: List<Size> = List.filled(order.size, 0)
  for place, at in order {
    invariant every done in 0..place { order[done] < places.size and places[order[done]] == done }

    places[at] = place
  }

  design = Design {
    lines: order.map(at => entries[at].line(spools)),
    tree: Tree { parents: order.map(at => parents[at].map(parent => places[parent])) },
  }

  prove every at in 0..entries.size {
    at < places.size and places[at] < order.size and order[places[at]] == at
  }

  design
}

pub fn parse(bytes: [u8], spools: Spools? = none) -> Design {
  claim if succeeds {
    bytes.utf8() is some(text)
      and are_read_as(read_entries(text, spools is not none), spools, result)
  }

  claim if succeeds { result.ends_at_points() and result.has_matching_sides() }
  claim if succeeds {
    result.has_all_materials_or_none() and has_every_material(spools, result)
  }

  text = bytes.utf8() else fail BadSheet { message: "the design isn't UTF-8 text" }
  entries = read_entries(text, spools is not none) catch e { fail BadSheet { message: "{e}" } }
  if entries.is_empty() { fail BadSheet { message: "the design has no lines" } }

  assemble(entries, spools)
}
