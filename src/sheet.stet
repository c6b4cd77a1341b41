// Reads a design from CSV, as a spreadsheet saves it. This puts its lines together, once entry.stet
// has decoded their rows and branching.stet has checked their tree.
import ./branching { branch_order, check_mirrors, check_tolerances, find_parents }
import ./design { Design, Line }
import ./entry { Entry, read_entries }
import ./grid { BadSheet }
import ./spools { Spool, Spools }
import ./tree { Tree }

fn check_materials(entries: [Entry]) {
  claim succeeds
    == ((every entry in entries { entry.material != "" })
      or every entry in entries { entry.material == "" })

  if entries.all(entry => entry.material.is_empty()) { return }

  lacking = entries.filter(entry => entry.material.is_empty())
  if not lacking.is_empty() {
    named = lacking.map(entry => "{entry.row.name}, on line {entry.line_number}").join(", or ")
    fail BadSheet { message: "some lines have a material, but not {named}" }
  }
}

fn check_spools(entries: [Entry], spools: Spools) {
  claim if succeeds {
    every entry in entries {
      entry.material != "" and spools.by_material.has(entry.material)
    }
  }

  for entry in entries {
    // By now, either every line has a material or none has.
    if entry.material.is_empty() {
      fail BadSheet { message: "{spools.file_name} was given, but the design has no materials" }
    }

    if not spools.by_material.has(entry.material) {
      fail entry.error(
        "{entry.material} isn't in {spools.file_name}, but the design uses it for {entry.row.name}"
      )
    }
  }
}

fn spool_of(entry: Entry, spools: Spools?) -> read Spool {
  given = spools else panic("an allowance can only be empty if there's a sheet of materials")
  given.of(entry.material)
}

fn line_of(entry: Entry, spools: Spools?) -> Line {
  Line {
    name: entry.row.name,
    material: entry.material,
    ideal: entry.row.length,
    sew_bottom: entry.row.sew_bottom else spool_of(entry, spools).sew_bottom,
    sew_top: entry.row.sew_top else spool_of(entry, spools).sew_top,
    tolerance: entry.row.tolerance,
    is_mirrored: entry.row.mirrored is :yes,
    fixed_cut: entry.fixed_cut,
  }
}

// The line at this place has the row's name, material and numbers, and hangs on the line that the
// row names. An allowance is the material's just if the row has none at that end.
spec fn is_read_as(entry: Entry, spools: Spools?, design: Design, place: Int) -> Bool {
  if not 0 <= place < design.lines.size { return false }
  line = design.lines[place]
  usual: Spool? = if spools is some(given) { given.by_material.get(entry.material) } else { none }
  line.name == entry.row.name
    and line.material == entry.material
    and line.ideal == entry.row.length
    and (entry.row.sew_bottom else usual?.sew_bottom) == line.sew_bottom
    and (entry.row.sew_top else usual?.sew_top) == line.sew_top
    and line.tolerance == entry.row.tolerance
    and line.is_mirrored == (entry.row.mirrored is :yes)
    and line.fixed_cut == entry.fixed_cut
    and if design.tree.parents[place] is some(parent) {
      entry.row.parent == design.lines[parent].name
    } else {
      entry.row.parent is none
    }
}

// Each row is one line, and each line is one row.
spec fn are_read_as(entries: [Entry], spools: Spools?, design: Design) -> Bool {
  entries.all_distinct(entry => entry.row.name)
    and design.lines.all_distinct(line => line.name)
    and (every entry in entries {
      any place in 0..design.lines.size { is_read_as(entry, spools, design, place) }
    })
    and every place in 0..design.lines.size {
      any entry in entries { is_read_as(entry, spools, design, place) }
    }
}

spec fn has_every_material(spools: Spools?, design: Design) -> Bool {
  if spools is some(given) {
    every line in design.lines { line.material != "" and given.by_material.has(line.material) }
  } else {
    true
  }
}

fn assemble(entries: [Entry], spools: Spools?) -> Design {
  claim if succeeds { are_read_as(entries, spools, result) }
  claim if succeeds { result.ends_at_points() and result.has_matching_sides() }
  claim if succeeds {
    result.has_all_materials_or_none() and has_every_material(spools, result)
  }

  parents = find_parents(entries)
  order = branch_order(entries, parents)
  check_tolerances(entries, parents)
  check_mirrors(entries, parents)
  check_materials(entries)
  if spools is some(given) { check_spools(entries, given) }

  var places: List<Size> = List.filled(order.size, 0)
  for place, at in order {
    invariant every done in 0..place { order[done] < places.size and places[order[done]] == done }

    places[at] = place
  }

  design = Design {
    lines: order.map(at => line_of(entries[at], spools)),
    tree: Tree { parents: order.map(at => parents[at].map(parent => places[parent])) },
  }

  prove every at in 0..entries.size {
    at < places.size and places[at] < order.size and order[places[at]] == at
  }

  design
}

pub fn parse(bytes: [u8], spools: Spools? = none) -> Design {
  claim if succeeds {
    bytes.utf8() is some(text)
      and are_read_as(read_entries(text, spools is not none), spools, result)
  }

  claim if succeeds { result.ends_at_points() and result.has_matching_sides() }
  claim if succeeds {
    result.has_all_materials_or_none() and has_every_material(spools, result)
  }

  text = bytes.utf8() else fail BadSheet { message: "the design isn't UTF-8 text" }
  entries = read_entries(text, spools is not none) catch e { fail BadSheet { message: "{e}" } }
  if entries.is_empty() { fail BadSheet { message: "the design has no lines" } }

  assemble(entries, spools)
}
