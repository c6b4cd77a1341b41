import csv
import random
import ./design { Margin, Mm }
import ./entry { Row }

const header = "name,parent,length,sew_bottom,sew_top,tolerance,mirrored\n"

fn complaint(text: Str) -> Text {
  _ = parse(text) catch e { return e.message }
  "accepted"
}

test "each column goes to its own field" {
  expect parse(header + "A,,4000.125,110,90,,no\na1,A,900,40,55.5,7,yes\n") == Design {
    lines: [
      Line {
        name: "A",
        material: "",
        ideal: 4000.125,
        sew_bottom: 110,
        sew_top: 90,
        tolerance: none,
        is_mirrored: false,
      },
      Line {
        name: "a1",
        material: "",
        ideal: 900,
        sew_bottom: 40,
        sew_top: 55.5,
        tolerance: 7,
        is_mirrored: true,
      },
    ],
    tree: Tree { parents: [none, 0] },
  }
}

test "rows may come in any order" {
  design = parse(
    header + "b1,B,1,0,0,5,yes\na2,A,2,0,0,5,yes\na1,A,3,0,0,5,yes\nA,,4,0,0,,yes\nB,,5,0,0,,yes\n"
  )
  expect design.lines.map(line => "{line.name}={line.ideal.units}").join(" ")
    == "A=4000 a2=2000 a1=3000 B=5000 b1=1000"
  expect design.tree.parents == [none, 0, 0, none, 3]
}

test "a spreadsheet's habits are accepted" {
  plain = parse(header + "A,,1000.5,1,2,3,yes\n")
  heading = "\u{feff}Mirrored; Name ;Notes;Parent;Length;Sew_bottom;Sew_top;Tolerance\r\n"
  expect parse(heading + ";;;;;;;\r\n\r\n yes ; A ;red; ;1000,5;1;2;3\r\n") == plain
}

const one_row = "A,,1000,1,2,3,yes\n"

test "an empty row is ignored above the headings" {
  expect complaint(",,,,,,\n" + header + one_row) == "accepted"
}

test "an empty row is ignored, whatever its spaces and its number of cells" {
  expect complaint(header + one_row + each(" \n", "\t", ",,\n", ",,,,,,,,\n")) == "accepted"
}

test "other columns may share a heading" {
  expect complaint("Note,note," + header + "red,thin," + one_row) == "accepted"
}

test "a row is empty if only other columns are filled in" {
  expect complaint("note," + header + "," + one_row + "checked in May,,,,,,,\n") == "accepted"
}

test "another column's heading doesn't change the separator" {
  rows = (header + one_row).replace(",", ";").lines()
  expect complaint("{rows[0]};a,b,c,d,e,f,g,h,i\n{rows[1]};red, thin\n") == "accepted"
}

test "a tree that makes no sense is refused" {
  expect complaint("") == "the design has no lines"
  expect complaint(header) == "the design has no lines"
  expect complaint(header + " ,,1,0,0,1,yes") == "the name is missing, on line 2"
  expect complaint(header + "A,,1,0,0,1,yes\n\nA,,1,0,0,1,yes") == "A has a second row, on line 4"
  expect complaint(header + "a1,A,1,0,0,1,yes") == "no row is named A, on line 2"
  expect complaint(header + each("A,A,1,0,0,,yes", "A,B,1,0,0,,yes\nB,A,1,0,0,,yes"))
    == "A doesn't lead to the harness, as its parents form a loop, on line 2"
  expect complaint(header + "A,,1,0,0,,yes")
    == "A carries no other line, so it ends at the wing and needs a tolerance, on line 2"
  expect complaint(header + "A,,1,0,0,5,yes\na1,A,1,0,0,5,yes")
    == "A has a tolerance, but it carries other lines and isn't at the wing, on line 2"
}

test "a single line can't hang on a mirrored pair" {
  // On one side, A would carry nothing.
  expect complaint(header + "A,,1,0,0,,yes\na1,A,1,0,0,5,no")
    == "a1 has to be mirrored, as it hangs on the pair A, on line 3"

  // On one side, M would carry less than on the other.
  expect complaint(header + "a2,M,1,0,0,5,no\nA,,1,0,0,,no\nM,A,1,0,0,,yes\na1,M,1,0,0,5,yes")
    == "a2 has to be mirrored, as it hangs on the pair M, on line 2"
}

test "a single line may carry pairs and single lines" {
  expect complaint(header + "A,,1,0,0,,no\na1,A,1,0,0,5,yes\na2,A,1,0,0,5,no") == "accepted"
}

test "a cell that makes no sense is refused" {
  expect complaint(header + "A,,0,0,0,1,yes")
    == "length: has to be above 0, and at most 1000000, on line 2"
  expect complaint(header + "A,,1000000.001,0,0,1,yes")
    == "length: has to be above 0, and at most 1000000, on line 2"
  expect complaint(header + "A,,1.0001,0,0,1,yes")
    == "length: must be a number with at most 3 decimal places, on line 2"
  expect complaint(header + "A,,1,-1,0,1,yes")
    == "sew_bottom: has to be from 0 to 1000000, on line 2"
  expect complaint(header + "A,,1,0,,1,yes")
    == "sew_top: is empty, but must be a number with at most 3 decimal places, on line 2"
  expect complaint(header + "A,,1,0,0,-1,yes")
    == "tolerance: has to be from 0 to 1000000, on line 2"
  expect complaint(header + "A,,1,0,0,1,")
    == "mirrored: is empty, but must be one of the allowed values (yes, no), on line 2"
  expect complaint(header + "A,,1,0,0,1")
    == "a row has a different number of cells than the header, on line 2"
  expect complaint("name,length,sew_bottom,sew_top,tolerance,mirrored\nA,1,0,0,1,yes")
    == "parent: there's no column with this name, on line 1"
  expect parse([u8(0xff)]) fails BadSheet { message: "the design isn't UTF-8 text" }
}

test "between semicolons, a point may mark thousands, so it isn't read as a decimal point" {
  expect complaint((header + "A,,1.500,0,0,1,yes").replace(",", ";"))
    == "length: has a point, but its decimal mark should be a comma, on line 2"
}

test "a damaged sheet is read or refused, and never panics" (position: u16, new_byte: u8?) {
  var bytes =
    concat([header, "A,,4000.5,110,90,,no\na1,A,900,40,55,7,yes\n\"a 2\",A,9,0,0,0,yes\n"])
  at = Int(position) % bytes.size
  if new_byte is some(byte) { bytes[at] = byte } else { bytes.truncate(at) }
  _ = parse(bytes) catch _ { return }
}

// The model below knows rows only by their names, as the designer does.

fn typed(margin: Margin?) -> Text { margin.map(number => number.text()) else "" }

fn sheet_of(rows: [Row]) -> Text {
  header
    + rows
      .map(row => {
        numbers = "{row.length},{typed(row.sew_bottom)},{typed(row.sew_top)},{typed(row.tolerance)}"
        "{row.name},{row.parent else ""},{numbers},{row.mirrored.name}\n"
      })
      .join("")
}

fn rows_of(design: Design) -> List<Row> {
  List.filled_by(design.lines.size, at => {
    line = design.lines[at]
    Row {
      name: line.name,
      parent: design.tree.parents[at].map(parent => design.lines[parent].name),
      length: line.ideal,
      sew_bottom: line.sew_bottom,
      sew_top: line.sew_top,
      tolerance: line.tolerance,
      mirrored: if line.is_mirrored { :yes } else { :no },
    }
  })
}

// The rows that hang on `parent`, each followed by all that it carries.
fn branches_on(rows: [Row], parent: Text?) -> List<Row> {
  rows.filter(row => row.parent == parent).flat_map(row => [row] + branches_on(rows, row.name))
}

fn makes_sense(rows: [Row]) -> Bool {
  if rows.is_empty() or Set.of(rows.map(row => row.name)).size < rows.size { return false }

  branches_on(rows, none).size == rows.size and rows.all(row => {
    carried = rows.filter(other => other.parent == row.name)
    carried.is_empty() == (row.tolerance is not none)
      and (row.mirrored is :no or carried.all(other => other.mirrored is :yes))
  })
}

fn expect_agreement(rows: [Row]) {
  if makes_sense(rows) {
    expect rows_of(parse(sheet_of(rows))) == branches_on(rows, none)
  } else {
    expect parse(sheet_of(rows)) fails BadSheet { .. }
  }
}

// A design that makes sense, in a random order. No two of its cells have the same number.
fn shuffled_rows(size: Size, seed: u32) -> List<Row> {
  var rng = random.new(seed), rows = List<Row>()
  for at in 0..size {
    var row = Row {
      name: "L{at}",
      parent: none,
      length: Mm.units(1001 * (4 * at + 1)),
      sew_bottom: Mm.units(1001 * (4 * at + 2)),
      sew_top: Mm.units(1001 * (4 * at + 3)),
      tolerance: Mm.units(1001 * (4 * at + 4)),
      mirrored: if rng.chance(0.3) { :yes } else { :no },
    }

    if edit rows.get(rng.below(at + 1)) is some(parent) {
      row.parent = parent.name
      parent.tolerance = none
      if parent.mirrored is :yes { row.mirrored = :yes }
    }

    rows.push(row)
  }

  rng.shuffle(edit rows)
  rows
}

type RowCount = Int where 1 <= it <= 40

test "in any order, each row is read once and hangs on the parent that it names" (
  size: RowCount,
  seed: u32,
) {
  rows = shuffled_rows(size, seed)
  expect rows_of(parse(sheet_of(rows))) == branches_on(rows, none)
}

test "a row with one slip is refused just if the design no longer makes sense" (seed: u32) {
  rows = shuffled_rows(5, seed)
  for at, row in rows {
    var slips: List<Row> = [
      Row { ..row, parent: none },
      Row { ..row, parent: "l0" },
      Row { ..row, tolerance: if row.tolerance is none { Mm(1) } else { none } },
      Row { ..row, mirrored: if row.mirrored is :yes { :no } else { :yes } },
    ]

    for other in rows {
      slips.push(Row { ..row, parent: other.name })
      slips.push(Row { ..row, name: other.name })
    }

    for slip in slips { expect_agreement(rows[..at] + [slip] + rows[at + 1..]) }
  }
}

const remarks: List<Text> = ["", " ", "note", "Note", "7", "a,b,c,d,e,f,g,h,i,j,k", ";|\t", "\""]

fn remark(edit rng: random.Rng) -> Text { remarks[rng.below(remarks.size)] }

// The same table with any separator and order of columns, among other columns and empty rows.
// Each item is the text of one row, after any that are ignored.
fn cluttered(
  cells: [List<Text>],
  separator: csv.Separator,
  edit rng: random.Rng,
) -> List<(Text, Text)> {
  width = cells[0].size
  var columns = List.filled_by(width + rng.below(4), at => at)
  rng.shuffle(edit columns)

  List.filled_by(cells.size, at => {
    var ignored = "", row = ""
    while rng.chance(0.3) {
      filler: List<Text> = if at > 0 and rng.chance(0.5) {
        columns.map(column => if column < width { "" } else { remark(edit rng) })
      } else {
        List.filled_by(rng.below(12), _ => " ".repeat(rng.below(2)))
      }

      csv.add_exact_row(edit ignored, filler, separator)
    }

    filled = columns.map(column => cells[at].get(column) else remark(edit rng))
    csv.add_exact_row(edit row, filled, separator, :lf)
    (ignored, row)
  })
}

fn cells_of(rows: [Row], separator: csv.Separator) -> List<List<Text>> {
  decimal_mark = if separator == ';' { "," } else { "." }
  csv.rows(sheet_of(rows), ',').map(row => row.map(cell => cell.replace(".", decimal_mark)))
}

fn text_of(parts: [(Text, Text)]) -> Text { parts.map(((ignored, row)) => ignored + row).join("") }

test "other columns and empty rows change nothing" (size: RowCount, seed: u32) {
  var rng = random.new(seed)
  rows = shuffled_rows(size, seed)
  separator: csv.Separator = each(',', ';', '\t', '|')
  text = text_of(cluttered(cells_of(rows, separator), separator, edit rng))
  expect rows_of(parse(text)) == branches_on(rows, none)
}

test "among other columns and empty rows, a bad row is still refused, on its own line" (
  size: RowCount,
  seed: u32,
) {
  var rng = random.new(seed)
  separator: csv.Separator = each(',', ';', '\t', '|')
  cells = cells_of(shuffled_rows(size, seed), separator)
  at = rng.between(1, size)

  // The row has just one of its cells left.
  var emptied = copy cells
  kept = each(0, 2, 3, 4, 6)
  emptied[at] = List.filled_by(7, column => if column == kept { cells[at][column] } else { "" })
  var parts = cluttered(emptied, separator, edit rng)
  line_number = (text_of(parts[..at]) + parts[at].0).count("\n") + 1
  expect complaint(text_of(parts)).ends_with(", on line {line_number}")

  // It was typed with the wrong separator, so all of it is in the first column.
  parts[at].1 = cells[at].join(":") + "\n"
  expect complaint(text_of(parts))
    == "a row has a different number of cells than the header, on line {line_number}"
}

// These are typed straight into the file, so nothing quotes them.
const whole_notes: List<Text> = ["", "red", `""`, `""""`, `"a, b; ""c"" | d"`]
const stray_quotes: List<Text> = [`"`, `"`, `"`, `"red`, `5"`, `"""`]

// The text of each row, with a note typed in as an extra cell before `column`.
fn with_notes(
  cells: [List<Text>],
  notes: [Text],
  column: Size,
  separator: csv.Separator,
) -> List<Text> {
  List.filled_by(cells.size, at => {
    (cells[at][..column] + [notes[at]] + cells[at][column..]).join("{Char(separator)}")
  })
}

test "whatever is typed as a note, every row is read or the sheet is refused" (
  size: RowCount,
  seed: u32,
) {
  var rng = random.new(seed)
  rows = shuffled_rows(size, seed)
  separator: csv.Separator = each(',', ';', '\t', '|')
  ending = each("\n", "\r\n")
  cells = cells_of(rows, separator)
  column = rng.between(0, 7)
  var notes = cells.map(_ => whole_notes[rng.below(whole_notes.size)])
  expect rows_of(parse(with_notes(cells, notes, column, separator).join(ending)))
    == branches_on(rows, none)

  for _ in 0..4 {
    notes[rng.below(notes.size)] = stray_quotes[rng.below(stray_quotes.size)]
    design = parse(with_notes(cells, notes, column, separator).join(ending)) catch _ { continue }
    expect rows_of(design) == branches_on(rows, none)
  }
}

fn line_break_on(line_number: Int) -> Text {
  "a cell holds a line break, and a stray quote may be the cause, on line {line_number}"
}

test "a ditto mark is refused on its own line, whatever quotes come after it" (
  size: RowCount,
  seed: u32,
) {
  var rng = random.new(seed)
  separator: csv.Separator = each(',', ';', '\t', '|')
  ending = each("\n", "\r\n")
  cells = cells_of(shuffled_rows(size, seed), separator)
  first = rng.below(cells.size)
  notes = List.filled_by(cells.size, at => {
    choices = if at < first { whole_notes } else { whole_notes + stray_quotes }
    if at == first { `"` } else { choices[rng.below(choices.size)] }
  })

  text = with_notes(cells, notes, rng.between(0, 7), separator).join(ending) + ending
  expect complaint(text) == line_break_on(first + 1)
}

test "a quote that's misplaced within its line is refused as such" {
  expect complaint("note," + header + "\n" + `5" a,"b` + one_row)
    .starts_with("an unquoted cell contains a quote, on line 3")
}

test "the first cell with a line break is refused, in any row and column" (
  size: RowCount,
  seed: u32,
) {
  var rng = random.new(seed)
  separator: csv.Separator = each(',', ';', '\t', '|')
  line_break = each("\n", "\r\n", "\r")
  var cells = cells_of(shuffled_rows(size, seed), separator).map(row => row + [""])

  // This row gets remarks in its other columns, so above the headings it would be a title.
  cells.insert(rng.between(1, cells.size), List.filled(8, ""))
  first = rng.below(cells.size)
  for at in [first, rng.between(first, cells.size - 1)] { cells[at][rng.below(8)].add(line_break) }

  parts = cluttered(cells, separator, edit rng)
  line_number = (text_of(parts[..first]) + parts[first].0).count("\n") + 1
  expect complaint(text_of(parts)) == line_break_on(line_number)
}

test "a line break is refused in an empty row above the headings" {
  line_break = each("\n", "\r\n", "\r")
  expect complaint("\n\"{line_break}\",\n" + header + one_row) == line_break_on(2)
}

test "a line break is still refused on its line if a title hides the separator" {
  expect complaint("a,b,c,d,e,f,g,h,i\n\"name\r\"|parent\n")
    .ends_with(", on line 2 (a quote inside a quoted cell has to be doubled)")
}

test "one of the design's own columns can't be given twice" {
  name = each("name", "Parent", " length", "sew_bottom", "sew_top", "TOLERANCE", "mirrored")
  expect complaint("{name}," + header + "1," + one_row)
    == "two columns have the same name, on line 1"
}

const material_header: Text = " Material ," + header

test "a material is read just as a name is" {
  cell = each("PPSL 120", " \tred ", "Red", "red\u{a0}", "\u{c}red", "none", `"a, ""b"""`)
  line = parse(material_header + "{cell},{cell},,1000,1,2,3,yes").lines[0]
  expect line.material == line.name
}

test "a material stays with its line" {
  design = parse(material_header + "upper,a1,A,1,0,0,5,yes\nmain,A,,1,0,0,,yes")
  expect design.lines.map(line => "{line.name}={line.material}").join(" ") == "A=main a1=upper"
}

test "if any line has a material, each line without one is named" {
  rows = ",A,,1,0,0,,yes\nupper,a1,A,1,0,0,5,yes\n"
  expect complaint(material_header + rows) == "some lines have a material, but not A, on line 2"
  expect complaint(material_header + rows + "\n ,a2,A,1,0,0,5,yes")
    == "some lines have a material, but not A, on line 2, or a2, on line 5"
}

test "a row with only a material is empty" {
  expect parse(material_header + "," + one_row + "red,,,,,,,\n") == parse(header + one_row)
}

test "two columns of materials are refused, unless both are empty" {
  headings = "\nmaterial," + material_header
  expect parse(headings + ", ," + one_row) == parse(header + one_row)
  expect complaint(headings + each("red,,", ",red,", "red,red,") + one_row)
    == "two columns have the same name, on line 2"
}

fn red_spool() -> Spools {
  spools.parse("spools.csv", "material,sew_bottom,sew_top,waste,stock\nRed,1,2,3,4\nred,60,50,15,5")
}

test "each empty allowance is the material's, and one that's written stays, even 0" {
  (bottom_cell, bottom) = each(("", 60), (" ", 60), ("0", 0), ("7", 7))
  (top_cell, top) = each(("", 50), ("0", 0), ("8", 8))
  row = "red,A,,1000,{bottom_cell},{top_cell},3,yes"
  line = parse(material_header + row, red_spool()).lines[0]
  expect line.sew_bottom == Mm(bottom) and line.sew_top == Mm(top)
}

test "without a sheet of materials, an empty allowance is refused ahead of later mistakes" {
  expect complaint(material_header + "red,A,,1000,,2,3,maybe\nred,B,,x,1,2,3,yes")
    == "sew_bottom: is empty, but must be a number with at most 3 decimal places, on line 2"
}

test "an empty allowance is refused if no material can fill it" {
  rows = each("blue,A,,1000,,,3,yes", ",A,,1000,,,3,yes", "red,A,,1,,,3,yes\n,B,,1,,,3,yes")
  expect parse(material_header + rows, red_spool()) fails BadSheet { .. }
}

test "a mistyped heading doesn't bring in the usual allowances" {
  text = material_header.replace("sew_top", "sewtop") + "red," + one_row
  expect parse(text, red_spool()) fails BadSheet { .. }
}

const fixed_header: Text = " Fixed_Cut ," + header

test "a fixed cut stays with its line, and an empty cell fixes nothing" {
  design = parse(fixed_header + "1100.5,a1,A,1,0,0,5,yes\n \t,a2,A,1,0,0,5,yes\n4000,A,,1,0,0,,yes")
  expect design.lines.map(line => "{line.name}={typed(line.fixed_cut)}").join(" ")
    == "A=4000.000 a1=1100.500 a2="
}

test "a fixed cut is read just as a length is" {
  separator = each(",", ";", "\t", "|")
  number = each("7", " 7 ", "+7", "7.25", "7,25", "1e3", "0.001", "1000000")
  mistake = each("", "0", "-5", "1000000.001", "7.0001", "keep", "none", "\u{a0}", "\u{c}7")
  cell = "\"{if mistake.is_empty() { number } else { mistake }}\""
  as_length = (header + "A,,@,1,2,3,yes").replace(",", separator).replace("@", cell)
  as_fixed = (fixed_header + "@," + one_row).replace(",", separator).replace("@", cell)
  expect complaint(as_fixed) == complaint(as_length).replace("length:", "fixed_cut:")
  if complaint(as_length) == "accepted" {
    expect parse(as_fixed).lines[0].fixed_cut == parse(as_length).lines[0].ideal
  }
}

test "a row with only a fixed cut is empty" {
  expect parse(fixed_header + "," + one_row + each("900", "keep") + ",,,,,,,\n")
    == parse(header + one_row)
}

test "two columns of fixed cuts are refused, unless no line has anything in either" {
  headings = "\nfixed_cut," + fixed_header
  expect parse(headings + ", ," + one_row + "900,905,,,,,,,") == parse(header + one_row)
  expect complaint(headings + each("900,,", ",900,", "900,900,", "keep,,") + one_row)
    == "two columns have the same name, on line 2"
}

const not_letters: List<Text> = [
  "",
  "",
  " ",
  "_",
  "-",
  "2",
  "\"",
  ",",
  "é",
  "\u{a0}",
  "\u{200b}",
  "\u{feff}",
]

const endings: List<Text> = ["", "", "s", " (mm)", " colour", "\u{a0}"]

// These letters in any case, among other characters, and perhaps with more after them.
fn loosely_typed(letters: Str, edit rng: random.Rng) -> Text {
  var heading = ""
  for letter in letters.chars {
    if rng.chance(0.2) { heading.add(not_letters[rng.below(not_letters.size)]) }
    heading.add(if rng.chance(0.3) { "{letter}".upper_ascii() } else { "{letter}" })
  }

  heading + endings[rng.below(endings.size)]
}

// A design of one line, with these columns after its name, and this cell under each of them.
fn with_columns(headings: [Text], cell: Str, separator: csv.Separator) -> Text {
  var text = "\n"
  for at, cells in csv.rows(header + one_row, ',') {
    added: List<Text> = headings.map(heading => if at == 0 { heading } else { "{cell}" })
    csv.add_exact_row(edit text, cells[..1] + added + cells[1..], separator)
  }

  text
}

test "however an optional heading is typed, its column is read or the design is refused" (
  seed: u32,
) {
  var rng = random.new(seed)
  name: Text = each("material", "fixed_cut")
  separator: csv.Separator = each(',', ';', '\t', '|')
  cell = each("900", "")
  heading = loosely_typed(if rng.chance(0.5) { name } else { name.replace("_", "") }, edit rng)
  meant = parse(with_columns([name], cell, separator))
  if heading.trim().lower_ascii() == name {
    expect parse(with_columns([heading], cell, separator)) == meant
  } else {
    expect complaint(with_columns([heading], cell, separator))
      == "the heading \"{heading}\" has to be spelled {name}, with nothing else in it, on line 2"
    expect parse(with_columns([heading, name], cell, separator)) == meant
  }
}

test "a heading whose letters begin in any other way is ignored" (seed: u32) {
  var rng = random.new(seed)
  letters = each("fixed", "fixedcu", "fixcut", "cut", "unfixedcut", "materia", "linematerial")
  expect parse(with_columns([loosely_typed(letters, edit rng)], "900", ','))
    == parse(header + one_row)
}

test "a second byte order mark doesn't lose the first column" {
  expect complaint("\u{feff}\u{feff}fixed_cut," + header + "900," + one_row)
    .starts_with("the heading \"\u{feff}fixed_cut\" has to be spelled fixed_cut")
}

test "among other columns and empty rows, a mistake in the headings is on their line" (
  size: RowCount,
  seed: u32,
) {
  var rng = random.new(seed)
  separator: csv.Separator = each(',', ';', '\t', '|')
  cells = cells_of(shuffled_rows(size, seed), separator)
  at = rng.below(7)
  missing = cells.map(row => row[..at] + row[at + 1..])
  repeated = cells.map(row => row + [row[at]])
  var mistyped = copy cells
  mistyped[0][at].add("x")

  for mistaken in [missing, repeated, mistyped] {
    parts = cluttered(mistaken, separator, edit rng)
    expect complaint(text_of(parts)).ends_with(", on line {parts[0].0.count("\n") + 1}")
  }
}
