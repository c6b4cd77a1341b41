// Splits a sheet into headings and rows of cells, from CSV as a spreadsheet saves it. Throughout,
// `columns` are the ones that the sheet has to have.
import csv

// What's wrong with a sheet, in words for the designer.
pub data BadSheet { message: Text }

pub type Grid { tidy: Text, separator: csv.Separator, headings: Headings }

// The cells of the first row that isn't empty, as they were typed.
type Headings { cells: List<Text>, line_number: Size }

const separators: List<csv.Separator> = [',', ';', '\t', '|']

fn column_name(heading: Str) -> Text { heading.trim().lower_ascii() }

fn is_empty_row(cells: [Text]) -> Bool { cells.all(cell => cell.is_blank()) }

type BrokenCell { line_number: Int }

BrokenCell is Shown {
  fn text(self) -> LogLine {
    "a cell holds a line break, and a stray quote may be the cause, on line {@line_number}"
  }
}

// Each line of the file is read by itself. Otherwise a stray quote, such as a ditto mark, would
// open a cell that swallows the rows up to the next one.
fn split_row(line: Str, line_number: Size, separator: csv.Separator) -> List<Text> {
  var reader = csv.reader_with_blank_lines(line, separator)
  _ = reader.next() catch e {
    if e.kind is :unclosed_quote { fail BrokenCell { line_number } }
    fail csv.ParseError { ..e, line: line_number }
  }

  if line.has('\r') { fail BrokenCell { line_number } }
  reader.row
}

// A sheet that's all empty has no headings, and so they have no cells.
fn find_headings(lines: [Str], separator: csv.Separator) -> Headings {
  for at, line in lines {
    cells = split_row(line, at + 1, separator)
    if not is_empty_row(cells) { return Headings { cells, line_number: at + 1 } }
  }

  Headings { cells: [], line_number: 0 }
}

// How many of the columns the headings name, if they're split at this separator. A broken
// heading is refused here, since no other separator could read it either.
fn columns_found(lines: [Str], separator: csv.Separator, columns: [Text]) -> Size {
  headings = find_headings(lines, separator) catch csv.ParseError(_) { return 0 }
  headings.cells.count(heading => columns.has(column_name(heading)))
}

// The library's guess can be swayed by other columns and empty rows, so it only settles a tie.
fn find_separator(lines: [Str], guess: csv.Separator, columns: [Text]) -> csv.Separator {
  var best = guess
  for other in separators {
    if columns_found(lines, other, columns) > columns_found(lines, best, columns) { best = other }
  }

  best
}

// Writes the sheet again for `csv.named_reader`, with `names` in place of its headings, and without
// the cells of empty rows, which that may refuse. Each row stays on its line, so that messages
// point to the right place.
fn tidied(lines: [Str], separator: csv.Separator, headings_line: Size, names: [Text]) -> Text {
  var tidy = ""
  for at, line in lines {
    cells = split_row(line, at + 1, separator)
    if is_empty_row(cells) {
      tidy.add("\n")
    } else {
      csv.add_exact_row(edit tidy, if at + 1 == headings_line { names } else { cells }, separator)
    }
  }

  tidy
}

// The reader refuses a repeated name. So a repeated heading is left empty, unless it's one of the
// sheet's own, which has to be refused.
fn heading_names(headings: [Text], columns: [Text]) -> List<Text> {
  var seen = Set<Text>(), names = List<Text>()
  for heading in headings {
    name = column_name(heading)
    names.push(if seen.has(name) and not columns.has(name) { "" } else { name })
    seen.add(name)
  }

  names
}

pub fn Grid.new(text: Str, columns: [Text]) -> Grid {
  lines = text.lines()
  separator = find_separator(lines, csv.guess_separator(text), columns)
  headings = find_headings(lines, separator)
  names = heading_names(headings.cells, columns)
  Grid { tidy: tidied(lines, separator, headings.line_number, names), separator, headings }
}

pub fn Grid.reader(self) -> csv.Reader { csv.named_reader(@tidy, @separator) }

// A row that only has something in other columns is empty too.
pub fn is_empty_in(reader: csv.Reader, columns: [Text]) -> Bool {
  columns.all(name => reader.get(name) is some(cell) and cell.is_blank())
}

pub fn Grid.decode<Row: csv.Csv + Owned>(self, reader: csv.Reader) -> Row {
  // Spreadsheets separate cells with semicolons in the countries that write a decimal comma.
  reader.decode<Row>(csv.RecordOptions {
    trim_cells: true,
    decimal_mark: if @separator == ';' { :comma } else { :point },
  }) catch e {
    if reader.names.has(e.column) { fail e }

    // The library blames this row for a missing column.
    fail csv.RecordError { ..e, line: @headings.line_number }
  }
}

// Where to find a column that the sheet needn't have.
pub type OptionalColumn { positions: List<Size>, headings_line: Size }

type MisspelledHeading { heading: Text, name: Text, line_number: Int }

MisspelledHeading is Shown {
  fn text(self) -> Text {
    "the heading \"{@heading}\" has to be spelled {@name}, with nothing else in it, "
      + "on line {@line_number}"
  }
}

// Just a to z, in lower case.
fn letters_of(heading: Str) -> List<u8> {
  heading.lower_ascii().bytes.filter(byte => byte.is_letter())
}

// If the column is missing, a heading that begins with its letters was likely meant for it. That's
// refused, since all of its cells would be lost.
pub fn Grid.optional_column(self, name: Str) -> OptionalColumn {
  Headings { cells, line_number } = @headings
  all: List<Size> = List.filled_by(cells.size, at => at)
  positions = all.filter(at => column_name(cells[at]) == name)
  if positions.is_empty() {
    letters = letters_of(name)
    if cells.first_where(typed => letters_of(typed).starts_with(letters)) is some(heading) {
      fail MisspelledHeading { heading, name, line_number }
    }
  }

  OptionalColumn { positions, headings_line: line_number }
}

const padding = ascii_set(" \t")

// Without the column, the cell is empty. Its heading may only be repeated while it holds nothing.
pub fn OptionalColumn.cell(self, reader: csv.Reader) -> Text {
  for at in @positions {
    cell = reader.row[at].trim_chars(padding)
    if cell.is_empty() { continue }
    if @positions.size > 1 {
      fail csv.ParseError { line: @headings_line, kind: :duplicate_column }
    }

    return cell
  }

  ""
}
