// Decodes the cells of a design's rows, each row by itself.
//
// The columns that every design has are decoded together, as `Cells`. The optional ones are read
// after them, by `OptionalColumn.cell`, since the library can't tell if their headings are
// repeated. That's quicker too: decoding them for every row makes reading about a quarter slower.
import csv
import ./design { Length, Margin }
import ./grid { BadSheet, Grid, OptionalColumn, is_empty_in }

pub type Answer = yes | no

pub data Cells<Allowance> {
  name: Text,
  parent: Text?,
  length: Length,
  sew_bottom: Allowance,
  sew_top: Allowance,
  tolerance: Margin?,
  mirrored: Answer,
}

pub Cells<Allowance: csv.Csv> is csv.Csv

// An allowance is none if it's left to the sheet of materials.
pub type Row = Cells<Margin?>

const columns: List<Text> = csv.column_names<Row>()

// A row, its material or an empty text, any fixed cut, and where to find it in the file.
pub data Entry { row: Row, material: Text, fixed_cut: Length?, line_number: Int }

pub fn Entry.error(self, problem: Str) -> BadSheet {
  BadSheet { message: "{problem}, on line {@line_number}" }
}

// Without a sheet of materials, an empty allowance is a bad cell like any other. Decoding it as a
// number that has to be there gives it the same words as those, and the same turn among them.
fn read_row(grid: Grid, reader: csv.Reader, has_spools: Bool) -> Row {
  if has_spools { return grid.decode<Row>(reader) }

  Cells { name, parent, length, sew_bottom, sew_top, tolerance, mirrored } =
    grid.decode<Cells<Margin>>(reader)
  Row { name, parent, length, sew_bottom, sew_top, tolerance, mirrored }
}

data FixedCell { fixed_cut: Length }

FixedCell is csv.Csv

// `cell` only gives text. A cell that's filled in is then decoded, so that it's read just as a
// length is, with the sheet's decimal mark and the same messages.
fn read_fixed_cut(grid: Grid, reader: csv.Reader, column: OptionalColumn) -> Length? {
  if column.cell(reader).is_empty() { return none }
  grid.decode<FixedCell>(reader).fixed_cut
}

pub fn read_entries(text: Str, has_spools: Bool) -> List<Entry> {
  grid = Grid(text, columns)
  material_column = grid.optional_column("material")
  fixed_column = grid.optional_column("fixed_cut")
  var reader = grid.reader(), entries = List<Entry>()
  while reader.next() {
    if is_empty_in(reader, columns) { continue }
    row = read_row(grid, reader, has_spools)
    material = material_column.cell(reader)
    fixed_cut = read_fixed_cut(grid, reader, fixed_column)
    entries.push(Entry { row, material, fixed_cut, line_number: reader.line })
  }

  entries
}
