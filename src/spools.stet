// Reads the sheet of materials: what each is usually sewn with, and how much of it there is.
import csv
import ./design { Margin, Metres }
import ./grid { BadSheet, Grid, is_empty_in }

pub type Stock = Metres where 0 <= it <= 1_000_000, "has to be from 0 to 1000000"

pub data Spool {
  material: Text,
  sew_bottom: Margin,
  sew_top: Margin,
  waste: Margin,  // What's lost with each piece.
  stock: Stock,
}

Spool is csv.Csv

pub data Spools { file_name: Text, by_material: Map<Text, Spool> }

pub fn Spools.of(self, material: Str) -> read Spool {
  @by_material.get(material) else panic("a design is refused if a material isn't in the sheet")
}

const columns: List<Text> = csv.column_names<Spool>()

// A row, and where to find it in the file.
data Entry { spool: Spool, line_number: Int }

fn read_entries(text: Str) -> List<Entry> {
  grid = Grid(text, columns)
  var reader = grid.reader(), entries = List<Entry>()
  while reader.next() {
    if is_empty_in(reader, columns) { continue }
    entries.push(Entry { spool: grid.decode<Spool>(reader), line_number: reader.line })
  }

  entries
}

fn mistake(file_name: Str, problem: Str) -> BadSheet {
  BadSheet { message: "{file_name}: {problem}" }
}

// No material has two rows, and each that can be looked up gives its own row.
spec fn are_read_as(entries: [Entry], by_material: Map<Text, Spool>) -> Bool {
  entries.all_distinct(entry => entry.spool.material)
    and (every entry in entries { by_material.get(entry.spool.material) == entry.spool })
    and every material, _ in by_material {
      any entry in entries { entry.spool.material == material }
    }
}

pub fn parse(file_name: Str, bytes: [u8]) -> Spools {
  claim if succeeds {
    bytes.utf8() is some(text) and are_read_as(read_entries(text), result.by_material)
  }

  text = bytes.utf8() else fail mistake(file_name, "the sheet isn't UTF-8 text")
  entries = read_entries(text) catch e { fail mistake(file_name, "{e}") }
  var by_material = Map<Text, Spool>()
  for at, entry in entries {
    invariant are_read_as(entries[..at], by_material)

    material = entry.spool.material
    if material.is_empty() {
      fail mistake(file_name, "the material is missing, on line {entry.line_number}")
    }

    if by_material.has(material) {
      fail mistake(file_name, "{material} has a second row, on line {entry.line_number}")
    }

    by_material[material] = entry.spool
  }

  Spools { file_name, by_material }
}
