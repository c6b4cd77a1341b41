// Adds up how much of each material a plan takes.
import ./design { Design, Metres }
import ./plan { Cut }
import ./spools { Spools }

pub data Usage { material: Text, pieces: Int, batches: Size, needed: Metres }

spec fn lines_of(design: Design, material: Str) -> [Int] {
  range_list(0, design.lines.size).filter(at => design.lines[at].material == material)
}

// What all the pieces of a material take from its spool, in thousandths of a millimetre.
spec fn taken(design: Design, cuts: [Cut], spools: Spools?, material: Str) -> Int {
  if cuts.size != design.lines.size { return 0 }
  waste = if spools is some(given) and given.by_material.get(material) is some(spool) {
    spool.waste.units
  } else {
    0
  }

  lines_of(design, material).sum(at => {
    piece = cuts[at].length.units + waste
    if design.lines[at].is_mirrored { 2 * piece } else { piece }
  })
}

pub fn Usage.to_order(self, stock: Metres) -> Metres {
  claim if stock >= @needed { result == 0 } else { stock.units + result.units == @needed.units }

  max(@needed - stock, 0)
}

fn Usage.new(design: Design, cuts: [Cut], spools: Spools?, material: Str, lines: [Size]) -> Usage {
  proved require cuts.size == design.lines.size, lines == lines_of(design, material)
  claim result.material == material
  claim 0 <= 1000 * result.needed.units - taken(design, cuts, spools, material) < 1000

  waste = if spools is some(given) { given.of(material).waste.units } else { 0 }
  total = lines.sum(at => (cuts[at].length.units + waste) * design.lines[at].pieces())
  prove total == taken(design, cuts, spools, material)
  Usage {
    material,
    pieces: lines.sum(at => design.lines[at].pieces()),
    batches: Set.of(lines.map(at => cuts[at].length)).size,
    needed: Metres.units(total.ceil_div(1000)),
  }
}

// One for each material that's used, in order of name.
pub fn usages(design: Design, cuts: [Cut], spools: Spools?) -> List<Usage> {
  require cuts.size == design.lines.size
  claim every next in 1..result.size { result[next - 1].material < result[next].material }
  claim every line in design.lines {
    any usage in result { usage.material == line.material }
  }

  // There's enough, and less than a millimetre is left over.
  claim every usage in result {
    0 <= 1000 * usage.needed.units - taken(design, cuts, spools, usage.material) < 1000
  }

  all: List<Size> = List.filled_by(cuts.size, at => at)
  prove identical(all, range_list(0, cuts.size))
  groups = all.group_by(at => design.lines[at].material)
  groups.keys().sorted().map(material => {
    lines = groups.get(material) else panic("it's one of the keys")
    prove identical(lines, all.filter(at => design.lines[at].material == material))
    prove lines == lines_of(design, material)
    Usage(design, cuts, spools, material, lines)
  })
}
