// Adds up how much of each material a plan takes.
import ./design { Design, Metres, Mm }
import ./plan { Cut }
import ./spools { Spools }

pub data Usage { material: Text, pieces: Int, batches: Size, needed: Metres }

// What all the pieces of a material take from its spool, in thousandths of a millimetre.
spec fn taken(design: Design, cuts: [Cut], spools: Spools?, material: Str) -> Int {
  waste = if spools is some(given) and given.by_material.get(material) is some(spool) {
    spool.waste.units
  } else {
    0
  }

  range_list(0, min(design.lines.size, cuts.size))
    .filter(at => design.lines[at].material == material)
    .sum(at => {
      piece = cuts[at].length.units + waste
      if design.lines[at].is_mirrored { 2 * piece } else { piece }
    })
}

pub fn Usage.to_order(self, stock: Metres) -> Metres {
  claim if stock >= @needed { result == 0 } else { stock.units + result.units == @needed.units }

  max(@needed - stock, 0)
}

fn rounded_up(length: Mm) -> Metres { Metres.units(length.units.ceil_div(1000)) }

// One for each material that's used, in order of name.
pub fn usages(design: Design, cuts: [Cut], spools: Spools?) -> List<Usage> {
  require cuts.size == design.lines.size
  claim every line in design.lines {
    any usage in result { usage.material == line.material }
  }

  // There's enough, and less than a millimetre is left over.
  claim every usage in result {
    0 <= 1000 * usage.needed.units - taken(design, cuts, spools, usage.material) < 1000
  }

  all: List<Size> = List.filled_by(cuts.size, at => at)
  var used = all.group_by(at => design.lines[at].material).map((material, lines) => {
    waste: Mm = if spools is some(given) { given.of(material).waste } else { 0 }
    Usage {
      material,
      pieces: lines.sum(at => design.lines[at].pieces()),
      batches: Set.of(lines.map(at => cuts[at].length)).size,
      needed: rounded_up(lines.sum(at => (cuts[at].length + waste) * design.lines[at].pieces())),
    }
  })

  used.sort_by(usage => usage.material[..])
  used
}
