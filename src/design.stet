// What the designer supplies: the lines of half a wing, and how they hang together.
import ./tree { Tree }

pub type Mm = Decimal(3)

// The limit of a kilometre is far beyond any wing, and keeps the sums along a path from
// overflowing.
pub type Length = Mm where 0 < it <= 1_000_000, "has to be above 0, and at most 1000000"
pub type Margin = Mm where 0 <= it <= 1_000_000, "has to be from 0 to 1000000"

// One segment, from the harness or a junction to the next junction or the wing.
pub data Line {
  name: Text,
  ideal: Length,  // Its finished length, if nothing were rounded.
  sew_bottom: Margin,
  sew_top: Margin,
  tolerance: Margin?,  // A line has one if it ends at an attachment point.

  // A mirrored pair is one Line, so that its two sides can't be given different lengths.
  is_mirrored: Bool,
}

pub fn Line.pieces(self) -> Int {
  if @is_mirrored { 2 } else { 1 }
}

pub data Design { lines: List<Line>, tree: Tree } where lines.size == tree.parents.size
