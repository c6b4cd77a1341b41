// A slow model of how cuts are chosen, which plan.tests compares the program with. It works in
// whole millimetres, on designs that are small enough to try every cut. It has to share no code
// with the program, or one slip could change both.

// ## Small designs

pub type SmallLength = Int where 11 <= it <= 24
pub type SmallMargin = Int where 0 <= it <= 5
pub type SmallStep = Int where 2 <= it <= 6

pub type Color = red | blue | green

pub data Sketch {
  material: Color,
  parent: u8,
  ideal: SmallLength,
  bottom: SmallMargin,
  top: SmallMargin,
  tolerance: SmallMargin,
}

pub type Sketches = List<Sketch> where it.size <= 5

pub fn long_enough(sketches: [Sketch], step: SmallStep) -> List<Sketch> {
  sketches.map(sketch => Sketch { ..sketch, ideal: max(sketch.ideal, 10 + step) })
}

pub fn parent_of(sketches: [Sketch], at: Size) -> Size? {
  parent = Int(sketches[at].parent) % (at + 1)
  if parent == at { none } else { parent }
}

pub fn path_to(sketches: [Sketch], at: Size) -> List<Size> {
  if parent_of(sketches, at) is some(parent) { path_to(sketches, parent) + [at] } else { [at] }
}

pub fn points_carried(sketches: [Sketch], line: Size) -> List<Size> {
  all: List<Size> = List.filled_by(sketches.size, at => at)
  all.filter(at => {
    path_to(sketches, at).has(line) and not all.any(other => parent_of(sketches, other) == at)
  })
}

// ## The cuts to try

// Every list of cuts in which each line, taken alone, is acceptable.
pub fn all_cuts(sketches: [Sketch], step: Int) -> List<List<Int>> {
  var all: List<List<Int>> = [[]]
  for at, sketch in sketches {
    var longer = List<List<Int>>()
    for cut in 0..50 {
      finished = cut - sketch.bottom - sketch.top
      moved = (finished - sketch.ideal).abs()
      is_near = moved < step
        or points_carried(sketches, at).all(point => moved <= sketches[point].tolerance)
      if cut % step == 0 and finished >= 10 and is_near {
        longer.extend(all.map(cuts => cuts + [cut]))
      }
    }

    all = longer
  }

  all
}

// Every list that keeps the fixed cuts, however far it moves the other lines. A longer line than
// these would overshoot each of its points by more than a step, and by more than any tolerance.
pub fn all_cuts_around(sketches: [Sketch], fixed_cuts: [Int?], step: Int) -> List<List<Int>> {
  var all: List<List<Int>> = [[]]
  for at, sketch in sketches {
    slack = points_carried(sketches, at)
      .map(point => path_to(sketches, point).sum(each => sketches[each].ideal - 10))
    var longer = List<List<Int>>()
    for cut in 0..100 by step {
      finished = cut - sketch.bottom - sketch.top
      is_possible = finished >= 10 and slack.any(most => finished <= 10 + most + 6)
      if (if fixed_cuts[at] is some(kept) { cut == kept } else { is_possible }) {
        longer.extend(all.map(cuts => cuts + [cut]))
      }
    }

    all = longer
  }

  all
}

// ## Judging them

pub fn deviation_at(sketches: [Sketch], cuts: [Int], point: Size) -> Int {
  path_to(sketches, point).sum(at => {
    cuts[at] - sketches[at].bottom - sketches[at].top - sketches[at].ideal
  })
}

pub fn suits_branch(sketches: [Sketch], cuts: [Int], line: Size) -> Bool {
  points_carried(sketches, line).all(point => {
    deviation_at(sketches, cuts, point).abs() <= sketches[point].tolerance
  })
}

pub fn suits_all(sketches: [Sketch], cuts: [Int]) -> Bool {
  every at in 0..sketches.size { suits_branch(sketches, cuts, at) }
}

// Whether each line on this main is fixed, or within its usual limit.
pub fn keeps_limits(
  sketches: [Sketch],
  fixed_cuts: [Int?],
  step: Int,
  cuts: [Int],
  main: Size,
) -> Bool {
  every at, sketch in sketches {
    moved = (cuts[at] - sketch.bottom - sketch.top - sketch.ideal).abs()
    path_to(sketches, at)[0] != main
      or fixed_cuts[at] is not none
      or moved < step
      or points_carried(sketches, at).all(point => moved <= sketches[point].tolerance)
  }
}

// From the wing down, each line whose points can't all be met, apart from those already named.
pub fn smallest_impossible(sketches: [Sketch], candidates: [List<Int>]) -> List<Size> {
  var named = List<Size>()
  for line in reverse 0..sketches.size {
    points = points_carried(sketches, line)
      .filter(point => { not path_to(sketches, point).any(at => named.has(at)) })

    if not candidates.any(cuts => points.all(point => suits_branch(sketches, cuts, point))) {
      named.push(line)
    }
  }

  named.reversed()
}

pub fn count_batches(sketches: [Sketch], cuts: [Int]) -> Size {
  Set.of(List.filled_by(cuts.size, at => (sketches[at].material, cuts[at]))).size
}

// What sharing is to lessen, in order: the batches that hold a free line, the deviations, and the
// changes to lines.
pub fn cost(sketches: [Sketch], fixed_cuts: [Int?], cuts: [Int]) -> (Size, Int, Int) {
  all: List<Size> = List.filled_by(cuts.size, at => at)
  free = all.filter(at => fixed_cuts[at] is none)
  points = all.filter(at => points_carried(sketches, at) == [at])
  (
    Set.of(free.map(at => (sketches[at].material, cuts[at]))).size,
    points.sum(at => deviation_at(sketches, cuts, at).pow(2)),
    all.sum(at => (cuts[at] - sketches[at].bottom - sketches[at].top - sketches[at].ideal).pow(2)),
  )
}
