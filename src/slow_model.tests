// A slow model of how cuts are chosen, which plan.tests compares the program with. It works in
// whole millimetres, on designs that are small enough to try every cut. It has to share no code
// with the program, or one slip could change both.

// ## Small designs

const largest_step = 6  // It's more than any tolerance too.

pub type SmallLength = Int where 11 <= it <= 24
pub type SmallMargin = Int where 0 <= it <= 5
pub type SmallStep = Int where 2 <= it <= largest_step

pub type Color = red | blue | green

pub data Sketch {
  material: Color,
  parent: u8,
  ideal: SmallLength,
  bottom: SmallMargin,
  top: SmallMargin,
  tolerance: SmallMargin,
}

pub type Sketches = List<Sketch> where it.size <= 5

pub fn long_enough(sketches: [Sketch], step: SmallStep) -> List<Sketch> {
  sketches.map(sketch => Sketch { ..sketch, ideal: max(sketch.ideal, 10 + step) })
}

pub fn parent_of(sketches: [Sketch], at: Size) -> Size? {
  parent = Int(sketches[at].parent) % (at + 1)
  if parent == at { none } else { parent }
}

pub fn path_to(sketches: [Sketch], at: Size) -> List<Size> {
  if parent_of(sketches, at) is some(parent) { path_to(sketches, parent) + [at] } else { [at] }
}

pub fn points_carried(sketches: [Sketch], line: Size) -> List<Size> {
  all: List<Size> = List.filled_by(sketches.size, at => at)
  all.filter(at => {
    path_to(sketches, at).has(line) and not all.any(other => parent_of(sketches, other) == at)
  })
}

// ## The cuts to try

// Each cut on the step that leaves this line 10 mm, up to the longest that's worth trying. Past
// that, it would overshoot each of its points by more than a step and any tolerance, even if all
// the other lines were 10 mm.
fn cuts_to_try(sketches: [Sketch], step: Int, at: Size) -> List<Int> {
  slack = points_carried(sketches, at)
    .map(point => path_to(sketches, point).sum(each => sketches[each].ideal - 10))
  longest = 10 + (slack.max() else panic("every line carries a point")) + largest_step
  allowances = sketches[at].bottom + sketches[at].top
  List
    .filled_by(longest + allowances + 1, cut => cut)
    .filter(cut => cut % step == 0 and cut - allowances >= 10)
}

// Every way to take one of each line's options.
fn combinations(options: [List<Int>]) -> List<List<Int>> {
  var all: List<List<Int>> = [[]]
  for choices in options { all = choices.flat_map(cut => all.map(cuts => cuts + [cut])) }
  all
}

// Every list in which each line keeps its usual limit.
pub fn usual_cuts(sketches: [Sketch], step: Int) -> List<List<Int>> {
  combinations(List.filled_by(sketches.size, at => {
    cuts_to_try(sketches, step, at).filter(cut => keeps_usual_limit(sketches, step, at, cut))
  }))
}

// Every list that keeps the fixed cuts, however far it moves the other lines.
pub fn lifted_cuts(sketches: [Sketch], fixed_cuts: [Int?], step: Int) -> List<List<Int>> {
  combinations(List.filled_by(sketches.size, at => {
    if fixed_cuts[at] is some(kept) { [kept] } else { cuts_to_try(sketches, step, at) }
  }))
}

// ## Judging them

// How far this cut leaves a line from its ideal.
fn Sketch.change(self, cut: Int) -> Int { cut - @bottom - @top - @ideal }

pub fn deviation_at(sketches: [Sketch], cuts: [Int], point: Size) -> Int {
  path_to(sketches, point).sum(at => sketches[at].change(cuts[at]))
}

pub fn suits_branch(sketches: [Sketch], cuts: [Int], line: Size) -> Bool {
  points_carried(sketches, line).all(point => {
    deviation_at(sketches, cuts, point).abs() <= sketches[point].tolerance
  })
}

pub fn suits_all(sketches: [Sketch], cuts: [Int]) -> Bool {
  every at in 0..sketches.size { suits_branch(sketches, cuts, at) }
}

fn keeps_usual_limit(sketches: [Sketch], step: Int, at: Size, cut: Int) -> Bool {
  moved = sketches[at].change(cut).abs()
  moved < step or points_carried(sketches, at).all(point => moved <= sketches[point].tolerance)
}

// Whether each line on this main is fixed, or within its usual limit.
pub fn keeps_limits(
  sketches: [Sketch],
  fixed_cuts: [Int?],
  step: Int,
  cuts: [Int],
  main: Size,
) -> Bool {
  every at in 0..sketches.size {
    path_to(sketches, at)[0] != main
      or fixed_cuts[at] is not none
      or keeps_usual_limit(sketches, step, at, cuts[at])
  }
}

// From the wing down, each line whose points can't all be met, apart from those already named.
pub fn smallest_impossible(sketches: [Sketch], candidates: [List<Int>]) -> List<Size> {
  var named = List<Size>()
  for line in reverse 0..sketches.size {
    points = points_carried(sketches, line)
      .filter(point => { not path_to(sketches, point).any(at => named.has(at)) })

    if not candidates.any(cuts => points.all(point => suits_branch(sketches, cuts, point))) {
      named.push(line)
    }
  }

  named.reversed()
}

pub fn count_batches(sketches: [Sketch], cuts: [Int]) -> Size {
  Set.of(List.filled_by(cuts.size, at => (sketches[at].material, cuts[at]))).size
}

// What sharing is to lessen, in order: the batches that hold a free line, the deviations, and the
// changes to lines.
pub fn cost(sketches: [Sketch], fixed_cuts: [Int?], cuts: [Int]) -> (Size, Int, Int) {
  all: List<Size> = List.filled_by(cuts.size, at => at)
  free = all.filter(at => fixed_cuts[at] is none)
  points = all.filter(at => points_carried(sketches, at) == [at])
  (
    Set.of(free.map(at => (sketches[at].material, cuts[at]))).size,
    points.sum(at => deviation_at(sketches, cuts, at).pow(2)),
    all.sum(at => sketches[at].change(cuts[at]).pow(2)),
  )
}
