// Looks for cuts with fewer batches, where a batch is the lines of one material and one length.
// Fixed lines are mostly made already, so only a *free* batch, which holds a line with no fixed
// cut, is worth saving.
//
// There's no quick way to find the very fewest, so this is a local search. Each of its trials comes
// from the solver, and so is within tolerance.
import random { Rng }
import ./rounding { Rounding }
import ./solver { Problem, Span, Turn }

// The search has a fixed seed, and counts its work and not its time, so that a design always gets
// the same list. Each trial solves every line, and the cap on those comes to a few seconds.
const seed = 1
const trials_per_line = 1000
const max_lines_solved = 100_000_000

// Each of these items once.
pub spec fn distinct<T: Equal + Exact>(items: [T]) -> [T] {
  claim result.all_distinct(item => item)
  claim every item in items { result.has(item) }
  claim every item in result { items.has(item) }

  last = items.last() else return []
  before = distinct(items[..items.size - 1])
  if before.has(last) { before } else { before + [last] }
}

// A batch's key holds its material and its length in one number, since sorting pairs makes the
// search half as slow again. No cut is this many steps long: an ideal length, two allowances and a
// tolerance come to at most 4 km, and a step is at least 0.001 mm.
pub const keys_per_material = 1 << 32

fn batch_key(material: Size, length: Int) -> Int { material * keys_per_material + length }

pub spec fn batch_keys(materials: [Size], picks: [Int]) -> [Int] {
  lines = range_list(0, min(materials.size, picks.size))
  lines.map(at => materials[at] * keys_per_material + picks[at])
}

// The key of each batch, in rising order.
pub fn different_batches(materials: [Size], picks: [Int]) -> List<Int> {
  require materials.size == picks.size
  claim result.size == distinct(batch_keys(materials, picks)).size

  var keys = List.filled_by(picks.size, at => batch_key(materials[at], picks[at]))
  prove keys == batch_keys(materials, picks)
  keys.sort()
  keys.dedup()
  proof pigeonhole(keys, key => key, distinct(batch_keys(materials, picks)))
  proof pigeonhole(distinct(batch_keys(materials, picks)), key => key, keys)

  keys
}

// The same, for just the batches that hold one of these lines.
fn batches_holding(lines: [Size], materials: [Size], picks: [Int]) -> List<Int> {
  var keys = lines.map(at => batch_key(materials[at], picks[at]))
  keys.sort()
  keys.dedup()
  keys
}

// Lower is better, and an earlier field outweighs a later one.
data Score { free_batches: Size, point_error: i128, line_error: i128 }

Score is Ordered

type Trial { picks: List<Int>, batches: List<Int>, free_batches: List<Int>, score: Score }

spec fn Trial.is_counted(self, rounding: Rounding) -> Bool {
  @batches.size == distinct(batch_keys(rounding.materials, @picks)).size
}

fn squared(n: Int) -> i128 { i128(n) * n }

fn Trial.new(rounding: Rounding, take picks: List<Int>) -> Trial {
  claim result.picks == picks and result.is_counted(rounding)

  var point_error: i128 = 0, line_error: i128 = 0
  for at, sum in rounding.problem.tree.path_sums(picks) {
    line_error += squared(picks[at] * rounding.step - rounding.ideal_cuts[at])
    if rounding.problem.targets[at] is not none {
      point_error += squared(sum * rounding.step - rounding.ideal_sums[at])
    }
  }

  batches = different_batches(rounding.materials, picks)
  free_batches = if rounding.has_fixed_cuts() {
    batches_holding(rounding.movable, rounding.materials, picks)
  } else {
    batches
  }

  score = Score { free_batches: free_batches.size, point_error, line_error }
  Trial { picks, batches, free_batches, score }
}

// The first length that this material has in `batches` beyond `length`, going up if `direction` is
// 1, or down if it's -1.
fn next_length(batches: [Int], material: Size, length: Int, direction: Int) -> Int? {
  key = batch_key(material, length)
  next = try if direction > 0 {
    batches.get(batches.partition_point(other => other <= key))
  } else {
    batches.get(batches.partition_point(other => other < key) - 1)
  }

  if next / keys_per_material == material { next % keys_per_material } else { none }
}

// A line keeps its length if it can, or else takes the nearest option that its material is already
// cut to.
fn Trial.preference(self, rounding: Rounding, turn: Turn) -> Int {
  had = @picks[turn.node]
  options = turn.options
  if options.has(had) { return had }

  material = rounding.materials[turn.node]
  in_use = if had < options.low {
    next_length(@free_batches, material, options.low - 1, 1)
  } else {
    next_length(@free_batches, material, options.high + 1, -1)
  }

  if in_use is some(length) and options.has(length) { length } else { had }
}

// Gives a line a new length, along with any line of its material that can take it and has one of
// the `joining`.
data Move { line: Size, length: Int, joining: List<Int> }

fn Trial.random_move(self, rounding: Rounding, edit rng: Rng) -> Move? {
  // If lines were drawn by their positions, sorting the sheet would change the cuts.
  line = rounding.movable[rng.below(rounding.movable.size)]
  had = @picks[line]
  material = rounding.materials[line]
  choice = rounding.problem.choices[line]
  direction = if rng.chance(0.5) { 1 } else { -1 }

  // The last way may find a fixed line's length, where free lines can meet without adding a batch.
  ways = if rounding.has_fixed_cuts() { 4 } else { 3 }
  length = match rng.below(ways) {
    0 => try next_length(@free_batches, material, had, direction)
    1 => had + direction
    2 => rng.between(choice.low, choice.high)
    else => try next_length(@batches, material, rng.between(choice.low, choice.high), direction)
  }

  if length == had or not choice.has(length) { return none }

  // The line goes alone, or takes its batch along, or its batch meets the next one part way.
  joining: List<Int> = match rng.below(3) {
    0 => []
    1 => [had]
    else => [had, try next_length(@free_batches, material, had, (length - had).sign())]
  }

  Move { line, length, joining }
}

// Makes a random move, and has the other lines give way. It's none if they can't.
fn Trial.vary(self, rounding: Rounding, edit rng: Rng) -> Trial? {
  claim if result is some(trial) { rounding.problem.is_solved_by(trial.picks) }
  claim if result is some(trial) { trial.is_counted(rounding) }

  problem = rounding.problem
  move = try @random_move(rounding, edit rng)
  material = rounding.materials[move.line]
  choices = List.filled_by(@picks.size, at => {
    choice = problem.choices[at]
    is_moved =
      at == move.line or (move.joining.has(@picks[at]) and rounding.materials[at] == material)
    if is_moved and choice.has(move.length) { Span.only(move.length) } else { choice }
  })

  picks = Problem { ..problem, choices }.solve(turn => @preference(rounding, turn)) catch _ {
    return none
  }

  Trial(rounding, picks)
}

// Saving a free batch can add to the total, if its lines leave fixed ones, so the total is capped.
pub fn share_lengths(rounding: Rounding, start: [Int]) -> List<Int> {
  claim if rounding.problem.is_solved_by(start) { rounding.problem.is_solved_by(result) }
  claim distinct(batch_keys(rounding.materials, result)).size
    <= distinct(batch_keys(rounding.materials, start)).size

  if start.is_empty() { return [] }

  trials = min(trials_per_line * rounding.movable.size, max_lines_solved / start.size)
  var rng = random.new(seed), best = Trial(rounding, start)
  most_batches = best.batches.size

  // First wander among lists with no more free batches, whatever their errors, to find fewer.
  var current = best
  for _ in 0..trials / 2 {
    trial = current.vary(rounding, edit rng) else continue
    if trial.batches.size > most_batches { continue }
    if trial.score < best.score { best = trial }
    if trial.score.free_batches <= current.score.free_batches { current = trial }
  }

  // Then give back whatever tolerance wasn't needed for that.
  for _ in 0..trials / 2 {
    invariant best.is_counted(rounding) and best.batches.size <= most_batches

    trial = best.vary(rounding, edit rng) else continue
    if trial.score < best.score and trial.batches.size <= most_batches { best = trial }
  }

  best.picks
}
