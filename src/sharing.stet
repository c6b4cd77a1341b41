// Looks for cuts with fewer batches. Fixed lines are mostly made already, so only a free batch is
// worth saving.
//
// There's no quick way to find the very fewest, so this is a local search. Each of its trials comes
// from the solver, and so is within tolerance.
import random { Rng }
import ./batches { Batches, batch_keys, distinct, next_length }
import ./rounding { Rounding }
import ./solver { Problem, Span, Turn }

// The search has a fixed seed, and counts its work and not its time, so that a design always gets
// the same list. Each trial solves every line, and the cap on those comes to a few seconds.
const seed = 1
const trials_per_line = 1000
const max_lines_solved = 100_000_000

// Lower is better, and an earlier field outweighs a later one.
data Score { free_batch_count: Size, point_error: i128, line_error: i128 }

Score is Ordered

type Trial { picks: List<Int>, batches: Batches, score: Score }

spec fn Trial.is_counted(self, rounding: Rounding) -> Bool {
  @batches.all.size == distinct(batch_keys(rounding.materials, @picks)).size
}

fn squared(n: Int) -> i128 { i128(n) * n }

fn Trial.new(rounding: Rounding, take picks: List<Int>) -> Trial {
  proved require rounding.lists_every_line()
  claim result.picks == picks and result.is_counted(rounding)

  var point_error: i128 = 0, line_error: i128 = 0
  for at, sum in rounding.problem.tree.path_sums(picks) {
    line_error += squared(picks[at] * rounding.step - rounding.ideal_cuts[at])
    if rounding.problem.targets[at] is not none {
      point_error += squared(sum * rounding.step - rounding.ideal_sums[at])
    }
  }

  batches = Batches(rounding, picks)
  score = Score { free_batch_count: batches.free.size, point_error, line_error }
  Trial { picks, batches, score }
}

// A line keeps its length if it can, or else joins the nearest free batch of its material that's
// among its options. If there's none, the solver moves it as little as it can.
fn Trial.preference(self, rounding: Rounding, turn: Turn) -> Int {
  had = @picks[turn.node]
  options = turn.options
  if options.has(had) { return had }

  material = rounding.materials[turn.node]
  in_use = if had < options.low {
    next_length(@batches.free, material, options.low - 1, 1)
  } else {
    next_length(@batches.free, material, options.high + 1, -1)
  }

  if in_use is some(length) and options.has(length) { length } else { had }
}

// Gives a line a new length, along with any line of its material that can take it and has one of
// the `joining`.
data Move { line: Size, length: Int, joining: List<Int> }

// How a move finds the new length.
type Way = next_free_batch | next_step | any_length | any_batch

const ways_without_fixed_cuts: List<Way> = [:next_free_batch, :next_step, :any_length]

// `any_batch` is there to find a fixed line's length, where free lines can meet without adding a
// batch. A design with no fixed cuts mustn't draw it. That would change what the seed gives for
// each later trial, so a designer who ran such a design again could get other cuts.
fn random_way(rounding: Rounding, edit rng: Rng) -> Way {
  ways: [Way] = if rounding.fixed_lines.is_empty() { ways_without_fixed_cuts } else { Way.all }
  ways[rng.below(ways.size)]
}

fn Trial.random_move(self, rounding: Rounding, edit rng: Rng) -> Move? {
  // If lines were drawn by their positions, sorting the sheet would change the cuts.
  line = rounding.free_by_name[rng.below(rounding.free_by_name.size)]
  had = @picks[line]
  material = rounding.materials[line]
  choice = rounding.problem.choices[line]
  direction = if rng.chance(0.5) { 1 } else { -1 }

  length = match random_way(rounding, edit rng) {
    :next_free_batch => try next_length(@batches.free, material, had, direction)
    :next_step => had + direction
    :any_length => rng.between(choice.low, choice.high)
    :any_batch => {
      from = rng.between(choice.low, choice.high)
      try next_length(@batches.all, material, from, direction)
    }
  }

  if length == had or not choice.has(length) { return none }

  // The line goes alone, or takes its batch along, or its batch meets the next one part way.
  joining: List<Int> = match rng.below(3) {
    0 => []
    1 => [had]
    else => [had, try next_length(@batches.free, material, had, (length - had).sign())]
  }

  Move { line, length, joining }
}

// Makes a random move, and has the other lines give way. It's none if they can't.
fn Trial.vary(self, rounding: Rounding, edit rng: Rng) -> Trial? {
  proved require rounding.lists_every_line()
  claim if result is some(trial) { rounding.problem.is_solved_by(trial.picks) }
  claim if result is some(trial) { trial.is_counted(rounding) }

  problem = rounding.problem
  move = try @random_move(rounding, edit rng)
  material = rounding.materials[move.line]
  choices = List.filled_by(@picks.size, at => {
    choice = problem.choices[at]
    is_moved =
      at == move.line or (move.joining.has(@picks[at]) and rounding.materials[at] == material)
    if is_moved and choice.has(move.length) { Span.only(move.length) } else { choice }
  })

  picks = Problem { ..problem, choices }.solve(turn => @preference(rounding, turn)) catch _ {
    return none
  }

  Trial(rounding, picks)
}

// Saving a free batch can add to the total, if its lines leave fixed ones, so the total is capped.
pub fn share_lengths(rounding: Rounding, start: [Int]) -> List<Int> {
  proved require rounding.lists_every_line()
  claim if rounding.problem.is_solved_by(start) { rounding.problem.is_solved_by(result) }
  claim distinct(batch_keys(rounding.materials, result)).size
    <= distinct(batch_keys(rounding.materials, start)).size

  if start.is_empty() { return [] }

  trials = min(trials_per_line * rounding.free_lines.size, max_lines_solved / start.size)
  var rng = random.new(seed), best = Trial(rounding, start)
  most_batches = best.batches.all.size

  // First wander among lists with no more free batches, whatever their errors, to find fewer.
  var current = best
  for _ in 0..trials / 2 {
    trial = current.vary(rounding, edit rng) else continue
    if trial.batches.all.size > most_batches { continue }
    if trial.score < best.score { best = trial }
    if trial.score.free_batch_count <= current.score.free_batch_count { current = trial }
  }

  // Then give back whatever tolerance wasn't needed for that.
  for _ in 0..trials / 2 {
    invariant best.is_counted(rounding) and best.batches.all.size <= most_batches

    trial = best.vary(rounding, edit rng) else continue
    if trial.score < best.score and trial.batches.all.size <= most_batches { best = trial }
  }

  best.picks
}
