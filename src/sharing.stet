// Looks for cuts with fewer different lengths. There's no quick way to find the very fewest, so
// this is a local search. Each of its trials comes from the solver, and so is within tolerance.
import random { Rng }
import ./rounding { Rounding }
import ./solver { Problem, Span, Turn }

// The search has a fixed seed, and counts its work and not its time, so that a design always gets
// the same list. Each trial solves every line, and the cap on those comes to a few seconds.
const seed = 1
const trials_per_line = 1000
const max_lines_solved = 100_000_000

// Each of these lengths once.
pub spec fn distinct(lengths: [Int]) -> [Int] {
  claim result.all_distinct(length => length)
  claim every length in lengths { result.has(length) }
  claim every length in result { lengths.has(length) }

  last = lengths.last() else return []
  before = distinct(lengths[..lengths.size - 1])
  if before.has(last) { before } else { before + [last] }
}

pub fn different_lengths(picks: [Int]) -> List<Int> {
  claim result.size == distinct(picks).size

  var lengths = picks.sorted()
  lengths.dedup()
  proof pigeonhole(lengths, length => length, distinct(picks))
  proof pigeonhole(distinct(picks), length => length, lengths)

  lengths
}

// Lower is better, and an earlier field outweighs a later one.
data Score { lengths: Size, point_error: i128, line_error: i128 }

Score is Ordered

type Trial { picks: List<Int>, lengths: List<Int>, score: Score }
  claim @score.lengths == distinct(@picks).size

fn squared(n: Int) -> i128 { i128(n) * n }

fn Trial.new(rounding: Rounding, take picks: List<Int>) -> Trial {
  var point_error: i128 = 0, line_error: i128 = 0
  for at, sum in rounding.problem.tree.path_sums(picks) {
    line_error += squared(picks[at] * rounding.step - rounding.ideal_cuts[at])
    if rounding.problem.targets[at] is not none {
      point_error += squared(sum * rounding.step - rounding.ideal_sums[at])
    }
  }

  lengths = different_lengths(picks)
  Trial { picks, score: Score { lengths: lengths.size, point_error, line_error }, lengths }
}

// The first length in use that's beyond `length`, going up if `direction` is 1, or down if it's -1.
fn Trial.next_length(self, length: Int, direction: Int) -> Int? {
  if direction > 0 {
    @lengths.get(@lengths.partition_point(other => other <= length))
  } else {
    @lengths.get(@lengths.partition_point(other => other < length) - 1)
  }
}

// A line keeps its length if it can, or else takes the nearest option that's already in use.
fn Trial.preference(self, turn: Turn) -> Int {
  had = @picks[turn.node]
  options = turn.options
  if options.has(had) { return had }

  in_use = if had < options.low {
    @next_length(options.low - 1, 1)
  } else {
    @next_length(options.high + 1, -1)
  }

  if in_use is some(length) and options.has(length) { length } else { had }
}

// Gives a line a new length, along with any line that can take it and has one of the `joining`.
data Move { line: Size, length: Int, joining: List<Int> }

fn Trial.random_move(self, rounding: Rounding, edit rng: Rng) -> Move? {
  // If lines were drawn by their positions, sorting the sheet would change the cuts.
  line = rounding.by_name[rng.below(@picks.size)]
  had = @picks[line]
  choice = rounding.problem.choices[line]
  direction = if rng.chance(0.5) { 1 } else { -1 }
  length = match rng.below(3) {
    0 => try @next_length(had, direction)
    1 => had + direction
    else => rng.between(choice.low, choice.high)
  }

  if length == had or not choice.has(length) { return none }

  // The line goes alone, or takes its batch along, or its batch meets the next one part way.
  joining: List<Int> = match rng.below(3) {
    0 => []
    1 => [had]
    else => [had, try @next_length(had, (length - had).sign())]
  }

  Move { line, length, joining }
}

// Makes a random move, and has the other lines give way. It's none if they can't.
fn Trial.vary(self, rounding: Rounding, edit rng: Rng) -> Trial? {
  claim if result is some(trial) { rounding.problem.is_solved_by(trial.picks) }

  problem = rounding.problem
  move = try @random_move(rounding, edit rng)
  choices = List.filled_by(@picks.size, at => {
    choice = problem.choices[at]
    is_moved = at == move.line or move.joining.has(@picks[at])
    if is_moved and choice.has(move.length) { Span.only(move.length) } else { choice }
  })

  picks = Problem { ..problem, choices }.solve(turn => @preference(turn)) catch _ { return none }
  Trial(rounding, picks)
}

pub fn share_lengths(rounding: Rounding, start: [Int]) -> List<Int> {
  claim if rounding.problem.is_solved_by(start) { rounding.problem.is_solved_by(result) }
  claim distinct(result).size <= distinct(start).size

  if start.is_empty() { return [] }

  trials = min(trials_per_line * start.size, max_lines_solved / start.size)
  var rng = random.new(seed), best = Trial(rounding, start)

  // First wander among lists with no more lengths, whatever their errors, to find ones with fewer.
  var current = best
  for _ in 0..trials / 2 {
    trial = current.vary(rounding, edit rng) else continue
    if trial.score < best.score { best = trial }
    if trial.score.lengths <= current.score.lengths { current = trial }
  }

  // Then give back whatever tolerance wasn't needed for that.
  for _ in 0..trials / 2 {
    trial = best.vary(rounding, edit rng) else continue
    if trial.score < best.score { best = trial }
  }

  best.picks
}
