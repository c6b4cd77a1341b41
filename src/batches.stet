// Finds the batches that a list of cuts makes. A batch is the lines of one material and one length,
// and it's *free* if it holds a free line, which is one with no fixed cut.
import ./rounding { Rounding }

// Each of these items once.
pub spec fn distinct<T: Equal + Exact>(items: [T]) -> [T] {
  claim result.all_distinct(item => item)
  claim every item in items { result.has(item) }
  claim every item in result { items.has(item) }

  last = items.last() else return []
  before = distinct(items[..items.size - 1])
  if before.has(last) { before } else { before + [last] }
}

// A batch's key holds its material and its length in one number, since sorting pairs makes the
// search half as slow again. Materials can't share a key, as this constant is more than
// `most_steps_in_a_cut` in rounding.stet.
pub const keys_per_material = 1 << 32

fn batch_key(material: Size, length: Int) -> Int { material * keys_per_material + length }

pub spec fn batch_keys(materials: [Size], picks: [Int]) -> [Int] {
  lines = range_list(0, min(materials.size, picks.size))
  lines.map(at => materials[at] * keys_per_material + picks[at])
}

// The keys of all the batches, and of just the free ones. Each list is in rising order.
pub data Batches { all: List<Int>, free: List<Int> }

// The `known` keys, and those of the batches that hold any of these lines, in rising order.
fn with_batches(known: [Int], lines: [Size], materials: [Size], picks: [Int]) -> List<Int> {
  proved require known.all_distinct(key => key)
  proved require every at in lines { at < min(materials.size, picks.size) }
  claim result.all_distinct(key => key)
  claim every key: Int {
    result.has(key)
      == (known.has(key) or any at in lines { key == batch_keys(materials, picks)[at] })
  }

  if lines.is_empty() { return known }

  var keys = lines.map(at => batch_key(materials[at], picks[at]))
  keys.extend(known)
  keys.sort()
  keys.dedup()
  keys
}

pub fn Batches.new(rounding: Rounding, picks: [Int]) -> Batches {
  require rounding.materials.size == picks.size
  proved require rounding.lists_every_line()
  claim result.all.size == distinct(batch_keys(rounding.materials, picks)).size

  free = with_batches([], rounding.free_lines, rounding.materials, picks)
  all = with_batches(free, rounding.fixed_lines, rounding.materials, picks)
  proof pigeonhole(all, key => key, distinct(batch_keys(rounding.materials, picks)))
  proof pigeonhole(distinct(batch_keys(rounding.materials, picks)), key => key, all)

  Batches { all, free }
}

// The first length that this material has among `keys` beyond `length`, going up if `direction` is
// 1, or down if it's -1.
pub fn next_length(keys: [Int], material: Size, length: Int, direction: Int) -> Int? {
  key = batch_key(material, length)
  next = try if direction > 0 {
    keys.get(keys.partition_point(other => other <= key))
  } else {
    keys.get(keys.partition_point(other => other < key) - 1)
  }

  if next / keys_per_material == material { next % keys_per_material } else { none }
}
