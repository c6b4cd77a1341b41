// The lemmas behind the claims of `Plan.new`.
part of plan

proof fn as_many_when_renamed<A: Equal + Exact, B: Equal + Exact>(items: [A], renamed: [B]) {
  require items.size == renamed.size
  require every a in 0..items.size {
    every b in 0..items.size { (items[a] == items[b]) == (renamed[a] == renamed[b]) }
  }

  decreases items.size
  claim distinct(items).size == distinct(renamed).size

  if items.size > 0 {
    as_many_when_renamed(items[..items.size - 1], renamed[..items.size - 1])
  }
}

// Sharing counts the batches right, though it knows materials by number and lengths in steps.
// `lengths` may be in any unit, and `step` is how many of those make a step.
proof fn counts_batches(
  design: Design,
  materials: [Size],
  picks: [Int],
  lengths: [Int],
  step: Int,
) {
  require are_material_numbers(design, materials), picks.size == materials.size
  require every pick in picks { 0 <= pick < keys_per_material }
  require step > 0, lengths.size == picks.size
  require every at, length in lengths { length == picks[at] * step }
  claim batch_count(design, lengths) == distinct(batch_keys(materials, picks)).size

  as_many_when_renamed(
    batch_keys(materials, picks),
    range_list(0, picks.size).map(at => (design.lines[at].material, lengths[at])),
  )
}

// A branch that's blocked without some of its smaller ones is blocked with them too.
proof fn smallest_are_blocked(design: Design, step: Length, limits: Limits, nodes: [Size]) {
  require design.are_smallest_blocked(step, limits, nodes)
  require every start in nodes { start < design.lines.size }
  claim every start in nodes { design.is_blocked(step, limits, start, []) }

  claim if limits is :usual {
    every start in nodes { design.needs_lifted_limits(step, start) }
  }
}
