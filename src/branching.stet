// Works out how a design's rows hang together, and refuses a tree that makes no sense.
import ./entry { Entry }

// For each entry, the position of the one that it hangs on.
pub fn find_parents(entries: [Entry]) -> List<Size?> {
  claim if succeeds { entries.all_distinct(entry => entry.row.name) }
  claim if succeeds {
    result.size == entries.size and every at, entry in entries {
      if result[at] is some(parent) {
        parent < entries.size and entry.row.parent == entries[parent].row.name
      } else {
        entry.row.parent is none
      }
    }
  }

  var positions = Map<Text, Size>()
  for at, entry in entries {
    invariant every before in 0..at { positions.get(entries[before].row.name) == before }
    invariant every name, before in positions { before < at and entries[before].row.name == name }

    name = entry.row.name
    if name.is_empty() { fail entry.error("the name is missing") }
    if positions.has(name) { fail entry.error("{name} has a second row") }

    positions[name] = at
  }

  var parents = List<Size?>()
  for entry in entries {
    if entry.row.parent is some(name) {
      parents.push(positions.get(name) else fail entry.error("no row is named {name}"))
    } else {
      parents.push(none)
    }
  }

  parents
}

// These positions all have this parent, and fall without repeats to no less than `lowest`.
spec fn are_hanging_on(parents: [Size?], parent: Int?, positions: [Size], lowest: Int) -> Bool {
  (every at in positions { 0 <= lowest <= at < parents.size and parents[at] == parent })
    and positions.all_distinct(at => at)
}

// Lists the positions branch by branch, with parents first and otherwise in the file's order.
pub fn branch_order(entries: [Entry], parents: [Size?]) -> List<Size> {
  claim if succeeds {
    result.all_distinct(at => at)
      and (every at in result { at < parents.size })
      and every at in 0..parents.size { result.has(at) }
  }

  var children = List.filled(parents.size, List<Size>()), waiting = List<Size>()
  for at in reverse 0..parents.size {
    invariant are_hanging_on(parents, none, waiting, at)
    invariant every up in 0..children.size { are_hanging_on(parents, up, children[up], at) }

    if parents[at] is some(parent) { children[parent].push(at) } else { waiting.push(at) }
  }

  var order = List<Size>(), is_reached = List.filled(parents.size, false)
  while waiting.pop() is some(at) {
    invariant order.all_distinct(each => each) and waiting.all_distinct(each => each)
    invariant every each in 0..parents.size { is_reached[each] == order.has(each) }
    invariant every each in order {
      each < parents.size and (parents[each] is not some(up) or order.has(up))
    }

    invariant every each in waiting {
      each < parents.size
        and not is_reached[each]
        and (parents[each] is not some(up) or order.has(up))
    }

    order.push(at)
    is_reached[at] = true
    waiting.extend(children[at])
  }

  if is_reached.find(false) is some(at) {
    entry = entries[at]
    fail entry.error("{entry.row.name} doesn't lead to the harness, as its parents form a loop")
  }

  order
}

// A tolerance on the wrong kind of row is usually a mistyped parent, so neither mistake is let by.
pub fn check_tolerances(entries: [Entry], parents: [Size?]) {
  claim succeeds == every at, entry in entries {
    (entry.row.tolerance is none) == any parent in parents { parent == at }
  }

  carriers = Set.of(parents.filter_map(parent => parent))
  for at, entry in entries {
    name = entry.row.name
    if carriers.has(at) and entry.row.tolerance is not none {
      fail entry.error("{name} has a tolerance, but it carries other lines and isn't at the wing")
    }

    if not carriers.has(at) and entry.row.tolerance is none {
      fail entry.error("{name} carries no other line, so it ends at the wing and needs a tolerance")
    }
  }
}

// Nothing would say which of the two parents a single line hangs on, and the other would carry less
// or nothing. If `no` was a slip, one side of the wing would be left without a line.
pub fn check_mirrors(entries: [Entry], parents: [Size?]) {
  claim succeeds == every at, entry in entries {
    if parents.get(at) is some(some(parent))
        and parent < entries.size
        and entries[parent].row.mirrored is :yes {
      entry.row.mirrored is :yes
    }
  }

  for at, entry in entries {
    parent = entries[parents[at] else continue].row
    if parent.mirrored is :yes and entry.row.mirrored is :no {
      fail entry.error("{entry.row.name} has to be mirrored, as it hangs on the pair {parent.name}")
    }
  }
}
