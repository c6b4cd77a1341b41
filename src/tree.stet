// The shape of a line system: a forest whose nodes are numbered so that parents come first. So a
// forward loop runs from the harness to the wing, and a reverse loop runs back.

pub data Tree { parents: List<Size?> }
  where every node in 0..parents.size {
    if parents[node] is some(parent) { parent < node }
  }

// The values on the path from a node's root to it, added up.
pub spec fn Tree.path_sum(self, values: [Int], node: Int) -> Int {
  decreases node

  if not 0 <= node < min(@parents.size, values.size) { return 0 }
  values[node] + if @parents[node] is some(parent) { @path_sum(values, parent) } else { 0 }
}

// Whether `node` is in the branch that begins with `start`.
pub spec fn Tree.carries(self, start: Int, node: Int) -> Bool {
  decreases node

  if not 0 <= node < @parents.size { return false }
  node == start or (@parents[node] is some(parent) and @carries(start, parent))
}

// The same, but without the smaller branches that begin with any of `skipped`.
pub spec fn Tree.carries_outside(self, start: Int, node: Int, skipped: [Size]) -> Bool {
  decreases node
  claim if result { start <= node and @carries(start, node) }
  claim if skipped.is_empty() { result == @carries(start, node) }

  if not 0 <= node < @parents.size { return false }
  if node == start { return true }
  not skipped.has(node)
    and @parents[node] is some(parent)
    and @carries_outside(start, parent, skipped)
}

pub proof fn carried_by_parent(tree: Tree, child: Int, node: Int) {
  require 0 <= child < tree.parents.size
  claim if tree.parents[child] is some(parent) and tree.carries(child, node) {
    tree.carries(parent, node)
  }
}

pub fn Tree.path_sums(self, values: [Int]) -> List<Int> {
  require values.size == @parents.size
  claim result.size == values.size
  claim every node in 0..values.size { result[node] == @path_sum(values, node) }

  var sums = List<Int>()
  for node, value in values {
    sums.push(value + if @parents[node] is some(parent) { sums[parent] } else { 0 })
  }

  sums
}

// The node that this one's path begins with.
pub spec fn Tree.root(self, node: Int) -> Int {
  decreases node

  if 0 <= node < @parents.size and @parents[node] is some(parent) { @root(parent) } else { node }
}

pub fn Tree.roots(self) -> List<Size> {
  claim result.size == @parents.size
  claim every node in 0..result.size { result[node] == @root(node) }

  var roots = List<Size>()
  for node, below in @parents {
    roots.push(if below is some(parent) { roots[parent] } else { node })
  }

  roots
}

// The nodes from the root to this one.
pub fn Tree.path_to(self, node: Size) -> List<Size> {
  var path: List<Size> = [node]
  while @parents[path[path.size - 1]] is some(parent) { path.push(parent) }
  path.reversed()
}

expect Tree { parents: [none, none, 0, 1, 2] }.roots() == [0, 1, 0, 1, 0]

expect Tree { parents: [none, 0, 0, 2] }.path_to(3) == [0, 2, 3]

expect Tree { parents: [none, 0, 1, 0, none] }.path_sums([1, 20, 300, 4000, 5])
  == [1, 21, 321, 4001, 5]
