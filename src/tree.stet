// The shape of a line system: a forest whose nodes are numbered so that parents come first. So a
// forward loop runs from the harness to the wing, and a reverse loop runs back.

pub data Tree { parents: List<Size?> }
  where every node in 0..parents.size {
    if parents[node] is some(parent) { parent < node }
  }

// For each node, adds up the values on the path from its root to it.
pub fn Tree.path_sums(self, values: [Int]) -> List<Int> {
  require values.size == @parents.size

  var sums = List<Int>()
  for node, value in values {
    sums.push(value + if @parents[node] is some(parent) { sums[parent] } else { 0 })
  }

  sums
}

// The nodes from the root to this one.
pub fn Tree.path_to(self, node: Size) -> List<Size> {
  var path: List<Size> = [node]
  while @parents[path[path.size - 1]] is some(parent) { path.push(parent) }
  path.reversed()
}

expect Tree { parents: [none, 0, 0, 2] }.path_to(3) == [0, 2, 3]

expect Tree { parents: [none, 0, 1, 0, none] }.path_sums([1, 20, 300, 4000, 5])
  == [1, 21, 321, 4001, 5]
