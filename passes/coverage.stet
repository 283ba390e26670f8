// Counts the ranges that cover each point. Adding a range and searching one both take logarithmic
// time, however long it is.

// There's a node for each point. The middle node of a slice is the root of its tree, and the slices
// on either side of that are its subtrees.
pub type Coverage { nodes: List<Node> }

// A point's count is its node's `alone`, plus the `whole` of each tree that it's in.
type Node {
  alone: Int = 0,  // How many ranges were counted for just this point.
  whole: Int = 0,  // How many were counted for all of the tree that it's the root of.
  most: Int = 0,   // The highest count in that tree, leaving out the trees above it.
}

pub fn Coverage.new(size: Size) -> Coverage { Coverage { nodes: List.filled(size, Node {}) } }

// Counts one more range over the points in from..to.
pub fn Coverage.add(edit self, from: Size, to: Size) { add_range(edit @nodes, from, to) }

// Says whether some point in from..to has a count of at least `least`.
pub fn Coverage.reaches(self, from: Size, to: Size, least: Size) -> Bool {
  range_reaches(@nodes, from, to, least)
}

fn most_in(nodes: [Node]) -> Int {
  if nodes.is_empty() { 0 } else { nodes[nodes.size / 2].most }
}

fn add_range(edit nodes: [Node], from: Size, to: Size) {
  decreases nodes.size

  if from >= min(to, nodes.size) { return }

  root = nodes.size / 2
  if from == 0 and to >= nodes.size {
    nodes[root].whole += 1
    nodes[root].most += 1
    return
  }

  add_range(edit nodes[..root], from, to)
  add_range(edit nodes[root + 1..], past(root, from), past(root, to))
  if from <= root < to { nodes[root].alone += 1 }
  below = max(most_in(nodes[..root]), most_in(nodes[root + 1..]))
  nodes[root].most = nodes[root].whole + max(nodes[root].alone, below)
}

fn range_reaches(nodes: [Node], from: Size, to: Size, least: Int) -> Bool {
  decreases nodes.size

  if from >= min(to, nodes.size) or most_in(nodes) < least { return false }
  if from == 0 and to >= nodes.size { return true }

  root = nodes.size / 2
  Node { alone, whole, .. } = nodes[root]
  if least <= whole or (from <= root < to and least - whole <= alone) { return true }
  range_reaches(nodes[..root], from, to, least - whole)
    or range_reaches(nodes[root + 1..], past(root, from), past(root, to), least - whole)
}

// Returns where a range's start or end falls in the subtree after the root.
fn past(root: Size, bound: Size) -> Size { max(bound - root - 1, 0) }
