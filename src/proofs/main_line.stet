// What the steps of finding the main line keep true.
part of main_line

spec fn is_rising(indexes: [Size]) -> Bool {
  every later in 0..indexes.size {
    every earlier in 0..later { indexes[earlier] < indexes[later] }
  }
}

// Of the first `count` branches, the list has only linked ones, and each with a new move that opens
// the game or goes on from one in the list.
spec fn are_eligible(branches: [Branch], eligible: [Size], count: Int) -> Bool {
  (every index in eligible {
    index < count and may_be_game(branches, index) and is_linked(branches, index)
  })
    and every index in 0..count {
      if may_be_game(branches, index)
          and is_new(branches, index)
          and (starts_at_root(branches, index)
            or any earlier in eligible { continues(branches, earlier, index) }) {
        eligible.has(index)
      }
    }
}

spec fn are_openings(branches: [Branch], eligible: [Size], options: [Size]) -> Bool {
  (every index in options { eligible.has(index) and starts_at_root(branches, index) })
    and every index in eligible { options.size > 0 or not starts_at_root(branches, index) }
}

spec fn starts_at_root(branches: [Branch], index: Size) -> Bool {
  branches.get(index) is some(branch) and branch.path.first() == root
}

spec fn are_sequels(branches: [Branch], eligible: [Size], earlier: Size, options: [Size]) -> Bool {
  every later: Size {
    options.has(later) == (eligible.has(later) and continues(branches, earlier, later))
  }
}

// The map lists each of the known branches under its last node, and has no others.
spec fn indexes_ends(branches: [Branch], known: [Size], ending_at: Map<Size, List<Size>>) -> Bool {
  every node: Size {
    every index: Size {
      (ending_at.get(node) is some(listed) and listed.has(index))
        == (known.has(index) and branches.get(index) is some(branch) and branch.path.last() == node)
    }
  }
}

// A child comes after its parent, so a line's last node is its greatest.
spec fn ends_at(nodes: Set<Size>, tip: Size) -> Bool {
  nodes.has(tip) and every id in nodes { id <= tip }
}

// A path through a line's last node makes a longer line.
proof fn extend_line(tree: [Node], line: Set<Size>, tip: Size, path: [Size], longer: Set<Size>) {
  require is_tree(tree) and is_line(tree, path) and path.has(tip)
  require is_one_line(tree, line) and ends_at(line, tip)
  require every id: Size { longer.has(id) == (line.has(id) or path.has(id)) }
  claim is_one_line(tree, longer) and ends_at(longer, path[path.size - 1])

  prove every at in 1..path.size {
    tree[path[at]].parent == path[at - 1] and path[at - 1] < path[at]
  }

  path_rises(path)
  if path.find(tip) is some(joint) {
    prove every at in 0..=joint { line.has(path[at]) }

    prove every id in longer {
      line.has(id) or any at in joint + 1..path.size { path[at] == id }
    }

    prove every id in longer { id < tree.size and longer.has(tree[id].parent) }
  }
}

proof fn path_rises(path: [Size]) {
  require every at in 1..path.size { path[at - 1] < path[at] }
  claim is_rising(path)

  if path.size > 1 { path_rises(path[..path.size - 1]) }
}
