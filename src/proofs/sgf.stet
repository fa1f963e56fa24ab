// What stays true of the steps that are done and those that are pending, as an outline is made.
part of sgf

// Nesting

// The pending steps, taken from the last, put each node after its parent and close every bracket.
spec fn can_follow(tree: [Node], pending: [Step], open: [Size]) -> Bool {
  step = pending.last() else return open.is_empty()
  rest = pending[..pending.size - 1]
  match step {
    :end_game => open.size > 0 and can_follow(tree, rest, open)
    :close => open.size > 0 and can_follow(tree, rest, but_last(open))
    :write(id) | :open_variation(id) => id < tree.size
      and open.last() == tree[id].parent
      and rest.last() == :close
      and can_follow(
        tree,
        rest[..rest.size - 1],
        if step is :write(_) { but_last(open) } else { open },
      )
  }
}

spec fn is_child(tree: [Node], id: Size, node: Size) -> Bool {
  0 < id < tree.size and tree[id].parent == node
}

spec fn are_variations(tree: [Node], steps: [Step], node: Size) -> Bool {
  steps.size % 2 == 0 and every at, step in steps {
    if at % 2 == 0 {
      step is :close
    } else {
      step is :open_variation(id) and is_child(tree, id, node)
    }
  }
}

spec fn are_branches(tree: [Node], steps: [Step], node: Size) -> Bool {
  (steps is [:write(id)] and is_child(tree, id, node))
    or are_variations(tree, steps, node)
    or (steps.last() == :end_game and are_variations(tree, but_last(steps), node))
}

// What's pending after a step is what was left, and then whatever follows its node.
spec fn added(rest: [Step], pending: [Step]) -> [Step] { pending[min(rest.size, pending.size)..] }

proof fn keeps_nesting(tree: [Node], steps: [Step], rest: [Step], step: Step, pending: [Step]) {
  require is_nested(tree, steps) and can_follow(tree, rest + [step], open_branches(steps))
  require pending == rest + added(rest, pending)
  require if node_of(step) is some(node) {
    are_branches(tree, added(rest, pending), node)
  } else {
    pending == rest
  }

  claim is_nested(tree, steps + [step]) and can_follow(tree, pending, open_branches(steps + [step]))
}

// Each node once

spec fn names_children(tree: [Node], steps: [Step], node: Size) -> Bool {
  every id: Size {
    times_written(steps, id) == if is_child(tree, id, node) { 1 } else { 0 }
  }
}

// A node is written or pending as often as its parent has been written.
spec fn are_all_due(tree: [Node], steps: [Step], pending: [Step]) -> Bool {
  every id in 0..tree.size {
    times_written(steps, id) + times_written(pending, id)
      == if id == root { 1 } else { times_written(steps, tree[id].parent) }
  }
}

proof fn keeps_all_due(tree: [Node], steps: [Step], rest: [Step], step: Step, pending: [Step]) {
  require tree.size <= 1 << 48
    and are_all_due(tree, steps, rest + [step])
    and pending == rest + added(rest, pending)
  require if node_of(step) is some(node) {
    names_children(tree, added(rest, pending), node)
  } else {
    pending == rest
  }

  claim are_all_due(tree, steps + [step], pending)
}

proof fn written_once(tree: [Node], steps: [Step], id: Int) {
  require is_tree(tree) and are_all_due(tree, steps, []) and 0 <= id < tree.size
  claim times_written(steps, id) == 1
  decreases id

  if id != root { written_once(tree, steps, tree[id].parent) }
}

// The game first

// If the game goes on from the node, its next move comes next. If not, the branch ends.
spec fn leads_with_game(tree: [Node], game: Set<Size>, steps: [Step], node: Size) -> Bool {
  if steps.last() is some(step) and node_of(step) is some(id) {
    game.has(id) and is_child(tree, id, node)
  } else {
    every id in game { not is_child(tree, id, node) }
  }
}

// All the steps so far are the game's, and its next node is due unless it has no more.
spec fn is_in_game(steps: [Step], pending: [Step], game: Set<Size>) -> Bool {
  pending.last() is some(step)
    and (if node_of(step) is some(next) {
      game.has(next) and pending.size > 1 and pending[pending.size - 2] is :close
    })
    and (every done in steps { node_of(done) is some(id) and game.has(id) })
    and every id in game {
      (node_of(step) is some(next) and id >= next) or any done in steps { node_of(done) == id }
    }
}

proof fn keeps_game_first(
  tree: [Node],
  game: Set<Size>,
  steps: [Step],
  rest: [Step],
  step: Step,
  pending: [Step],
  end: Int,
) {
  require is_tree(tree) and is_one_line(tree, game) and pending == rest + added(rest, pending)
  require opens_with(steps, game, end) or is_in_game(steps, rest + [step], game)
  require if node_of(step) is some(node) and game.has(node) {
    are_branches(tree, added(rest, pending), node)
      and leads_with_game(tree, game, added(rest, pending), node)
  }

  claim if opens_with(steps, game, end) {
    opens_with(steps + [step], game, end)
  } else if node_of(step) is none {
    opens_with(steps + [step], game, steps.size)
  } else {
    is_in_game(steps + [step], pending, game)
  }

  if not opens_with(steps, game, end) and node_of(step) is some(node) {
    prove every id in game {
      if id > node {
        any child in game { child <= id and is_child(tree, child, node) }
      }
    } by {
      has_next_move(tree, game, node, id)
    }
  }
}

proof fn has_next_move(tree: [Node], game: Set<Size>, node: Size, later: Size) {
  require is_tree(tree)
    and is_one_line(tree, game)
    and game.has(node)
    and game.has(later)
    and node < later
  claim any child in game { child <= later and is_child(tree, child, node) }
  decreases later

  skips_none(tree, game, node, later)
  if node < tree[later].parent { has_next_move(tree, game, node, tree[later].parent) }
}

// No node of a line lies between another and its parent.
proof fn skips_none(tree: [Node], game: Set<Size>, a: Size, b: Size) {
  require is_tree(tree) and is_one_line(tree, game) and game.has(a) and game.has(b) and a < b
  claim a <= tree[b].parent
  decreases a + b

  if tree[b].parent < a {
    skips_none(tree, game, tree[b].parent, a)
    skips_none(tree, game, tree[a].parent, b)
  }
}

// The game alone

// The steps write the game's nodes below `end` and no others, and the last of those is still open.
spec fn lists_game(tree: [Node], game: Set<Size>, steps: [Step], end: Int) -> Bool {
  (every step in steps { step is :write(id) and game.has(id) })
    and (every id in game {
      times_written(steps, id) == if id < end { 1 } else { 0 }
    })
    and is_nested(tree, steps)
    and open_branches(steps) is [tip]
    and game.has(tip)
    and (tip < end or tip == root)
    and every id in game { id <= tip or id >= end }
}

proof fn keeps_listing(tree: [Node], game: Set<Size>, steps: [Step], id: Size) {
  require is_tree(tree) and is_one_line(tree, game) and lists_game(tree, game, steps, id)
  claim lists_game(tree, game, if game.has(id) { steps + [:write(id)] } else { steps }, id + 1)

  tip = open_branches(steps)[0]
  if game.has(id) and tip < id { skips_none(tree, game, tip, id) }
}
