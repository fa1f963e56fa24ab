// Tells the game from its side variations. The game is a chain of diagrams, each of which carries
// on from the last move of the one before.
part proofs/main_line

import ./record { Branch, Node, Position, Record, is_line, is_tree, root }

pub data MainLine {
  branches: List<Size>,
  nodes: Set<Size>,

  // Branches that were taken for variations, but have as good a claim to be the game.
  rivals: List<Size>,
}

pub fn MainLine.includes(self, branch: Branch) -> Bool { @nodes.has(branch.end()) }

// The nodes lead from the root to one last move, with no gap and no fork.
pub spec fn is_one_line(tree: [Node], nodes: Set<Size>) -> Bool {
  nodes.has(root)
    and (every id in nodes { id < tree.size and nodes.has(tree[id].parent) })
    and every a in nodes {
      every b in nodes {
        a == root or b == root or tree[a].parent != tree[b].parent or a == b
      }
    }
}

spec fn is_figure_with_moves(branch: Branch) -> Bool {
  branch.diagram.heading.kind is :figure and branch.diagram.moves.size > 0
}

// Its heading doesn't mark it as a variation, either outright or as a Diagram after a Figure.
spec fn may_be_game(branches: [Branch], index: Int) -> Bool {
  branches.get(index) is some(branch)
    and branch.diagram.moves.size > 0
    and match branch.diagram.heading.kind {
      :variation => false
      :diagram => not branch.follows_lost_figure
        and every earlier in 0..index { not is_figure_with_moves(branches[earlier]) }
      :figure | :grid => true
    }
}

// The later branch goes on from the earlier one's last move. Only a figure may renumber that move.
spec fn continues(branches: [Branch], earlier: Int, later: Int) -> Bool {
  earlier < later
    and branches.get(earlier) is some(first)
    and branches.get(later) is some(second)
    and any played in 0..second.path.size { joins(first, second, played) }
}

spec fn joins(first: Branch, second: Branch, played: Int) -> Bool {
  first.diagram.moves.last() is some(last)
    and first.path.last() == second.path.get(played)
    and (second.diagram.heading.kind is :figure or numbers(second, played, last.number))
}

spec fn numbers(branch: Branch, played: Int, number: Int) -> Bool {
  if played == 0 {
    branch.diagram.first_number == number + 1
  } else {
    branch.diagram.moves.get(played - 1)?.number == number
  }
}

// Each branch of the chain may be the game, and goes on from the one before it or from the start.
spec fn is_chain(branches: [Branch], chain: [Size]) -> Bool {
  every at, index in chain {
    may_be_game(branches, index)
      and if at == 0 {
        branches[index].path.first() == root
      } else {
        continues(branches, chain[at - 1], index)
      }
  }
}

// The nodes are the root and those of the chain's branches, and no others.
spec fn are_nodes_of(branches: [Branch], chain: [Size], nodes: Set<Size>) -> Bool {
  every id: Size {
    nodes.has(id)
      == (id == root
        or any index in chain { branches.get(index) is some(branch) and branch.path.has(id) })
  }
}

// Some chain leads from the start to this branch.
spec fn is_linked(branches: [Branch], index: Int) -> Bool {
  decreases max(index, 0)

  may_be_game(branches, index)
    and (branches[index].path.first() == root or any earlier in 0..index {
      continues(branches, earlier, index) and is_linked(branches, earlier)
    })
}

// No earlier diagram of any chain has the branch's last move. What a variation shows doesn't count.
spec fn is_new(branches: [Branch], index: Int) -> Bool {
  opaque

  branches.get(index) is some(branch)
    and branch.path.last() is some(end)
    and every earlier in 0..index {
      not (branches[earlier].path.has(end) and is_linked(branches, earlier))
    }
}

pub fn find(record: Record) -> MainLine {
  claim is_one_line(record.nodes, result.nodes)

  // Every move of the game comes from a chain of diagrams, of which none is a variation.
  claim is_chain(record.branches, result.branches)
  claim are_nodes_of(record.branches, result.branches, result.nodes)

  // The game isn't cut short while a diagram with new moves could open it or carry it on.
  claim every index, branch in record.branches {
    if may_be_game(record.branches, index) and is_new(record.branches, index) {
      if result.branches.last() is some(last) {
        not continues(record.branches, last, index)
      } else {
        branch.path[0] != root
      }
    }
  }

  // A figure never drops out of the game unnoticed.
  claim every index, branch in record.branches {
    if is_figure_with_moves(branch) {
      result.nodes.has(branch.path[branch.path.size - 1]) != result.rivals.has(index)
    }
  }

  (eligible, sequels) = chains_of(record)

  // How many diagrams are in the longest chain that starts with each one.
  var reach = List.filled(record.branches.size, 0)
  for _, index in reverse eligible {
    reach[index] = 1 + (sequels[index].map(sequel => reach[sequel]).max() else 0)
  }

  var line = MainLine { branches: [], nodes: Set.of([Size(root)]), rivals: [] }
  var claimants = figures(record.branches)
  var options = openings(record.branches, eligible)
  spec var tip: Size = root
  while options.min_by(index => (rank(record.branches[index], reach[index]), index))
      is some(chosen) {
    invariant is_one_line(record.nodes, line.nodes) and ends_at(line.nodes, tip)
    invariant is_chain(record.branches, line.branches)
    invariant every index in line.branches { eligible.has(index) }
    invariant every index, branch in record.branches {
      if is_figure_with_moves(branch) { claimants.has(index) }
    }

    invariant if line.branches.last() is some(last) {
      record.branches[last].path.last() == tip
        and are_sequels(record.branches, eligible, last, options)
    } else {
      tip == root and are_openings(record.branches, eligible, options)
    }

    best = rank(record.branches[chosen], reach[chosen])
    claimants.extend(options.filter(index => rank(record.branches[index], reach[index]) == best))
    path = record.branches[chosen].path
    spec before = line.nodes
    line.branches.push(chosen)
    line.nodes.extend(path)
    proof extend_line(record.nodes, before, tip, path, line.nodes)
    spec tip = path[path.size - 1]
    options = sequels[chosen]
  }

  line.rivals = claimants.keys().filter(index => not line.includes(record.branches[index]))

  // The claim on figures follows from this, which keeps its proof quick.
  prove every index: Size {
    line.rivals.has(index)
      == (claimants.has(index)
        and record.branches.get(index) is some(branch)
        and not line.nodes.has(branch.path[branch.path.size - 1]))
  }

  line
}

fn figures(branches: [Branch]) -> Set<Size> {
  claim every index, branch in branches { result.has(index) == is_figure_with_moves(branch) }

  var found = Set<Size>()
  for index, branch in branches {
    if is_figure(branch) and not branch.diagram.moves.is_empty() { found.add(index) }
  }

  found
}

fn is_figure(branch: Branch) -> Bool { branch.diagram.heading.kind is :figure }

// The lowest rank wins: a figure, and then the diagram that's carried on furthest.
fn rank(branch: Branch, reach: Int) -> (Bool, Int) { (not is_figure(branch), -reach) }

// Leaves out the diagrams that have no moves, and those whose headings mark them as variations.
fn contenders(branches: [Branch]) -> Set<Size> {
  claim every index: Size { result.has(index) == may_be_game(branches, index) }

  var found = Set<Size>(), has_figure = false
  for index, branch in branches {
    invariant has_figure == any done in 0..index { is_figure_with_moves(branches[done]) }

    kind = branch.diagram.heading.kind
    if kind is :variation or branch.diagram.moves.is_empty() { continue }

    // By custom, figures show the game, and diagrams printed after one show what might have been.
    is_aside = kind is :diagram and (has_figure or branch.follows_lost_figure)
    if not is_aside { found.add(index) }
    if kind is :figure { has_figure = true }
  }

  found
}

// The game opens with the first diagram that has moves, or else with a figure.
fn openings(branches: [Branch], eligible: [Size]) -> List<Size> {
  claim are_openings(branches, eligible, result)

  from_root = eligible.filter(index => branches[index].path[0] == root)
  from_root.filter(index => index == from_root[0] or is_figure(branches[index]))
}

// Returns the branches that some chain leads to, and for each, the later ones that could carry the
// game on from it. A branch that only repeats moves of those is left out, since one that stops
// short would lead the game into a variation that starts where it stops.
fn chains_of(record: Record) -> (List<Size>, List<List<Size>>) {
  claim are_eligible(record.branches, result.0, record.branches.size)
  claim result.1.size == record.branches.size
  claim every earlier in result.0 {
    are_sequels(record.branches, result.0, earlier, result.1[earlier])
  }

  contending = contenders(record.branches)
  var eligible = List<Size>(), sequels = List.filled(record.branches.size, List<Size>())
  var ending_at = Map<Size, List<Size>>(), shown = Set<Size>(), shown_in_figures = Set<Size>()
  for index, branch in record.branches {
    invariant are_eligible(record.branches, eligible, index)
    invariant sequels.size == record.branches.size
    invariant every earlier, later in sequels {
      every sequel in later {
        eligible.has(sequel) and continues(record.branches, earlier, sequel)
      }
    }

    invariant every earlier in eligible {
      every sequel in eligible {
        if continues(record.branches, earlier, sequel) { sequels[earlier].has(sequel) }
      }
    }

    invariant indexes_ends(record.branches, eligible, ending_at)
    invariant every node in shown_in_figures { shown.has(node) }
    invariant every node in shown {
      any done in eligible { record.branches[done].path.has(node) }
    }

    end = branch.end()
    is_repeat = if is_figure(branch) { shown_in_figures.has(end) } else { shown.has(end) }

    // A repeat's last move is in a linked branch, so skipping it can't cut the game short.
    prove if is_repeat { not is_new(record.branches, index) }
    if is_repeat or not contending.has(index) { continue }

    before = continued_by(record, index, ending_at, proof_only(eligible))
    if before.is_empty() and branch.path[0] != root { continue }

    prove is_linked(record.branches, index)
    eligible.push(index)
    add_sequel(edit sequels, before, index)
    ending_at.get_or_insert(end, []).push(index)
    shown.extend(branch.path)
    if is_figure(branch) { shown_in_figures.extend(branch.path) }
  }

  (eligible, sequels)
}

fn add_sequel(edit sequels: List<List<Size>>, branches: [Size], sequel: Size) {
  claim sequels.size == old sequels.size
  claim every index, list in sequels {
    every other: Size {
      list.has(other)
        == ((old sequels)[index].has(other) or (other == sequel and branches.has(index)))
    }
  }

  for index in branches { sequels[index].push(sequel) }
}

// Returns the branches in `ending_at` that this one carries on from.
fn continued_by(
  record: Record,
  index: Size,
  ending_at: Map<Size, List<Size>>,
  known: ProofOnly<List<Size>>,
) -> List<Size> {
  proved require indexes_ends(record.branches, known, ending_at)
  proved require every earlier in known {
    earlier < index and may_be_game(record.branches, earlier)
  }

  claim every earlier: Size {
    result.has(earlier) == (known.has(earlier) and continues(record.branches, earlier, index))
  }

  branch = record.branches[index]
  var found = List<Size>()
  for played, node in branch.path {
    invariant every other: Size {
      found.has(other)
        == (known.has(other)
          and any done in 0..played { joins(record.branches[other], branch, done) })
    }

    number = record.number_at(Position { branch: index, played })
    joined = (ending_at.get(node) else []).filter(
      earlier => carries_on(record.branches[earlier], branch, number)
    )
    prove every other: Size {
      joined.has(other) == (known.has(other) and joins(record.branches[other], branch, played))
    }

    found.extend(joined)
  }

  found
}

// `number` is the later diagram's number for the earlier one's last move.
fn carries_on(earlier: Branch, later: Branch, number: Int) -> Bool {
  is_figure(later) or earlier.diagram.moves.last()?.number == number
}
