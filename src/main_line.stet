// Tells the game from its side variations. The game is a chain of diagrams, each of which carries
// on from the last move of the one before.
import ./record { Branch, Position, Record, root }

pub data MainLine {
  branches: List<Size>,
  nodes: Set<Size>,

  // Branches that were taken for variations, but have as good a claim to be the game.
  rivals: List<Size>,
}

pub fn MainLine.includes(self, branch: Branch) -> Bool { @nodes.has(branch.end()) }

pub fn find(record: Record) -> MainLine {
  eligible = eligible_branches(record.branches)
  sequels = sequels_of(record, eligible)

  // How many diagrams are in the longest chain that starts with each one.
  var reach = List.filled(record.branches.size, 0)
  for _, index in reverse eligible {
    reach[index] = 1 + (sequels[index].map(sequel => reach[sequel]).max() else 0)
  }

  var line = MainLine { branches: [], nodes: Set.of([Size(root)]), rivals: [] }
  var claimants = Set<Size>()
  for index, branch in record.branches {
    if is_figure(branch) and not branch.diagram.moves.is_empty() { claimants.add(index) }
  }

  var options = openings(record.branches, eligible)
  while options.min_by(index => (rank(record.branches[index], reach[index]), index))
      is some(chosen) {
    best = rank(record.branches[chosen], reach[chosen])
    claimants.extend(options.filter(index => rank(record.branches[index], reach[index]) == best))
    line.branches.push(chosen)
    line.nodes.extend(record.branches[chosen].path)
    options = sequels[chosen]
  }

  line.rivals = claimants.keys().filter(index => not line.includes(record.branches[index]))
  line
}

fn is_figure(branch: Branch) -> Bool { branch.diagram.heading.kind is :figure }

// The lowest rank wins: a figure, and then the diagram that's carried on furthest.
fn rank(branch: Branch, reach: Int) -> (Bool, Int) { (not is_figure(branch), -reach) }

// Leaves out declared variations, and diagrams that only repeat moves. A repeat that stops short
// would otherwise lead the game into a variation that starts where it stops.
fn eligible_branches(branches: [Branch]) -> List<Size> {
  var eligible = List<Size>(), shown = Set<Size>(), shown_in_figures = Set<Size>()
  for index, branch in branches {
    if branch.diagram.heading.kind is :variation or branch.diagram.moves.is_empty() { continue }
    is_repeat = if is_figure(branch) {
      shown_in_figures.has(branch.end())
    } else {
      shown.has(branch.end())
    }

    if is_repeat { continue }

    // By custom, figures show the game, and diagrams printed after one show what might have been.
    is_aside = branch.diagram.heading.kind is :diagram and not shown_in_figures.is_empty()
    if not is_aside { eligible.push(index) }
    shown.extend(branch.path)
    if is_figure(branch) { shown_in_figures.extend(branch.path) }
  }

  eligible
}

// The game opens with the first diagram that has moves, or else with a figure.
fn openings(branches: [Branch], eligible: [Size]) -> List<Size> {
  from_root = eligible.filter(index => branches[index].path[0] == root)
  from_root.filter(index => index == from_root[0] or is_figure(branches[index]))
}

// For each branch, the later ones that could carry the game on from it.
fn sequels_of(record: Record, eligible: [Size]) -> List<List<Size>> {
  var sequels = List.filled(record.branches.size, List<Size>())
  var ending_at = Map<Size, List<Size>>()
  for index in eligible {
    branch = record.branches[index]
    for played, node in branch.path {
      number = record.number_at(Position { branch: index, played })
      for earlier in ending_at.get(node) else [] {
        if carries_on(record.branches[earlier], branch, number) { sequels[earlier].push(index) }
      }
    }

    ending_at.get_or_insert(branch.end(), []).push(index)
  }

  sequels
}

// `number` is the later diagram's number for the earlier one's last move.
fn carries_on(earlier: Branch, later: Branch, number: Int) -> Bool {
  is_figure(later) or earlier.diagram.moves.last()?.number == number
}
