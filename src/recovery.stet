// Builds one record from a newsletter's diagrams, and keeps what became of each.
import ./board { Board, BoardSize, Point, max_size }
import ./diagram { Diagram }
import ./grid { Frame }
import ./matching { NearMiss, are_all_fits }
import ./newsletter { Item }
import ./placement
import ./record { Fit, Record }

const usual_size = 19

pub type Outcome =
  | attached(branch: Size)
  | unreadable(Text)
  | unplaced(Text)  // It's above the first figure, and has no one place on a board.
  | off_board
  | several_fits(List<Fit>)
  | out_of_sequence(List<Fit>)  // Its stones match only where its numbers or heading rule it out.
  | no_fit(NearMiss?)

pub data Entry { name: Text, line: Int, outcome: Outcome }
pub data Recovery { record: Record, entries: List<Entry> }
pub data NoRecord { reason: Text }
data Unplaced { reason: Text }

pub fn recover(items: [Item], size: BoardSize?) -> Recovery {
  // Every item gets an entry, and the record has just the diagrams that are said to be attached.
  claim if succeeds { accounts_for(items, result.entries, result.record) }
  claim if succeeds { knows_lost_figures(items, result.entries, result.record) }

  // The record begins at the first item, or else at a figure with no heading above it.
  claim if succeeds {
    any start, entry in result.entries { entry.outcome == :attached(0) and may_begin(items, start) }
  }

  var entries = leading_tables(items, size)
  start = entries.size
  first = items.get(start) else fail NoRecord { reason: "no diagrams were found" }
  var record = start_record(first, size, likely_sizes(items[start..]))
  entries.push(Entry { name: first.name, line: first.line, outcome: :attached(0) })
  var has_lost_figure = false
  for index, item in items[start + 1..] {
    // The claims hold of the items so far, which include the tables that were skipped.
    invariant accounts_for(items[..start + index + 1], entries, record)
    invariant has_lost_figure == loses_figure(items, entries, start + index + 1)
    invariant knows_lost_figures(items, entries, record)  // Each branch keeps the flag as it was.

    outcome: Outcome = match item.content {
      :diagram(diagram) => add_diagram(edit record, diagram, has_lost_figure)
      :unreadable(reason) => :unreadable(reason)
    }

    has_no_moves = item.content is :diagram(diagram) and diagram.moves.is_empty()
    if item.kind is :figure and outcome is not :attached(_) and not has_no_moves {
      has_lost_figure = true
    }

    entries.push(Entry { name: item.name, line: item.line, outcome })
  }

  Recovery { record, entries }
}

spec fn may_begin(items: [Item], start: Int) -> Bool {
  start == 0
    or (items.get(start)?.kind == :figure and every index in 0..start {
      not items[index].has_heading and items[index].kind != :figure
    })
}

spec fn accounts_for(items: [Item], entries: [Entry], record: Record) -> Bool {
  entries.size == items.size
    and (every index, entry in entries { describes(entry, items[index], record) })
    and every branch in 0..record.branches.size {
      any entry in entries { entry.outcome is :attached(index) and index == branch }
    }
}

spec fn describes(entry: Entry, item: Item, record: Record) -> Bool {
  entry.name == item.name
    and entry.line == item.line
    and if entry.outcome is :attached(index) {
      record.branches.get(index) is some(branch)
        and item.content is :diagram(diagram)
        and branch.diagram == diagram
    }
}

// One of the first `count` items is a figure that's left out, and that has moves or can't be read.
spec fn loses_figure(items: [Item], entries: [Entry], count: Int) -> Bool {
  any index in 0..count {
    items.get(index) is some(item)
      and item.kind is :figure
      and entries.get(index) is some(entry)
      and entry.outcome is not :attached(_)
      and if item.content is :diagram(diagram) { diagram.moves.size > 0 }
  }
}

spec fn knows_lost_figures(items: [Item], entries: [Entry], record: Record) -> Bool {
  every index, entry in entries {
    if entry.outcome is :attached(branch) {
      record.branches.get(branch)?.follows_lost_figure == loses_figure(items, entries, index)
    }
  }
}

fn no_record(item: Item, reason: Str) -> NoRecord {
  NoRecord { reason: "{item.name} (line {item.line}): {reason}" }
}

// Returns an entry for each item above the first figure, if they're all grids with no heading that
// can't be read or placed. Otherwise none is skipped, since the game may begin with one of them.
fn leading_tables(items: [Item], size: BoardSize?) -> List<Entry> {
  claim may_begin(items, result.size)
  claim every index, entry in result {
    entry.name == items[index].name
      and entry.line == items[index].line
      and entry.outcome is not :attached(_)
  }

  figure = items.find_where(item => item.kind is :figure) else return []
  likely = likely_sizes(items)
  var entries = List<Entry>()
  for item in items[..figure] {
    if item.has_heading { return [] }
    outcome = obstacle(item, size, likely) else return []
    entries.push(Entry { name: item.name, line: item.line, outcome })
  }

  entries
}

// Returns why the item couldn't be the first diagram.
fn obstacle(item: Item, size: BoardSize?, likely: [BoardSize]) -> Outcome? {
  match item.content {
    :unreadable(reason) => :unreadable(reason)
    :diagram(diagram) => {
      _ = place_first(diagram.grid.frame, size, likely) catch e { return :unplaced(e.reason) }
      none
    }
  }
}

// The sizes that the board may have, with the likeliest first.
fn likely_sizes(items: [Item]) -> List<BoardSize> {
  frames = items.filter_map(item => if item.content is :diagram(diagram) {
    diagram.grid.frame
  } else {
    none
  })

  shown = frames.filter_map(frame => BoardSize.of(try placement.size_shown(frame)))
  suggested = Set.of(frames.filter_map(frame => placement.size_suggested(frame))).keys()
  suits_all =
    suggested.filter(size => frames.all(frame => not placement.origins(frame, size).is_empty()))
  Set.of(shown + suits_all + [BoardSize(usual_size)] + suggested).keys()
}

// Takes the likeliest size that gives the first diagram one place, since there's no record without
// it.
fn board_size(first: Frame, likely: [BoardSize]) -> BoardSize {
  if placement.size_shown(first) is some(size) {
    return BoardSize.of(size)
      else fail Unplaced { reason: "a board has from 1 to {max_size} lines" }
  }

  likely.first_where(size => placement.origins(first, size).size == 1) else usual_size
}

// Returns the board's size, and the point at the first diagram's top left.
fn place_first(frame: Frame, given: BoardSize?, likely: [BoardSize]) -> (BoardSize, Point) {
  size = given else board_size(frame, likely)
  match placement.origins(frame, size) {
    [origin] => (size, origin)
    [] => fail Unplaced { reason: "it doesn't fit a {size}x{size} board" }
    else => fail Unplaced { reason: "the first diagram needs edges or coordinates to place it" }
  }
}

// The first diagram can't be left out, or the next one would pass for the opening position.
fn start_record(item: Item, given: BoardSize?, likely: [BoardSize]) -> Record {
  claim if succeeds {
    result.branches is [only]
      and item.content == :diagram(only.diagram)
      and not only.follows_lost_figure
  }

  diagram = match item.content {
    :diagram(readable) => readable
    :unreadable(reason) => fail no_record(item, reason)
  }

  (size, origin) = place_first(diagram.grid.frame, given, likely) catch e {
    fail no_record(item, e.reason)
  }

  Record(Board(size), diagram, origin)
}

fn add_diagram(edit record: Record, diagram: Diagram, follows_lost_figure: Bool) -> Outcome {
  spec before = old record

  // It's attached only where it fits, and only if no other position or place fits as plainly.
  claim if result is :attached(index) {
    index == before.branches.size
      and record.branches.get(index) is some(branch)
      and branch.diagram == diagram
      and branch.follows_lost_figure == follows_lost_figure
      and branch.parent is some(position)
      and are_all_fits(before, diagram, [Fit { position, origin: branch.origin }])
  }

  claim if result is :several_fits(listed) {
    listed.size > 1 and are_all_fits(before, diagram, listed)
  }

  claim result is :attached(_) | :several_fits(_) or are_all_fits(before, diagram, [])
  claim result is :attached(_) or identical(record, old record)
  claim if result is :attached(_) { record.branches.size == before.branches.size + 1 }
  claim every index, branch in before.branches { record.branches.get(index) == branch }

  fits = matching.fits_of(record, diagram)
  if fits.size > 1 { return :several_fits(fits) }
  if fits is [only] {
    record.attach(diagram, only, follows_lost_figure)
    return :attached(record.branches.size - 1)
  }

  origins = placement.origins(diagram.grid.frame, record.opening().size)
  if origins.is_empty() { return :off_board }

  elsewhere = matching.fits_anywhere(record, diagram, origins)
  if not elsewhere.is_empty() { return :out_of_sequence(elsewhere) }
  positions = matching.candidates(record, diagram)
  :no_fit(matching.nearest(record, diagram.grid.clues, positions, origins))
}
