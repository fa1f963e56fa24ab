// Builds one record from a newsletter's diagrams, and keeps what became of each.
import ./board { Board, BoardSize, max_size }
import ./diagram { Diagram }
import ./matching { NearMiss, are_all_fits }
import ./newsletter { Item }
import ./placement
import ./record { Fit, Record }

const usual_size = 19

pub type Outcome =
  | attached(branch: Size)
  | unreadable(Text)
  | off_board
  | several_fits(List<Fit>)
  | out_of_sequence(List<Fit>)  // Its stones match only where its numbers or heading rule it out.
  | no_fit(NearMiss?)

pub data Entry { name: Text, line: Int, outcome: Outcome }
pub data Recovery { record: Record, entries: List<Entry> }
pub data NoRecord { reason: Text }

pub fn recover(items: [Item], size: BoardSize?) -> Recovery {
  // Every item gets an entry, and the record has just the diagrams that are said to be attached.
  claim if succeeds { accounts_for(items, result.entries, result.record) }
  claim if succeeds { knows_lost_figures(items, result.entries, result.record) }

  first = items.first() else fail NoRecord { reason: "no diagrams were found" }
  var record = start_record(first, size else board_size(items))
  var entries: List<Entry> = [Entry { name: first.name, line: first.line, outcome: :attached(0) }]
  var has_lost_figure = false
  for index, item in items[1..] {
    invariant accounts_for(items[..index + 1], entries, record)
    invariant has_lost_figure == loses_figure(items, entries, index + 1)
    invariant knows_lost_figures(items, entries, record)

    outcome: Outcome = match item.content {
      :diagram(diagram) => add_diagram(edit record, diagram, has_lost_figure)
      :unreadable(reason) => :unreadable(reason)
    }

    has_no_moves = item.content is :diagram(diagram) and diagram.moves.is_empty()
    if item.kind is :figure and outcome is not :attached(_) and not has_no_moves {
      has_lost_figure = true
    }

    entries.push(Entry { name: item.name, line: item.line, outcome })
  }

  Recovery { record, entries }
}

spec fn accounts_for(items: [Item], entries: [Entry], record: Record) -> Bool {
  entries.size == items.size
    and (every index, entry in entries { describes(entry, items[index], record) })
    and every branch in 0..record.branches.size {
      any entry in entries { entry.outcome is :attached(index) and index == branch }
    }
}

spec fn describes(entry: Entry, item: Item, record: Record) -> Bool {
  entry.name == item.name
    and entry.line == item.line
    and if entry.outcome is :attached(index) {
      record.branches.get(index) is some(branch)
        and item.content is :diagram(diagram)
        and branch.diagram == diagram
    }
}

// One of the first `count` items is a figure that's left out, and that has moves or can't be read.
spec fn loses_figure(items: [Item], entries: [Entry], count: Int) -> Bool {
  any index in 0..count {
    items.get(index) is some(item)
      and item.kind is :figure
      and entries.get(index) is some(entry)
      and entry.outcome is not :attached(_)
      and if item.content is :diagram(diagram) { diagram.moves.size > 0 }
  }
}

spec fn knows_lost_figures(items: [Item], entries: [Entry], record: Record) -> Bool {
  every index, entry in entries {
    if entry.outcome is :attached(branch) {
      record.branches.get(branch)?.follows_lost_figure == loses_figure(items, entries, index)
    }
  }
}

fn no_record(item: Item, reason: Str) -> NoRecord {
  NoRecord { reason: "{item.name} (line {item.line}): {reason}" }
}

// Takes the likeliest size that gives the first diagram one place, since there's no record without
// it.
fn board_size(items: [Item]) -> BoardSize {
  :diagram(first) = items[0].content else return usual_size
  if placement.size_shown(first.grid.frame) is some(size) {
    return BoardSize.of(size)
      else fail no_record(items[0], "a board has from 1 to {max_size} lines")
  }

  frames = items.filter_map(item => if item.content is :diagram(diagram) {
    diagram.grid.frame
  } else {
    none
  })

  shown = frames.filter_map(frame => BoardSize.of(try placement.size_shown(frame)))
  suggested = Set.of(frames.filter_map(frame => placement.size_suggested(frame))).keys()
  suits_all =
    suggested.filter(size => frames.all(frame => not placement.origins(frame, size).is_empty()))
  sizes = shown + suits_all + [BoardSize(usual_size)] + suggested
  sizes.first_where(size => placement.origins(first.grid.frame, size).size == 1) else usual_size
}

// The first diagram can't be left out, or the next one would pass for the opening position.
fn start_record(item: Item, size: BoardSize) -> Record {
  diagram = match item.content {
    :diagram(readable) => readable
    :unreadable(reason) => fail no_record(item, reason)
  }

  match placement.origins(diagram.grid.frame, size) {
    [origin] => Record(Board(size), diagram, origin)
    [] => fail no_record(item, "it doesn't fit a {size}x{size} board")
    else => fail no_record(item, "the first diagram needs edges or coordinates to place it")
  }
}

fn add_diagram(edit record: Record, diagram: Diagram, follows_lost_figure: Bool) -> Outcome {
  spec before = old record

  // It's attached only where it fits, and only if no other position or place fits as plainly.
  claim if result is :attached(index) {
    index == before.branches.size
      and record.branches.get(index) is some(branch)
      and branch.diagram == diagram
      and branch.follows_lost_figure == follows_lost_figure
      and branch.parent is some(position)
      and are_all_fits(before, diagram, [Fit { position, origin: branch.origin }])
  }

  claim if result is :several_fits(listed) {
    listed.size > 1 and are_all_fits(before, diagram, listed)
  }

  claim result is :attached(_) | :several_fits(_) or are_all_fits(before, diagram, [])
  claim result is :attached(_) or identical(record, old record)
  claim if result is :attached(_) { record.branches.size == before.branches.size + 1 }
  claim every index, branch in before.branches { record.branches.get(index) == branch }

  fits = matching.fits_of(record, diagram)
  if fits.size > 1 { return :several_fits(fits) }
  if fits is [only] {
    record.attach(diagram, only, follows_lost_figure)
    return :attached(record.branches.size - 1)
  }

  origins = placement.origins(diagram.grid.frame, record.opening().size)
  if origins.is_empty() { return :off_board }

  elsewhere = matching.fits_anywhere(record, diagram, origins)
  if not elsewhere.is_empty() { return :out_of_sequence(elsewhere) }
  positions = matching.candidates(record, diagram)
  :no_fit(matching.nearest(record, diagram.grid.clues, positions, origins))
}
