// Builds one record from a newsletter's diagrams, and keeps what became of each.
import ./board { Board, BoardSize, max_size }
import ./diagram { Diagram }
import ./matching { NearMiss }
import ./newsletter { Item }
import ./placement
import ./record { Fit, Record }

const usual_size = 19

pub type Outcome =
  | attached(branch: Size)
  | unreadable(Text)
  | off_board
  | several_fits(List<Fit>)
  | out_of_sequence(List<Fit>)  // Its stones match only where its numbers or heading rule it out.
  | no_fit(NearMiss?)

pub data Entry { name: Text, line: Int, outcome: Outcome }
pub data Recovery { record: Record, entries: List<Entry> }
pub data NoRecord { reason: Text }

pub fn recover(items: [Item], size: BoardSize?) -> Recovery {
  first = items.first() else fail NoRecord { reason: "no diagrams were found" }
  var record = start_record(first, size else board_size(items))
  var entries: List<Entry> = [Entry { name: first.name, line: first.line, outcome: :attached(0) }]
  for item in items[1..] {
    outcome: Outcome = match item.content {
      :diagram(diagram) => add_diagram(edit record, diagram)
      :unreadable(reason) => :unreadable(reason)
    }

    entries.push(Entry { name: item.name, line: item.line, outcome })
  }

  Recovery { record, entries }
}

fn no_record(item: Item, reason: Str) -> NoRecord {
  NoRecord { reason: "{item.name} (line {item.line}): {reason}" }
}

fn board_size(items: [Item]) -> BoardSize {
  for item in items {
    :diagram(diagram) = item.content else continue
    shown = placement.size_shown(diagram.grid.frame) else continue
    return BoardSize.of(shown) else fail no_record(item, "a board has from 1 to {max_size} lines")
  }

  usual_size
}

// The first diagram can't be left out, or the next one would pass for the opening position.
fn start_record(item: Item, size: BoardSize) -> Record {
  diagram = match item.content {
    :diagram(readable) => readable
    :unreadable(reason) => fail no_record(item, reason)
  }

  match placement.origins(diagram.grid.frame, size) {
    [origin] => Record(Board(size), diagram, origin)
    [] => fail no_record(item, "it doesn't fit a {size}x{size} board")
    else => fail no_record(item, "the first diagram needs edges or coordinates to place it")
  }
}

fn add_diagram(edit record: Record, diagram: Diagram) -> Outcome {
  spec before = old record
  spec places = placement.origins(diagram.grid.frame, before.opening().size)
  spec found = matching.best_fits(before, diagram, matching.candidates(before, diagram), places)
  claim (result is :attached(_)) == (found.size == 1)
  claim if found.size > 1 { result is :several_fits(listed) and listed == found }
  claim result is :attached(_) or identical(record, old record)

  origins = placement.origins(diagram.grid.frame, record.opening().size)
  if origins.is_empty() { return :off_board }

  positions = matching.candidates(record, diagram)
  fits = matching.best_fits(record, diagram, positions, origins)
  if fits.size > 1 { return :several_fits(fits) }
  if fits is [only] {
    record.attach(diagram, only)
    return :attached(record.branches.size - 1)
  }

  elsewhere = matching.fits_anywhere(record, diagram, origins)
  if not elsewhere.is_empty() { return :out_of_sequence(elsewhere) }
  :no_fit(matching.nearest(record, diagram.grid.clues, positions, origins))
}
