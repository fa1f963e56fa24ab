// Finds the diagrams in a text. A heading belongs to the grid below it, and footnotes to the one
// above.
import ./diagram { Diagram }
import ./footnotes
import ./grid
import ./heading { Heading }

pub type Content = diagram(Diagram) | unreadable(Text)

// `line` is where the diagram starts, or where it can't be read, counted from 1.
pub data Item { name: Text, line: Int, content: Content }

// The heading is on the lines from `start` to `grid_start`, and the grid from there to `grid_end`.
data Block { heading: Heading, start: Size, grid_start: Size, grid_end: Size }

pub fn read(text: Str) -> List<Item> {
  plain = text.trim_prefix("\u{feff}").replace("\u{a0}", " ")
  lines = plain.lines()
  blocks = find_blocks(lines)
  var items = List<Item>()
  for index, block in blocks {
    end = blocks.get(index + 1)?.start else lines.size
    items.push(read_block(block, lines[..end]))
  }

  items
}

fn find_blocks(lines: [Str]) -> List<Block> {
  var blocks = List<Block>(), at = 0
  for run in lines.chunks_by(line => grid.is_grid_line(line)) {
    if grid.is_grid_line(run[0]) and grid.is_grid(run) {
      (found, start) = heading_above(lines[..at], blocks.last()?.grid_end else 0)
        else (heading.untitled(blocks.size + 1), at)
      blocks.push(Block { heading: found, start, grid_start: at, grid_end: at + run.size })
    }

    at += run.size
  }

  blocks
}

// Looks in the last paragraph, no further back than `from`. A heading may wrap onto more lines.
fn heading_above(lines: [Str], from: Size) -> (Heading, Int)? {
  last = try lines.find_last_where(line => not line.is_blank())
  for start in reverse from..last + 1 {
    if lines[start].is_blank() { break }
    if heading.parse(lines[start]) is none { continue }
    return (try heading.parse(lines[start..].map(line => line.trim()).join(" ")), start)
  }

  none
}

fn read_block(block: Block, lines: [Str]) -> Item {
  name = block.heading.name
  notes = footnotes.read(lines[block.grid_end..])
  diagram = Diagram(
    block.heading,
    grid.parse(lines[block.grid_start..block.grid_end]),
    notes,
  ) catch e {
    return Item { name, line: block.grid_start + e.line + 1, content: :unreadable(e.reason) }
  }

  Item { name, line: block.start + 1, content: :diagram(diagram) }
}
