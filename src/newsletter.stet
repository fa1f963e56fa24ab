// Finds the diagrams in a text. A heading belongs to the grid below it, and footnotes to the one
// above.
import ./diagram { Diagram }
import ./footnotes
import ./grid
import ./heading { Heading }

pub type Content = diagram(Diagram) | unreadable(Text)

// `line` is where the diagram starts, or where it can't be read, counted from 1.
pub data Item { name: Text, line: Int, content: Content }

// The heading is on the lines from `start` to `grid_start`, and the grid from there to `grid_end`.
data Block { heading: Heading, start: Size, grid_start: Size, grid_end: Size }

pub fn read(text: Str) -> List<Item> {
  plain = text.trim_prefix("\u{feff}").replace("\u{a0}", " ")
  lines = plain.lines()
  blocks = with_stray_headings(find_blocks(lines), lines)
  var items = List<Item>(), name_counts = Map<Text, Int>()
  for index, block in blocks {
    title = Heading { ..block.heading, name: unique_name(block.heading.name, edit name_counts) }
    end = blocks.get(index + 1)?.start else lines.size
    items.push(read_block(Block { ..block, heading: title }, lines[..end]))
  }

  items
}

fn find_blocks(lines: [Str]) -> List<Block> {
  var blocks = List<Block>(), grid_end = 0
  for run in lines.chunks_by(line => grid.is_grid_line(line)) {
    grid_start = grid_end
    grid_end += run.size
    if run.size < 2 or not grid.is_grid_line(run[0]) { continue }

    found = heading_above(lines[..grid_start], blocks.last()?.grid_end else 0)
    if found is none and not grid.has_points(run) { continue }

    (title, start) = found else (heading.untitled(blocks.size + 1), grid_start)
    blocks.push(Block { heading: title, start, grid_start, grid_end })
  }

  blocks
}

// A heading with no grid gets an empty block, so that a picture that wasn't recognized is reported.
fn with_stray_headings(blocks: [Block], lines: [Str]) -> List<Block> {
  claimed = Set.of(blocks.map(block => block.start))
  var all = copy blocks
  for start, line in lines {
    opens_paragraph = start == 0 or lines[start - 1].is_blank()
    if claimed.has(start) or not opens_paragraph or not heading.is_plainly_heading(line) {
      continue
    }

    title = heading.parse(line) else panic("it's plainly a heading")
    all.push(Block { heading: title, start, grid_start: start, grid_end: start })
  }

  all.sorted_by(block => block.start)
}

// A second "Diagram 1" becomes "Diagram 1#2", so that the editor can choose between them.
fn unique_name(name: Str, edit counts: Map<Text, Int>) -> Text {
  edit count = counts.get_or_insert(name, 0)
  count += 1
  if count == 1 { "{name}" } else { "{name}#{count}" }
}

// Looks in the last paragraph, no further back than `from`. A heading may wrap onto more lines.
fn heading_above(lines: [Str], from: Size) -> (Heading, Int)? {
  last = try lines.find_last_where(line => not line.is_blank())
  for start in reverse from..last + 1 {
    if lines[start].is_blank() { break }
    if heading.parse(lines[start]) is none { continue }
    return (try heading.parse(lines[start..].map(line => line.trim()).join("\n")), start)
  }

  none
}

fn read_block(block: Block, lines: [Str]) -> Item {
  name = block.heading.name
  notes = footnotes.read(lines[block.grid_end..])
  diagram = Diagram(
    block.heading,
    grid.parse(lines[block.grid_start..block.grid_end]),
    notes,
  ) catch e {
    return Item { name, line: block.grid_start + e.line + 1, content: :unreadable(e.reason) }
  }

  Item { name, line: block.start + 1, content: :diagram(diagram) }
}
