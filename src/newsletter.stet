// Finds the diagrams in a text. A heading belongs to the grid below it, and footnotes to the one
// above.
import ./diagram { Diagram }
import ./grid
import ./grid_lines
import ./heading { Heading }
import ./kinds { Kind }
import ./names
import ./notes
import ./prose

pub type Content = diagram(Diagram) | unreadable(Text)

// `line` is where the diagram starts, or where it can't be read, counted from 1.
pub data Item { name: Text, kind: Kind, has_heading: Bool, line: Int, content: Content }

// The heading is on the lines from `start` to `grid_start`, and the grid from there to `grid_end`.
data Block {
  heading: Heading,
  start: Size,
  grid_start: Size,
  grid_end: Size,
  has_heading: Bool = true,

  // Later lines where the heading could just as well begin.
  rival_starts: List<Size> = [],
}

pub fn read(text: Str) -> List<Item> {
  plain = plain_text(text)
  lines = plain.lines()
  blocks = with_stray_headings(find_blocks(lines), lines)
  var items = List<Item>(), name_counts = Map<Text, Int>()
  for index, block in blocks {
    name = unique_name(block.heading.name, edit name_counts)
    end = blocks.get(index + 1)?.start else lines.size
    items.push(read_block(block, name, lines[..end]))
  }

  items
}

// Returns the text outside headings, grids and footnotes. Items are counted as `read` gives them.
pub fn commentary(text: Str) -> List<prose.Paragraph> {
  plain = plain_text(text)
  lines = plain.lines()
  blocks = with_stray_headings(find_blocks(lines), lines)
  var paragraphs = prose.read(lines[..blocks.first()?.start else lines.size], none)
  for index, block in blocks {
    // The block of a heading with no grid is empty, though it takes a line.
    start = max(block.grid_end, block.start + 1)
    end = blocks.get(index + 1)?.start else lines.size
    paragraphs.append(prose.read(with_plain_spaces(lines[start..end]).lines(), index))
  }

  paragraphs
}

fn plain_text(text: Str) -> Text { text.trim_prefix("\u{feff}").replace("\u{a0}", " ") }

// Joins lines that may have footnotes, in which a thin space is as good as any other.
fn with_plain_spaces(lines: [Str]) -> Text {
  var text = ""
  for line in lines {
    for char in line.chars {
      text.push_char(if char.is_space() and char > '\u{7f}' { ' ' } else { char })
    }

    text.add("\n")
  }

  text
}

fn find_blocks(lines: [Str]) -> List<Block> {
  var blocks = List<Block>(), grid_end = 0
  while grid_end < lines.size {
    grid_start = grid_end
    grid_end += max(grid_lines.count(lines[grid_start..]), 1)
    run = lines[grid_start..grid_end]
    if run.size < 2 { continue }

    (from, end) = last_paragraph(lines[..grid_start], blocks.last()?.grid_end else 0)
    starts = heading_starts(lines, from, end)
    if starts.first() is some(start) {
      text = lines[start..grid_start].map(line => line.trim()).join("\n")
      title = heading.parse(text) else panic("its first line begins with a name")
      blocks.push(Block { heading: title, start, grid_start, grid_end, rival_starts: starts[1..] })
    } else if grid_lines.have_points(run) {
      title = heading.untitled(blocks.size + 1, lines[from..end])
      blocks.push(Block {
        heading: title,
        start: grid_start,
        grid_start,
        grid_end,
        has_heading: false,
      })
    }
  }

  blocks
}

// A heading with no grid gets an empty block, so that a picture that wasn't recognized is reported.
fn with_stray_headings(blocks: [Block], lines: [Str]) -> List<Block> {
  var claimed = Set<Size>()
  for block in blocks {
    for line in block.start..block.grid_end { claimed.add(line) }
  }

  var all = copy blocks
  for start, line in lines {
    opens_paragraph = start == 0 or lines[start - 1].is_blank()
    if claimed.has(start) or not opens_paragraph or not names.opens_as_title(line) { continue }

    title = heading.parse(line) else panic("it's plainly a heading")
    all.push(Block { heading: title, start, grid_start: start, grid_end: start })
  }

  all.sorted_by(block => block.start)
}

// A second "Diagram 1" becomes "Diagram 1#2", so that the editor can choose between them.
fn unique_name(name: Str, edit counts: Map<Text, Int>) -> Text {
  edit count = counts.get_or_insert(name, 0)
  count += 1
  if count == 1 { "{name}" } else { "{name}#{count}" }
}

// Returns where the last paragraph starts and ends, no further back than `from`.
fn last_paragraph(lines: [Str], from: Size) -> (Size, Size) {
  last = lines[from..].find_last_where(line => not line.is_blank()) else return (from, from)
  end = from + last + 1
  gap = lines[from..end].find_last_where(line => line.is_blank()) else return (from, end)
  (from + gap + 1, end)
}

// Returns the lines of a paragraph where a heading could begin. A name that isn't set apart may
// just be where a sentence wrapped, so it's the last resort.
fn heading_starts(lines: [Str], from: Size, end: Size) -> List<Size> {
  var named = List<Size>()
  for start in from..end {
    if names.opening(lines[start]) is not none { named.push(start) }
  }

  set_apart = named.filter(start => names.is_set_apart(lines[start]))
  if set_apart.size >= 2 { return set_apart }
  start = set_apart.first() else named.last() else return []

  // In mid-sentence, it may only be mentioned by a heading that began above it.
  if notes.is_mid_sentence(with_plain_spaces(lines[from..start]).lines(), lines[start]) {
    named.filter(line => line <= start)
  } else {
    [start]
  }
}

fn read_block(block: Block, name: Text, lines: [Str]) -> Item {
  (kind, has_heading) = (block.heading.kind, block.has_heading)
  if not block.rival_starts.is_empty() {
    rivals = block.rival_starts.map(start => " or line {start + 1}").join("")
    reason = "its heading could begin at line {block.start + 1}{rivals}"
    return Item { name, kind, has_heading, line: block.start + 1, content: :unreadable(reason) }
  }

  if block.heading.dispute is some(topic) {
    reason = "its heading gives more than one {topic}"
    return Item { name, kind, has_heading, line: block.start + 1, content: :unreadable(reason) }
  }

  below = notes.read(with_plain_spaces(lines[block.grid_end..]).lines())
  diagram = Diagram(
    Heading { ..block.heading, name },
    grid.parse(lines[block.grid_start..block.grid_end]),
    below,
  ) catch e {
    return Item {
      name,
      kind,
      has_heading,
      line: block.grid_start + e.line + 1,
      content: :unreadable(e.reason),
    }
  }

  Item { name, kind, has_heading, line: block.start + 1, content: :diagram(diagram) }
}
