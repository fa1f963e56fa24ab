// Finds where the diagrams are in a text. A heading belongs to the grid below it, and any other
// text to the one above.
import ./grid_lines
import ./heading { Heading }
import ./names
import ./notes

// The heading is on the lines from `start` to `grid_start`, and the grid from there to `grid_end`.
pub data Block {
  heading: Heading,
  start: Size,
  grid_start: Size,
  grid_end: Size,
  has_heading: Bool = true,

  // Later lines where the heading could just as well begin.
  rival_starts: List<Size> = [],
}

// A block, with its grid's lines and those between it and the next block.
pub data Section { block: Block, grid: List<Text>, below: List<Text> }

// `preface` is the lines above the first section.
pub data Layout { preface: List<Text>, sections: List<Section> }

const byte_order_mark = "\u{feff}"
const fewest_grid_lines = 2  // One line by itself may be a rule, a date or a page number.

pub fn find(text: Str) -> Layout {
  plain = text.trim_prefix(byte_order_mark).replace("\u{a0}", " ")
  lines = plain.lines()
  blocks = with_stray_headings(find_blocks(lines), lines)
  var sections = List<Section>()
  for index, block in blocks {
    // The block of a heading with no grid is empty, though it takes a line.
    start = max(block.grid_end, block.start + 1)
    end = blocks.get(index + 1)?.start else lines.size
    sections.push(Section {
      block,
      grid: owned(lines[block.grid_start..block.grid_end]),
      below: with_plain_spaces(lines[start..end]),
    })
  }

  Layout { preface: owned(lines[..blocks.first()?.start else lines.size]), sections }
}

fn owned(lines: [Str]) -> List<Text> { lines.map(line => "{line}") }

// For lines that may have footnotes, in which a thin space is as good as any other. Files that were
// joined or converted may also leave a byte order mark before them, or a second CR after each.
fn with_plain_spaces(lines: [Str]) -> List<Text> {
  List.filled_by(lines.size, index => {
    line = if index == 0 { lines[0].trim_prefix(byte_order_mark) } else { lines[index] }
    var plain = ""
    for char in line.trim_suffix("\r").chars {
      plain.push_char(if char.is_space() and char > '\u{7f}' { ' ' } else { char })
    }

    plain
  })
}

fn find_blocks(lines: [Str]) -> List<Block> {
  var blocks = List<Block>(), grid_end = 0
  while grid_end < lines.size {
    grid_start = grid_end
    grid_end += max(grid_lines.count(lines[grid_start..]), 1)
    run = lines[grid_start..grid_end]
    if run.size < fewest_grid_lines { continue }

    (from, end) = last_paragraph(lines[..grid_start], blocks.last()?.grid_end else 0)
    starts = heading_starts(lines, from, end)
    if starts.first() is some(start) {
      text = lines[start..grid_start].map(line => line.trim()).join("\n")
      title = heading.parse(text) else panic("its first line begins with a name")
      blocks.push(Block { heading: title, start, grid_start, grid_end, rival_starts: starts[1..] })
    } else if grid_lines.have_points(run) {
      title = heading.untitled(blocks.size + 1, lines[from..end])
      blocks.push(Block {
        heading: title,
        start: grid_start,
        grid_start,
        grid_end,
        has_heading: false,
      })
    }
  }

  blocks
}

// A heading with no grid gets an empty block, so that a picture that wasn't recognized is reported.
fn with_stray_headings(blocks: [Block], lines: [Str]) -> List<Block> {
  var claimed = Set<Size>()
  for block in blocks {
    for line in block.start..block.grid_end { claimed.add(line) }
  }

  var all = copy blocks
  for start, line in lines {
    opens_paragraph = start == 0 or lines[start - 1].is_blank()
    if not opens_paragraph or claimed.has(start) or not names.opens_as_title(line) { continue }

    title = heading.parse(line) else panic("it's plainly a heading")
    all.push(Block { heading: title, start, grid_start: start, grid_end: start })
  }

  all.sorted_by(block => block.start)
}

// Returns where the last paragraph starts and ends, no further back than `from`.
fn last_paragraph(lines: [Str], from: Size) -> (Size, Size) {
  last = lines[from..].find_last_where(line => not line.is_blank()) else return (from, from)
  end = from + last + 1
  gap = lines[from..end].find_last_where(line => line.is_blank()) else return (from, end)
  (from + gap + 1, end)
}

// Returns the lines of a paragraph where a heading could begin. A name that isn't set apart may
// just be where a sentence wrapped, so it's the last resort.
fn heading_starts(lines: [Str], from: Size, end: Size) -> List<Size> {
  var named = List<Size>()
  for start in from..end {
    if names.opening(lines[start]) is not none { named.push(start) }
  }

  set_apart = named.filter(start => names.is_set_apart(lines[start]))
  if set_apart.size >= 2 { return set_apart }
  start = set_apart.first() else named.last() else return []

  // In mid-sentence, it may only be mentioned by a heading that began above it.
  if notes.is_mid_sentence(with_plain_spaces(lines[from..start]), lines[start]) {
    named.filter(line => line <= start)
  } else {
    [start]
  }
}
