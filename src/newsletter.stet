// Reads the diagrams in a text, and the commentary around them.
import ./diagram { Diagram }
import ./grid
import ./heading { Heading }
import ./kinds { Kind }
import ./layout { Block, Layout, Section }
import ./notes
import ./prose

pub type Content = diagram(Diagram) | unreadable(Text)

// `line` is where the diagram starts, or where it can't be read, counted from 1.
pub data Item { name: Text, kind: Kind, has_heading: Bool, line: Int, content: Content }

// It has an item for each section of its layout.
pub type Newsletter { pub readonly items: List<Item>, layout: Layout }

pub fn read(text: Str) -> Newsletter {
  found = layout.find(text)
  var items = List<Item>(), name_counts = Map<Text, Int>()
  for section in found.sections {
    block = section.block
    name = unique_name(block.heading.name, edit name_counts)
    (line, content) = read_section(section, name)
    items.push(Item {
      name,
      kind: block.heading.kind,
      has_heading: block.has_heading,
      line: line + 1,
      content,
    })
  }

  Newsletter { items, layout: found }
}

// Returns the text outside headings, grids and footnotes.
pub fn Newsletter.commentary(self) -> List<prose.Paragraph> {
  var paragraphs = prose.read(@layout.preface, none)
  for index, section in @layout.sections { paragraphs.append(prose.read(section.below, index)) }
  paragraphs
}

// A second "Diagram 1" becomes "Diagram 1#2", so that the editor can choose between them.
fn unique_name(name: Str, edit counts: Map<Text, Int>) -> Text {
  edit count = counts.get_or_insert(name, 0)
  count += 1
  if count == 1 { "{name}" } else { "{name}#{count}" }
}

// Also returns the line to report, counted from 0.
fn read_section(section: Section, name: Text) -> (Int, Content) {
  block = section.block
  if heading_fault(block) is some(reason) { return (block.start, :unreadable(reason)) }

  heading = Heading { ..block.heading, name }
  diagram = Diagram(heading, grid.parse(section.grid), notes.read(section.below)) catch e {
    return (block.grid_start + e.line, :unreadable(e.reason))
  }

  (block.start, :diagram(diagram))
}

fn heading_fault(block: Block) -> Text? {
  if not block.rival_starts.is_empty() {
    rivals = block.rival_starts.map(start => " or line {start + 1}").join("")
    return "its heading could begin at line {block.start + 1}{rivals}"
  }

  "its heading gives more than one {try block.heading.dispute}"
}
