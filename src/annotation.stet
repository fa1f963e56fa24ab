// Decides which node of the record gets each sentence of commentary.
import ./prose { Paragraph }
import ./record { root }
import ./recovery { Recovery }

// A node's commentary has a line for each paragraph that gave it some.
pub data Annotation { lines: List<Text> = [] }

// Returns the nodes that get any commentary.
pub fn annotate(paragraphs: [Paragraph], recovery: Recovery) -> Map<Size, Annotation> {
  first = recovery.entries.find_where(entry => entry.outcome is :attached(_))
    else panic("a record begins with a diagram")
  var annotations = Map<Size, Annotation>()
  for paragraph in paragraphs {
    var node: Size = root, prefix = ""
    if paragraph.under is some(item) and item >= first {
      entry = recovery.entries[item]
      if entry.outcome is :attached(branch) {
        node = recovery.record.branches[branch].end()
      } else {
        prefix = "{entry.name} (left out): "
      }
    }

    annotations.get_or_insert(node, Annotation {}).lines.push(prefix + paragraph.text())
  }

  annotations
}
