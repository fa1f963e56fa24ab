// The steps from a newsletter's text to its record and its report, for the command and for tests.
import ./annotation
import ./board { BoardSize }
import ./main_line { MainLine, is_one_line }
import ./newsletter { Newsletter }
import ./recovery { Recovery }
import ./report { Report }
import ./sgf

pub type Conversion {
  printed: Newsletter,
  pub readonly recovered: Recovery,
  pub readonly line: MainLine,
}
  claim is_one_line(@recovered.record.nodes, @line.nodes)

// Fails if there's no record.
pub fn Conversion.new(text: Str, size: BoardSize? = none) -> Conversion {
  printed = newsletter.read(text)
  recovered = recovery.recover(printed.items, size)
  line = main_line.find(recovered.record)
  Conversion { printed, recovered, line }
}

pub fn Conversion.report(self) -> Report { report.write(@recovered, @line) }

pub fn Conversion.sgf(self, has_commentary: Bool = false, is_game_only: Bool = false) -> Text {
  paragraphs = if has_commentary { @printed.commentary() } else { [] }
  annotations = annotation.annotate(paragraphs, @recovered, @line, is_game_only)
  sgf.write(@recovered.record, @line, annotations, is_game_only)
}
