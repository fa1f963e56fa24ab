// Helpers for tests. A sample's lines are separated by slashes, and it lies at the top left of a
// board of 5 by 5.
import ./board { Board, BoardSize, Point }
import ./conversion { Conversion }
import ./diagram { Diagram }
import ./newsletter
import ./record { Fit, Position, Record }

pub const corner = Point { x: 0, y: 0 }

pub fn lines_of(text: Str) -> List<Str> { text.split('/').list() }

pub fn text_of(text: Str) -> Text { lines_of(text).join("\n") }

pub fn converted(text: Str, size: BoardSize? = 5) -> Conversion { Conversion(text_of(text), size) }

pub fn sample(text: Str) -> Diagram {
  items = newsletter.read(text_of(text)).items
  :diagram(diagram) = items[0].content else panic("the sample can't be read")
  diagram
}

pub fn record_of(text: Str) -> Record { Record(Board(5), sample(text), corner) }

pub fn after(branch: Size, played: Size) -> Fit {
  Fit { position: Position { branch, played }, origin: corner }
}
