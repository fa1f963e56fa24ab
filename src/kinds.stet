// The words that begin a diagram's name, such as "Figure" and "Dia.".

pub table Kind | title: Str  | short_forms: [Str] {
  figure       | "Figure"    | ["fig"]
  diagram      | "Diagram"   | ["dia", "diag"]
  variation    | "Variation" | ["var"]
  grid         | "Grid"      | []
}

// The stop after one of these ends neither a sentence nor a clause.
pub const short_forms: List<Text> =
  Kind.all.flat_map(kind => kind.short_forms.map(form => "{form}"))

// The word is in small letters, and has no stop.
pub fn parse(word: Str) -> Kind? {
  Kind.all.first_where(kind => kind.name == word or kind.short_forms.has(word))
}

expect parse(each("diagram", "dia", "diag")) == :diagram
expect parse(each("", "di", "diagrams")) is none
