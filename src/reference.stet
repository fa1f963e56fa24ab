// Finds the move that a sentence of commentary names, such as "Black 1 in Diagram 2".
import unicode
import ./board { Color }
import ./grid { parse_move_number }
import ./names
import ./sentences

// `diagram` is a name as the report gives it.
pub data Reference { number: Size, color: Color? = none, diagram: Text? = none }

// Returns the first move that the sentence names.
pub fn first_in(sentence: Str) -> Reference? {
  tokens = tokens_of(sentence.lower_ascii())
  for start in 0..tokens.size {
    if parse(tokens[start..]) is some(reference) { return reference }
  }

  none
}

// Reads a move from the start of the tokens.
fn parse(tokens: [Text]) -> Reference? {
  [word, digits, ..] = tokens else return none
  color = Color.from_name(word)
  if color is none and word != "move" { return none }

  number = try parse_move_number(digits)
  diagram = match tokens[2..] {
    ["points" | "point", ..] | ["-", "point", ..] => return none
    ["in" | "of", kind, ".", label, ..] | ["in" | "of", kind, label, ..] =>
      names.parse(kind, label)?.text
    else => none
  }

  Reference { number, color, diagram }
}

// Splits text into words and single punctuation marks. "6.5" and "1#2" are words.
fn tokens_of(text: Str) -> List<Text> {
  var tokens = List<Text>(), is_in_word = false
  for (at, char) in unicode.char_indices(text) {
    is_inner = sentences.is_decimal_point(text, at) or (char == '#' and is_in_word)
    is_mark = unicode.is_punctuation_or_symbol(char) and not is_inner
    if not char.is_space() {
      if is_mark or not is_in_word { tokens.push("") }
      tokens[tokens.size - 1].push_char(char)
    }

    is_in_word = not is_mark and not char.is_space()
  }

  tokens
}
