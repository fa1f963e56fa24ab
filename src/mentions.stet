// Spots commentary that speaks of a move as a footnote would, so that the editor can be told of a
// footnote that wasn't read.
import unicode
import ./footnotes { parse_move, parse_target, words_of }
import ./sentences

pub data Mention { number: Int, sentence: Text }

const breaks = ascii_set(";\n")

// Finds the numbers that have a target after their list, or that come where a footnote might begin.
pub fn find(sentence: Str) -> List<Mention> {
  opening = sentence.split_in(breaks).filter_map(part => parse_move(try words_of(part).first()))
  numbers = Set.of(opening + numbers_with_targets(sentence)).keys()
  numbers.map(number => Mention { number, sentence: sentence.trim().replace("\n", " ") })
}

// Whether the line begins as a footnote does, even one that wraps or has marks or commentary.
pub fn begins_with_footnote(line: Str) -> Bool {
  words = bare_words(sentences.split(line)[0], at_sign: "at ")
  list_end = words.find_where(word => parse_move(word) is none) else words.size
  footnotes.is_unfinished(line) or (list_end > 0 and parse_target(words[list_end..]) is not none)
}

// Marks may hide a footnote, as in "*5 at 2" and "5@2". An "@" may be "at", or just a mark.
pub fn numbers_with_targets(text: Str) -> List<Size> {
  readings = [words_of(text), bare_words(text, at_sign: "at "), bare_words(text)]
  readings.flat_map(words => numbers_before_targets(words))
}

// The words that are left if punctuation and symbols are taken out, apart from a decimal point, an
// "=", or a marked stone after "at".
fn bare_words(text: Str, at_sign: Str = "") -> List<Text> {
  var bare = ""
  for (at, char) in unicode.char_indices(text) {
    if unicode.is_letter(char) or char.is_digit() or sentences.is_decimal_point(text, at) {
      bare.push_char(char)
      continue
    }

    if not bare.ends_with(" ") { bare.add(" ") }
    match char {
      '#' | '@' if bare.last_bytes(4).equals_no_case_ascii(" at ") => bare.add("{char} ")
      '@' => bare.add(at_sign)
      '=' => bare.add("at ")
      else => {}
    }
  }

  words_of(bare)
}

fn numbers_before_targets(words: [Text]) -> List<Size> {
  var numbers = List<Size>(), list = List<Size>(), target_end = 0
  for index, word in words {
    if index < target_end { continue }
    if parse_move(word) is some(number) {
      list.push(number)
      continue
    }

    if not list.is_empty() and parse_target(words[index..]) is some((_, word_count)) {
      numbers.extend(list)
      target_end = index + word_count
    }

    list.clear()
  }

  numbers
}
