// Recovers the model's random newsletters, and compares the SGF and the report with what was
// played.
import ./commentary_model
import ./conversion { Conversion }
import ./newsletter_model { Model, Printed }

// The history at each move of an SGF text, at the end of its first branch, and at each line of its
// comments.
data Histories { all: List<Text> = [], game: Text? = none, comments: List<(Text, Text)> = [] }

fn histories_in(text: Str) -> Histories {
  var histories = Histories {}, forks = List<Text>(), history = ""

  var at = 0
  while at < text.size {
    if text[at] == '(' { forks.push(history) }
    if text[at] == ')' {
      histories.game = histories.game else history
      history = forks.pop() else panic("unbalanced parentheses")
    }

    if text[at] == '[' {
      end = at + text[at..].find_or_end(']')
      if text[at - 2..at] is ";B" | ";W" {
        history.add(text[at - 1..end + 1])
        histories.all.push(history)
      }

      if text[at..end].cut_text("Not played: ").1 is some(sentence) {
        expect text[at - 2..at] == ";C"
        words = sentence.cut('\n').0.trim_suffix(".").words().list()
        history.add("({words[0]} {words[2..].join(" ")})")
        histories.all.push(history)
      }

      if text[at - 1] == 'C' {
        for line in text[at + 1..end].lines() { histories.comments.push((history, line)) }
      }

      at = end
    }

    at += 1
  }

  expect forks.is_empty()
  histories
}

// Splits the report at each diagram's line.
fn sections_of(text: Str) -> List<List<Text>> {
  var sections = List<List<Text>>()
  for line in text.lines() {
    if not line.starts_with(" ") { sections.push([]) }
    sections[sections.size - 1].push(line.trim())
  }

  sections
}

// The history of the position that a clause such as "after move 2 of Figure 1" chooses.
fn Model.history_at(self, clause: Str) -> Text? {
  @known.first_where(stage => stage.clause == clause)?.state.history
}

// The editor is shown every fit, in words that would choose it, or else the diagram is attached.
fn check_section(model: Model, printed: Printed, section: [Text]) {
  expect section[0].starts_with("{printed.name} (line ")
  if printed.fits is [only] {
    expect model.history_at(section[0].cut_last(',').1?.trim() else "") == only.0
    is_game = model.game.state.history.starts_with(printed.end)
    expect section[0].contains(if is_game { ": main line," } else { ": variation," })
    expect section[1..].filter(line => not line.contains("wasn't read as a footnote"))
      == printed.faults
    return
  }

  expect section[0].ends_with("left out") and section[1].starts_with("! Several positions fit.")
  listed = section[2..].map(line => {
    (clause, corner) = line[1..].cut(')')
    place = corner?.strip_prefix(" with its top left at ") else printed.fits[0].1
    (model.history_at(clause) else "unknown: {clause}", "{place}")
  })

  expect listed.sorted() == printed.fits.sorted()
}

test "a random game and its variations are recovered from their diagrams" (seed: u64) {
  model = Model(seed)
  conversion = Conversion(model.text, model.size)

  sections = sections_of(conversion.report().text)
  expect sections.size == model.printed.size
  for index, printed in model.printed { check_section(model, printed, sections[index]) }

  written = histories_in(conversion.sgf())
  played = Set.of(model.known[1..].map(stage => stage.state.history))
  expect written.all.sorted() == played.keys().sorted()
  expect written.game == model.game.state.history
}

test "each sentence of random commentary is on its move, once, and changes no other" (seed: u64) {
  (text, expected) = commentary_model.annotated(Model(seed))
  conversion = Conversion(text, Model(seed).size)
  written = histories_in(conversion.sgf(has_commentary: true))
  found = written.comments.filter(((_, comment)) => comment.contains(commentary_model.tag))
  expect found.sorted_by(((history, _)) => history) == expected.sorted_by(((history, _)) => history)

  plain = histories_in(conversion.sgf())
  expect (written.all, written.game) == (plain.all, plain.game)
  expect written.comments.filter(comment => plain.comments.has(comment)) == plain.comments
}

test "the game alone is the full record's main line, with no branch or variation's caption" (
  seed: u64,
) {
  model = Model(seed)
  conversion = Conversion(model.text, model.size)
  text = conversion.sgf(is_game_only: true)
  (alone, full) = (histories_in(text), histories_in(conversion.sgf()))
  expect text.lines()[1..].all(node => not node.starts_with("(")) and text.ends_with(")\n")
  expect alone.game == model.game.state.history
  expect alone.all == full.all.first_items(alone.all.size) and alone.all.last() == full.game

  // Each of the model's captions is one line, which begins with its diagram's name.
  variations = model.printed
    .filter(diagram => not model.game.state.history.starts_with(diagram.end))
    .map(diagram => "{diagram.name} ")
  expect alone.comments == full.comments.filter(
    ((history, comment)) => alone.all.has(history)
      and comment != "The game's moves end here."
      and not variations.any(name => "{comment.replace(",", "")} ".starts_with(name))
  )
}

test "in the game alone, each sentence of random commentary is still there once" (seed: u64) {
  (text, expected) = commentary_model.annotated(Model(seed), is_game_only: true)
  conversion = Conversion(text, Model(seed).size)
  written = histories_in(conversion.sgf(has_commentary: true, is_game_only: true))
  found = written.comments.filter(((_, comment)) => comment.contains(commentary_model.tag))
  expect found.sorted_by(((history, _)) => history) == expected.sorted_by(((history, _)) => history)
  expect written.all == histories_in(conversion.sgf(is_game_only: true)).all
}

test "the model's newsletters have every kind of trouble" {
  models = List.filled_by(150, seed => Model(u64(seed)))
  printed = models.flat_map(model => model.printed)
  faults = printed.filter(diagram => diagram.fits.size == 1).flat_map(diagram => diagram.faults)
  for kind in ["off the board", "occupied", "suicide", "ko"] {
    expect faults.any(fault => fault.contains(kind))
  }

  // Some fits differ in their positions, and some in their places.
  expect printed.any(diagram => diagram.fits.any(fit => fit.0 != diagram.fits[0].0))
  expect printed.any(diagram => diagram.fits.any(fit => fit.1 != diagram.fits[0].1))
}
