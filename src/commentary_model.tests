// A slow model of where commentary goes, for round_trip.tests. It adds random paragraphs to a
// newsletter of newsletter_model.tests, and knows each move by its history.
import random { Rng }
import ./board { Color }
import ./newsletter_model { Model, Printed, Stage }

// Each sentence has this word, with a number that no other has.
pub const tag = "remark"

data Named { number: Int, color: Color?, diagram: Text? }

// A move, and the name of the diagram in which it was found.
data Found { history: Text, diagram: Text }

// Returns the text, and each line of commentary with the history of its node, in the order printed.
pub fn annotated(model: Model, is_game_only: Bool = false) -> (Text, List<(Text, Text)>) {
  var rng = model.rng, text = "", expected = List<(Text, Text)>(), above = -1
  for line in model.text.lines() + ["The end."] {
    is_heading = model.printed.get(above + 1) is some(next) and line.starts_with(next.name)
    if is_heading or line == "The end." {
      for _ in 0..rng.below(3) {
        add_paragraph(model, above, is_game_only, edit rng, edit text, edit expected)
      }

      above += 1
    }

    text.add("{line}\n")
  }

  (text, expected)
}

fn add_paragraph(
  model: Model,
  above: Int,
  is_game_only: Bool,
  edit rng: Rng,
  edit text: Text,
  edit expected: List<(Text, Text)>,
) {
  diagram = model.printed.get(above)
  is_attached = diagram?.fits.size == 1
  var found = Found { history: "", diagram: "" }
  if diagram is some(known) and is_attached {
    found = Found { history: known.end, diagram: known.name }
  }

  prefix = if diagram is some(lost) and not is_attached { "{lost.name} (left out): " } else { "" }
  var lines = Map<Text, List<(Text, Text)>>()  // Each node's sentences, with their prefixes.
  text.add("\n")
  for _ in 0..=rng.below(5) {
    named = random_move(model, edit rng)
    if is_attached and named is some(move) { found = look_up(model, above, move) else found }
    sentence =
      "In {tag}{text.size}, {words_for(named)} is {["good.", "bad!", "odd?"][rng.below(3)]}"
    node = if is_game_only { shared_with_game(model, found.history) } else { found.history }
    label = if node == found.history { prefix } else { "{found.diagram} (variation): " }
    lines.get_or_insert(node, []).push((label, sentence))
    for word in sentence.words() { text.add(word + [" ", "  ", "\t"][rng.below(3)]) }
    if rng.chance(0.5) { text.add("\n") }
  }

  text.add("\n\n")
  for node, sentences in lines {
    for run in sentences.chunks_by(((label, _)) => label) {
      expected.push((node, run[0].0 + run.map(((_, sentence)) => sentence).join(" ")))
    }
  }
}

// The longest history with which both this one and the game's begin.
fn shared_with_game(model: Model, history: Str) -> Text {
  model.known
      .map(stage => stage.state.history)
      .filter(start => history.starts_with(start) and model.game.state.history.starts_with(start))
      .max()
    else panic("every history begins with the empty one")
}

fn random_move(model: Model, edit rng: Rng) -> Named? {
  if rng.chance(0.2) { return none }
  colors: List<Color?> = [:black, :white, none]
  name = model.printed[rng.below(model.printed.size)].name
  Named {
    number: 1 + rng.below(if rng.chance(0.5) { 8 } else { model.game.number + 2 }),
    color: colors[rng.below(3)],
    diagram: if rng.chance(0.2) { name } else { none },
  }
}

fn words_for(named: Named?) -> Text {
  move = named else return "giving Black 2 points"
  place = if move.diagram is some(name) { " of {name}" } else { "" }
  "{move.color?.title else "move"} {move.number}{place}"
}

fn stages_of(model: Model, name: Str) -> List<Stage> {
  model.known.filter(stage => stage.clause.ends_with(" of {name}"))
}

fn is_in_game(model: Model, diagram: Printed) -> Bool {
  diagram.fits.size == 1 and model.game.state.history.starts_with(diagram.end)
}

// A stage's player is the one whose turn is next.
fn pick(stages: [Stage], named: Named) -> Found? {
  move = try stages.first_where(
    stage => stage.number == named.number and stage.state.player != named.color
  )
  Found { history: move.state.history, diagram: try move.clause.cut_text(" of ").1 }
}

fn look_up(model: Model, above: Int, named: Named) -> Found? {
  if named.diagram is some(name) { return pick(stages_of(model, name), named) }

  own = stages_of(model, model.printed[above].name)
  if not is_in_game(model, model.printed[above]) and named.number == own[own.size - 1].number + 1 {
    return none
  }

  // The model's figures number the game once, so the last of them needn't be tried by itself.
  figures = model.printed.filter(diagram => diagram.is_figure)
  pick(own, named) else pick(figures.flat_map(figure => stages_of(model, figure.name)), named)
}
