// A slow model of where commentary goes, for round_trip.tests. It adds random paragraphs to a
// newsletter of newsletter_model.tests, and knows each move by its history.
import random { Rng }
import ./board { Color }
import ./newsletter_model { Model, Printed, Stage }

// Each sentence has this word, with a number that no other has.
pub const tag = "remark"

data Named { number: Int, color: Color?, diagram: Text? }

// Returns the text, and each line of commentary with the history of its node, in the order printed.
pub fn annotated(model: Model) -> (Text, List<(Text, Text)>) {
  var rng = model.rng, text = "", expected = List<(Text, Text)>(), above = -1
  for line in model.text.lines() + ["The end."] {
    is_heading = model.printed.get(above + 1) is some(next) and line.starts_with(next.name)
    if is_heading or line == "The end." {
      for _ in 0..rng.below(3) {
        add_paragraph(model, above, edit rng, edit text, edit expected)
      }

      above += 1
    }

    text.add("{line}\n")
  }

  (text, expected)
}

fn add_paragraph(
  model: Model,
  above: Int,
  edit rng: Rng,
  edit text: Text,
  edit expected: List<(Text, Text)>,
) {
  diagram = model.printed.get(above)
  is_attached = diagram?.fits.size == 1
  var history: Text = if diagram is some(known) and is_attached { known.end } else { "" }
  var lines = Map<Text, List<Text>>()
  text.add("\n")
  for _ in 0..=rng.below(5) {
    named = random_move(model, edit rng)
    if is_attached and named is some(move) { history = look_up(model, above, move) else history }
    sentence =
      "In {tag}{text.size}, {words_for(named)} is {["good.", "bad!", "odd?"][rng.below(3)]}"
    lines.get_or_insert(history, []).push(sentence)
    for word in sentence.words() { text.add(word + [" ", "  ", "\t"][rng.below(3)]) }
    if rng.chance(0.5) { text.add("\n") }
  }

  text.add("\n\n")
  prefix = if diagram is some(lost) and not is_attached { "{lost.name} (left out): " } else { "" }
  for node, sentences in lines { expected.push((node, prefix + sentences.join(" "))) }
}

fn random_move(model: Model, edit rng: Rng) -> Named? {
  if rng.chance(0.2) { return none }
  colors: List<Color?> = [:black, :white, none]
  name = model.printed[rng.below(model.printed.size)].name
  Named {
    number: 1 + rng.below(if rng.chance(0.5) { 8 } else { model.game.number + 2 }),
    color: colors[rng.below(3)],
    diagram: if rng.chance(0.2) { name } else { none },
  }
}

fn words_for(named: Named?) -> Text {
  move = named else return "giving Black 2 points"
  place = if move.diagram is some(name) { " of {name}" } else { "" }
  "{move.color?.title else "move"} {move.number}{place}"
}

fn stages_of(model: Model, name: Str) -> List<Stage> {
  model.known.filter(stage => stage.clause.ends_with(" of {name}"))
}

fn is_in_game(model: Model, diagram: Printed) -> Bool {
  diagram.fits.size == 1 and model.game.state.history.starts_with(diagram.end)
}

// A stage's player is the one whose turn is next.
fn pick(stages: [Stage], named: Named) -> Text? {
  stages.first_where(
    stage => stage.number == named.number and stage.state.player != named.color
  )?.state.history
}

fn look_up(model: Model, above: Int, named: Named) -> Text? {
  if named.diagram is some(name) { return pick(stages_of(model, name), named) }

  own = stages_of(model, model.printed[above].name)
  if not is_in_game(model, model.printed[above]) and named.number == own[own.size - 1].number + 1 {
    return none
  }

  // The model's figures number the game once, so the last of them needn't be tried by itself.
  figures = model.printed.filter(diagram => diagram.is_figure)
  pick(own, named) else pick(figures.flat_map(figure => stages_of(model, figure.name)), named)
}
