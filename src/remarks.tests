// Surrounds a figure with random commentary, and checks that its moves stay as they were.
import random { Rng }
import ./newsletter
import ./samples { sample }

const grid = "1 2 a/3 4 b"

fn pick(edit rng: Rng, choices: [Str]) -> Text { "{choices[rng.below(choices.size)]}" }

// Words that would be a footnote by themselves.
fn suggestion(edit rng: Rng) -> Text {
  player = pick(edit rng, ["Black ", "White ", "B", "Move "])
  "{player}{1 + rng.below(8)} {pick(edit rng, ["at a", "at 2", "at C3", "left of 4", "passes"])}"
}

// One sentence, which is a question or has prose somewhere among its suggestions. It may wrap at
// any space but a "~".
pub fn remark(edit rng: Rng) -> Text {
  var clauses = List.filled_by(1 + rng.below(3), _ => suggestion(edit rng))
  if rng.chance(0.2) {
    return clauses.join(pick(edit rng, [", ", ",/"])) + pick(edit rng, ["?", "!?"])
  }

  at = rng.below(clauses.size)
  clauses[at] = if rng.chance(0.5) {
    opening = pick(edit rng, ["If", "Better:", "After White~4,", "As in~Dia.~2,", "Play, e.g."])
    "{opening} {clauses[at]}"
  } else {
    opening = if at == 0 and rng.chance(0.5) { "After move~4, " } else { "" }
    "{opening}{clauses[at]} would be better"
  }

  var sentence = copy clauses[0]
  for clause in clauses[1..] { sentence.add(pick(edit rng, [", ", "; ", " and "]) + clause) }

  var wrapped = ""
  for word in sentence.words() { wrapped.add(word + pick(edit rng, [" ", " ", "/"])) }
  wrapped[..wrapped.size - 1].replace("~", " ") + pick(edit rng, [".", "!", "?"])
}

test "commentary never chooses a position" (seed: u64) {
  var rng = random.new(seed)
  for _ in 0..20 {
    text = "{pick(edit rng, ["Dia. 1. ", "Dia. 1: ", "Dia. 1 (1-4)/"])}{remark(edit rng)}/{grid}"
    expect (text, sample(text).heading.choice) == (text, none)
  }
}

test "commentary never adds a move to a figure, or takes one away" (seed: u64) {
  var rng = random.new(seed)
  plain = sample("Figure 1/{grid}/5, 7 at 2/6 at a").moves
  expect plain.size == 7

  for _ in 0..20 {
    name = pick(edit rng, ["Figure 1", "Fig. 1 (1-7)", "Figure 1 - Black first"])
    notes = pick(edit rng, ["5, 7 at 2; 6 at a", "5 and 7 at 2,/6 at a", "6 at a/7, 5 at 2"])
    wrapped = notes.words().map(word => word + pick(edit rng, [" ", "/"])).join("").trim_suffix("/")
    prose = remark(edit rng)
    for text in [
      "{name}/{grid}/{notes}//{prose}",
      "{name}/{grid}/{notes}/{prose}",
      "{name}/{grid}//{prose} {notes}",
      "{name}/{grid}//{wrapped}/{prose}",
      "{name}/{grid}//{prose} {wrapped}",
      "{name}/{prose}/{grid}/{notes}",
      "{name} ({notes}): {prose}/{grid}",
      "{name}/{notes}. {prose}/{grid}",
      "{name}: {prose}/{notes}/{grid}",
    ] {
      expect (text, sample(text).moves) == (text, plain)
    }
  }
}

test "brackets beside commentary on a later line give no move, and are reported" (seed: u64) {
  var rng = random.new(seed)
  for _ in 0..20 {
    notes = pick(edit rng, ["5 at b", "5 at/b", "5, 7 at 2; 6 at a", "6 at a. 5 at b. 7 at 2"])
    aside = pick(edit rng, ["(%)", "[%]", "(%) (8 at 1)"]).replace("%", notes)
    prose = pick(edit rng, [
      "If White 4 at a %, she lives.",
      "If/White 4 at a %,/she lives.",
      "If White 4 at a/%, she lives.",
      "After White 4 %.",
      "After move 4 %,/she lives.",
      "White 4 at a %?",
      "Black lives. The ko %",
      "% is too slow. Black lives.",
      "Black lives (or else %).",
    ]).replace("%", aside)
    name = pick(edit rng, ["Figure 1", "Fig. 1:", "Figure 1 - Black first", "Figure 1: Ko."])
    text = "{name}/{prose}/{grid}"
    expect (text, sample(text).moves) == (text, sample("Figure 1/{grid}").moves)
    expect (text, sample(text).doubt?.number) == (text, 5)

    // Nor do they take away a footnote for the same move.
    beside = "{name}/{prose}/{grid}/5 at 2"
    expect (beside, sample(beside).moves) == (beside, sample("Figure 1/{grid}/5 at 2").moves)
  }
}

test "brackets count on the first line, or with no commentary on their line of the sentence" {
  aside = each("(5 at 2, 6 at a)", "[5 at 2; 6 at/a]", "(5 at 2. 6 at a)", "(5 at 2) (6 at a)")
  pattern = each(
    "Figure 1: The ko %",
    "Figure 1: The ko %/begins here.",
    "Figure 1: The ko/%",
    "Figure 1/%/White attacks.",
    "Figure 1/White attacks. %. Black lives.",
    "Figure 1/Black first, 1-6 %/White attacks.",
    "Figure 1/Ko: %/White attacks.",
    "Figure 1/(after move 4) %/White attacks.",
  )
  text = "{pattern.replace("%", aside)}/{grid}"
  expect (text, sample(text).moves) == (text, sample("Figure 1/{grid}/5 at 2, 6 at a").moves)
}

expect sample("Figure 1/White attacks. (5 at 2.) Black lives./{grid}").moves.size == 5

// All of ASCII's, and some of those that word processors use.
const marks = `!"#$%&'()*+,-./:;<=>?@[\]^_{|}~` + "`†‡§¶•·…–—−“”‘’«»→★①¹\u{200b}"

test "whatever touches a last footnote, its move is played or the editor is told" {
  mark = marks.char_list()[each(0..marks.char_count())]
  place = each("%N T", "Ko%N T", "N% T", "N %T", "N T%", "%N T%", "6 at b%N T", "%N\nT", "%N,\n6 T")
  for target in ["at 2", "= a", "at C3", "at #", "at @", "left of 4", "passes"] {
    note = place.replace("N", "5").replace("T", target).replace("%", "{mark}")
    for text in ["Figure 1\n1 2 a\n3 4 b\n\n{note}", "Figure 1\n{note}\n\n1 2 a\n3 4 b"] {
      :diagram(diagram) = newsletter.read(text).items[0].content else continue
      expect (text, diagram.spans(5) or diagram.doubt?.number == 5) == (text, true)
    }
  }
}
