import ./heading { footnoted, heading_of }

test "a heading can hold footnotes, whose marks keep their case" {
  expect heading_of("Figure 1 (7 at B, 8 at b)").notes.footnotes.map(footnote => footnote.target)
    == [:at_mark('B'), :at_mark('b')]
}

test "footnotes count if they fill a pair of brackets" {
  text = each(
    "Figure 1: Black wins the ko (5, 8 at 2)",
    "Figure 1: Black wins [5 at 2; 8 at\n2]",
    "Figure 1: Black wins (5 at 2. 8 at 2.)",
    "Figure 1 (1996) (5 and 8 at 2 (ko))",
  )
  expect footnoted(text) == [5, 8]
}

test "footnotes count in a sentence with only the name and clauses" {
  text = each(
    "Figure 1 5, 8 at 2",
    "Fig.1 – 5 at 2; 8 at 2",
    "Diagram 2.1: 5, 8 at 2",
    "Figure 1 - White first - 5, 8 at 2 (1 - 8)",
    "Var. A#2 (1–8, 5 at 2)\n8 at 2",
    "Dia. 3, a variation, after move 4 of\nFig. 1, White first: 5, 8 at 2. Black lives.",
    "Dia. 3 (after move 4) 5, 8 at 2",
    "Figure 1: Played in India. 5 at 2. 8 at 2",
  )
  expect footnoted(text) == [5, 8]
}

test "a footnote beside commentary doesn't count" {
  text = each(
    "Figure 1: Black wins the ko, 5 at 2",
    "Figure 1: Black wins (1-5, 5 at 2)",
    "Figure 1 (or else, 5 at 2)",
    "Figure 1\n5 at 2\nwould be better",
    "Figure 1. After White 4, Black 5 at b.",
    "Figure 1 (1996) 5 at 2",
    "Figure 1: 1996 - 5 at 2",
    "Figure 5 at 2",
  )
  expect footnoted(text).is_empty()
}

test "footnotes that are only suggested are quoted in round brackets, with their sentence" {
  expect heading_of("Figure 2\nShe lives [5 at b. 6 at a], just").notes.mentions
      .map(mention => mention.sentence)
    == List.filled(2, "She lives (5 at b; 6 at a), just")
}

test "a Variation's name that counts is quoted as the bare word" {
  expect heading_of("Figure 2: Variation A, 6 at a is better").notes.mentions
    == [Mention { number: 6, sentence: "variation, 6 at a is better" }]
}

test "commentary that begins with a Variation's name is quoted as it's printed" {
  text = "Figure 2: Variation A{each(" ", "\n")}beats 6 at a"
  expect heading_of(text).notes.mentions
    == [Mention { number: 6, sentence: "Variation A beats 6 at a" }]
}
