import ./samples { lines_of }

// Lines are separated by slashes, and so are the sentences of each paragraph that's returned.
fn divided(text: Str) -> List<Text> {
  read(lines_of(text), 0)
    .map(paragraph => paragraph.sentences.map(sentence => sentence.text).join("/"))
}

test divided {
  "Black 1 is/too  low.\tShe knew it!  Why?"    => ["Black 1 is too low./She knew it!/Why?"]
  "One/ /Two.//\u{200b}/Three"                  => ["One", "Two.", "Three"]
  "See Dia. 2, e.g. at 6.5 (why not?); no!? Go" => ["See Dia. 2, e.g. at 6.5 (why not?); no!?/Go"]
  "Well... “Bad.” (Very bad?!) “Good.”/“Yes.”"  => ["Well.../“Bad.”/(Very bad?!)/“Good.”/“Yes.”"]
  "5 at 2. Low. 6 at 1/Slow./7 at 3,/8 passes"  => ["Low./Slow."]
  "(5 at 2.) Low. (Slow.) 6 at 1..."            => ["Low./(Slow.)"]
  "Notes:/5 at 2//6 at 1"                       => []
  "Ko! 5 at b? 5 at b/would be better"          => ["Ko!/5 at b?/5 at b would be better"]
}

expect divided("Well...“Bad”") == ["Well.../“Bad”"]

test "above every grid, nothing is a footnote" {
  expect read(["5 at 2"], none).map(paragraph => paragraph.excerpt([0])) == ["5 at 2"]
}

test "sentences are joined as they were printed, unless one between them is left out" {
  paragraph = read(["See go.org.5 at 2.Or not"], 0)[0]
  expect paragraph.excerpt([0, 1, 2]) == "See go.org. Or not"
  expect paragraph.excerpt([0, 2]) == "See go. Or not"
}

table Scrap | text: Str {
  word      | "café"
  player    | "Black"
  number    | "5"
  target    | " at 2"
  short     | "Dia."
  stop      | "."
  cry       | "!"
  question  | "?"
  comma     | ","
  bracket   | ")"
  quote     | "”"
  space     | " "
  wide      | "\u{3000}"
  line      | "\n"
}

test "a text's sentences have all of its words, as they were printed" (scraps: List<Scrap>) {
  text = scraps.map(scrap => scrap.text).join("")
  lines = read(text.lines(), none).map(paragraph => paragraph.text())
  expect lines.join(" ") == unicode.words(text).join(" ")
}
