fn divided(text: Str) -> List<Text> { split(text).map(words => words.join(" ")) }

test divided {
  "Fig.2.1: Ko (White first)"  => ["fig 2.1", "ko", "white first", ""]
  "Ko - 21 – 25—the 3-4 point" => ["ko", "21 - 25", "the 3 - 4 point"]
  "White\nfirst--As in India." => ["white first", "as in india", ""]
}

expect bracketed("a (b [c]) d) (e") == ["c", "b [c]"]
