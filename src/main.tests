// These tests run the real main on a simulated machine. So do those in command/, by subject.
import server/scenarios { CommandResult, run_command, start_command }

const club: [u8] = embed "../examples/club.txt"

pub fn with_tool(scene: fn()) {
  scenarios.run(main, autostart: false, files: [("club.txt", club.utf8_lossy())], scene)
}

const club_record = """
  (;FF[4]GM[1]CA[UTF-8]SZ[9];B[fe]C[Figure 1 (1-12)];W[ge];B[fg];W[gg];B[ef];W[hf];B[cc];W[ff]
  ;B[gf];W[fd](;B[ed];W[ff];B[gd]C[Figure 2 (13-18)];W[hd];B[gf];W[gc];B[fc];W[ff])
  (;B[ff]MN[1]C[Diagram 1: Black connects];W[ee];B[gh]))
  """

test "the club's newsletter becomes one branching record" with scenarios {
  with_tool(() => {
    run = run_command("club.txt")
    expect run.stdout.replace("\n", "") == club_record.replace("\n", "")
    expect run.exit_code == 0
    expect run.stderr.lines() == [
      "Figure 1 (line 3): main line, moves 1-12, from the start",
      "Diagram 1 (line 20): variation, moves 1-3, after move 10 of Figure 1",
      "Figure 2 (line 29): main line, moves 13-18, after move 12 of Figure 1",
    ]
  })
}

const readme: [u8] = embed "../README.md"
const corner: [u8] = embed "../examples/corner.txt"

// Whether README.md has the text as a whole indented block.
fn is_in_readme(text: Str) -> Bool {
  block = text.lines().map(line => if line.is_empty() { "" } else { "    {line}" }).join("\n")
  readme.contains("\n\n{block}\n\n")
}

test "README.md's example runs as it's shown" with scenarios {
  with_tool(() => {
    run = run_command("", input: corner.utf8_lossy())
    expect is_in_readme(corner.utf8_lossy()) and is_in_readme(run.stdout)
    expect is_in_readme(run.stderr) and run.exit_code == 0
  })
}

test "a diagram stays out until the editor copies a position from the report" with scenarios {
  with_tool(() => {
    text = "Fig. 1\n--\n| 1 . 2 3\n\nDia. 1\n--\n| X 1\n"
    first = run_command("--size 5", input: text)
    expect first.exit_code == 1 and not first.stdout.contains("Dia. 1")

    choices = first.stderr.lines()[3..]
    expect choices.size == 3
    for choice in choices {
      second = run_command("--size 5", input: text.replace("Dia. 1", "Dia. 1 {choice}"))
      expect second.exit_code == 0
      expect second.stderr.trim().ends_with(choice.trim_chars(ascii_set(" ()")))
    }
  })
}

test "with no record to write, the exit code is 2" with scenarios {
  with_tool(() => {
    expect run_command("x")
      == CommandResult { exit_code: 2, stderr: "kifu: \"x\": no such file or folder\n" }
    expect run_command("-", input: "No news.")
      == CommandResult { exit_code: 2, stderr: "kifu: no diagrams were found\n" }
    expect run_command("club.txt --size 13") == CommandResult {
      exit_code: 2,
      stderr: "kifu: Figure 1 (line 3): it doesn't fit a 13x13 board\n",
    }

    expect run_command("club.txt --size 53").exit_code == 2
  })
}

test "a reader that goes away ends the tool with 141" with scenarios {
  with_tool(() => {
    process = start_command("club.txt")
    process.close_output()
    expect process.wait_for_exit(1m) == 141
  })
}

const misprints: List<Text> = [
  "",
  "\n",
  "\n\n",
  " ",
  "|",
  "--",
  ".",
  "X",
  "O",
  "a",
  "0",
  "7",
  " at ",
  "(",
  "é",
  "\u{1b}",
  "72057594037927936",
  "99999999999999999999",
  "\n19 at Z99\n",
  " (after move 3)",
  "\nA B\n",
]

test "damaged input never crashes the program" (edits: List<(u16, u8)>) {
  var input = copy club
  for (position, misprint) in edits {
    at = Int(position) % input.size
    input = concat([input[..at], misprints[Int(misprint) % misprints.size], input[at + 1..]])
    converted = Conversion(input.utf8_lossy()) catch _ { continue }
    expect converted.sgf().ends_with(")\n")
    expect converted.report().text.lines().size >= converted.recovered.entries.size
  }
}
