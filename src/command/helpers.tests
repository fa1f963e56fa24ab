// Helpers and samples for the tests in this folder, which run the real main on a simulated machine.
import server/scenarios { CommandResult, run_command }
import ../main { with_tool }
import ../samples { text_of }

// Runs the command on lines that are separated by slashes.
pub fn run_on(text: Str) -> CommandResult { run_command("", input: text_of(text)) }

// The whole output for a game on the usual board, with nodes that are separated by slashes.
pub fn game(nodes: Str) -> Text {
  "(;FF[4]GM[1]CA[UTF-8]SZ[19]\n;{nodes.replace("/", "\n;")})\n"
}

// Checks the record, the exit code and a part of the report.
pub fn check_record(
  text: Str,
  expected: Str,
  options: Str = "",
  exit_code: Int = 0,
  report_has: Str = "",
) {
  with_tool(() => {
    run = run_command(options, input: text)
    expect run.stdout == "{expected}\n"
    expect run.exit_code == exit_code and run.stderr.contains(report_has)
  })
}

// The same with an option, which also mustn't change the report or the exit code. `others` are
// options that both runs have.
pub fn check_option(
  option: Str,
  text: Str,
  expected: Str,
  others: Str = "",
  exit_code: Int = 0,
  report_has: Str = "",
) {
  check_record(text, expected, "{option} {others}", exit_code, report_has)
  with_tool(() => {
    (run, without) =
      (run_command("{option} {others}", input: text), run_command(others, input: text))
    expect (run.stderr, run.exit_code) == (without.stderr, without.exit_code)
  })
}

// A figure of three moves, and two ways to play moves 4 and 5 after it.
pub const small_figure = "Figure 1/+----------/| . . 1 . ./| . . 2 . ./| . 3 . . ."
pub const small_figure_moves = "B[ca]C[Figure 1]/W[cb]/B[bc]"
pub const four_above = "+----------/| . . X 4 ./| . . O 5 ./| . X . . ."
pub const five_above = "+----------/| . . X 5 ./| . . O 4 ./| . X . . ."

// Black 5 can be played where White 2 was.
pub const corner_ko = "Figure 1/+--------/| 2 1 . ./| 3 4 . ."
pub const corner_ko_moves = "B[ba]C[Figure 1]/W[aa]/B[ab]/W[bb]"
