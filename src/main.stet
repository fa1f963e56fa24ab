// The command. It writes the record to standard output, and the editor's report to standard error.
import cli
import io
import system
import ./board { BoardSize }
import ./conversion { Conversion }

// Recovers a game of Go from numbered text diagrams, and prints it as SGF.
data Options {
  file: cli.FileOrDash?,  // the text with the diagrams, or else standard input
  size: BoardSize?,       // the board's size, if the diagrams don't show it and it isn't 19
  commentary: Bool,       // put each sentence of commentary on the move that it's about
  game_only: Bool,        // leave the variations out of the record, so that it has no branches
}

Options is cli.Cli { file as "FILE" }

table Exit     | code: u8 {
  complete     | 0
  needs_editor | 1
  no_record    | 2
  output_lost  | 3
}

fn stop(exit: Exit, message: Str) -> u8 {
  io.report(exit.code, "kifu: {system.unquoted_line(message)}")
}

fn main() -> u8 {
  options = cli.read<Options>("kifu") catch e { return cli.report(e) }
  input = io.reader_or_stdin(options.file?.path()).read_all() catch e {
    return stop(:no_record, "{e}")
  }

  text = input.utf8() else return stop(:no_record, "the input isn't UTF-8 text")
  conversion = Conversion(text, options.size) catch e { return stop(:no_record, e.reason) }

  findings = conversion.report()
  io.print_error(findings.text.trim_end())
  written = conversion.sgf(options.commentary, options.game_only)
  io.with_stdout(add => add(written)) catch e {
    return stop(:output_lost, "the record is incomplete: {e}")
  }

  if findings.problem_count == 0 { Exit.complete.code } else { Exit.needs_editor.code }
}
