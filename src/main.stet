// chains PATH...
//
// Explains the order in which inherited methods run in Python classes, and what goes wrong there.
import cli
import io
import printf
import system
import ./lineage_text
import ./program { Program }
import ./sources { Sources }

type Paths = List<cli.File> where it.size > 0

// Shows the order in which inherited methods run, and finds where the chain breaks.
data Options {
  paths: Paths,  // Python files, or folders of them
}

Options is cli.Cli { paths as "PATH" }

fn complain(message: Str) -> u8 { io.report(2, "chains: {system.unquoted_line(message)}") }

fn main() -> u8 {
  options = cli.read<Options>("chains") catch e { return cli.report(e) }
  var sources = Sources.new()
  for file in options.paths { sources.add(file.path(), file.text()) }
  program = Program.of(take sources.read)

  var exit_code: u8 = 0, output = ""
  for class, _ in program.classes {
    if program.is_built_in(class) or program.is_unknown(class) { continue }
    if program.is_impossible(class) { exit_code = 1 }
    output.add(printf.replace_control_chars(lineage_text.name_and_place(program, class)) + "\n")
    for line in lineage_text.lines(program, class) {
      output.add("  {printf.replace_control_chars(line)}\n")
    }
  }

  io.write_stdout(output) catch e { return complain("the output is incomplete: {e}") }
  for complaint in sources.complaints { exit_code = complain(complaint) }
  exit_code
}
