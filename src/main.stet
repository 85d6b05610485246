// chains [OPTIONS] PATH...
//
// Explains the order in which inherited methods run in Python classes, and what goes wrong there.
import cli
import io
import system
import ./chain { Verdict }
import ./plan { Request }
import ./program { Program }
import ./report { Report }
import ./sources { Sources }

type Paths = List<cli.File> where it.size > 0

// Shows the order in which inherited methods run, and finds where the chain breaks.
data Options {
  paths: Paths,          // Python files, or folders of them
  classes: List<Text>,   // explain only this class, even if it isn't concrete
  methods: List<Text>,   // follow only this method
  keywords: List<Text>,  // check a call that passes this keyword, and no assumed ones
  problems: Bool,        // show only what's broken, impossible or perhaps impossible
}

Options is cli.Cli {
  paths as "PATH",
  classes as "-c --class NAME",
  methods as "-m --method NAME",
  keywords as "-k --keyword NAME",
  problems as "-p --problems"
}

table exit_code(verdict: Verdict) -> u8 {
  :sound  => 0
  :broken => 1
  :unsure => 3
}

fn complain(message: Str) -> u8 { io.report(2, "chains: {system.unquoted_line(message)}") }

fn main() -> u8 {
  // The exit code is the report's verdict, unless there's a complaint, and the report is printed.
  claim every Report.of returned report {
    result == 2
      or (io.printed() == report.text.bytes and match report.verdict {
        :sound => result == 0
        :broken => result == 1
        :unsure => result == 3
      })
  }

  claim Report.of.calls.size == 1 or cli.report called
  claim result != 2 or complain called or cli.report called

  options = cli.read<Options>("chains") catch e { return cli.report(e) }
  var sources = Sources.new()
  for file in options.paths { sources.add(file.path(), file.text()) }

  Options { classes, methods, keywords, problems, .. } = options
  request = Request { classes, methods, keywords, problems_only: problems }
  found = Report.of(Program.of(take sources.read), request)
  io.with_stdout(add => add(found.text)) catch e {
    return complain("the output is incomplete: {e}")
  }

  var code = exit_code(found.verdict)
  for complaint in sources.complaints + found.unmatched { code = complain(complaint) }
  code
}
