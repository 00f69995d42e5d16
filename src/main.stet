// The command: reads the forms of one or more visits in JSON, and prints one report.
import cli
import io
import system
import /findings { FactoryReport, Form, History, render_history_for_inspector }

type Files = List<cli.FileOrDash> where it.size > 0

// Reports on the latest visit to a factory. Give a FILE for each visit, or - for standard input.
type Command =
  | inspector(file: Files)  // the full report, which identifies workers
  | factory(file: Files)    // the protected report for management

Command is cli.Cli

data Refused { message: Text }

Refused is Shown {
  fn text(self) -> Text { @message }
}

// With several forms, a refusal says which file it's about.
fn refuse(files: Files, at: Int, reason: Str) -> Refused {
  if files.size == 1 { return Refused { message: reason } }

  name = if files[at].file() is some(file) { file.text() } else { "standard input" }
  Refused { message: "{name}: {reason}" }
}

fn load(files: Files) -> History {
  var forms = List<Form>()
  for at, file in files {
    source = io.reader_or_stdin(file.path()).read_all()
    forms.push(Form.parse(source) catch e { fail refuse(files, at, "{e}") })
  }

  History.of(forms) catch :bad_form(at, problem) { fail refuse(files, at, "{problem}") }
}

fn write_report(command: Command) -> Text {
  match command {
    :inspector(files) => render_history_for_inspector(load(files))
    :factory(files) => FactoryReport.of_history(load(files)).render()
  }
}

fn report_error(exit_code: u8, message: Str) -> u8 {
  io.report(exit_code, "findings: {system.unquoted_line(message)}")
}

fn main() -> u8 {
  command = cli.read<Command>("findings") catch e { return cli.report(e) }
  report = write_report(command) catch e {
    return report_error(if e is io.Error(_) { 2 } else { 1 }, "{e}")
  }

  io.write_stdout(report) catch e { return report_error(3, "the report is incomplete: {e}") }

  0
}
