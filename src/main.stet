// The command: reads an inspection in JSON, and prints one report.
import cli
import io
import system
import /findings { FactoryReport, Form, Inspection, render_for_inspector }

// Weighs an inspection's evidence, and prints a report. Give - as FILE for standard input.
type Command =
  | inspector(file: cli.FileOrDash)  // the full report, which identifies workers
  | factory(file: cli.FileOrDash)    // the protected report for management

Command is cli.Cli

fn load(file: cli.FileOrDash) -> Inspection {
  Inspection.of(Form.parse(io.reader_or_stdin(file.path()).read_all()))
}

fn write_report(command: Command) -> Text {
  match command {
    :inspector(file) => render_for_inspector(load(file))
    :factory(file) => FactoryReport.of(load(file)).render()
  }
}

fn report_error(exit_code: u8, message: Str) -> u8 {
  io.report(exit_code, "findings: {system.unquoted_line(message)}")
}

fn main() -> u8 {
  command = cli.read<Command>("findings") catch e { return cli.report(e) }
  report = write_report(command) catch e {
    return report_error(if e is io.Error(_) { 2 } else { 1 }, "{e}")
  }

  io.write_stdout(report) catch e { return report_error(3, "the report is incomplete: {e}") }

  0
}
