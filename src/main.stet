// The command line: it reads the files, calls the other modules and prints what they report.
import cli
import io
import scan
import system
import ./records
import ./storage

// Makes scripts that were written to run alone safe to run together.
data Options { command: Command }

type Command =
  | load(store: cli.File, records: cli.File)  // put records in a store, making it if need be
  | dump(store: cli.File)                     // print a store's records

Options is cli.Cli { command as "COMMAND" }

// A mistake in one of the user's files, with the file's name and the position.
type Mistake { message: Text }

fn parse_file<T: Owned>(file: cli.File, parse: fn(Str) -> T fails scan.ParseError) -> T {
  text = io.read_text(file.path())
  parse(text) catch e {
    fail Mistake { message: "{file.path()}:{e.line}:{e.column}: {e.message}" }
  }
}

fn load(store: cli.File, file: cli.File) -> Text {
  changes = parse_file(file, records.parse_changes)
  storage.open_or_create(store.path()).save(changes)
  "Loaded {changes.size.with_noun("record", "records")}.\n"
}

fn dump(store: cli.File) -> Text {
  var changes = records.as_changes(storage.read(store.path()))
  records.sort(edit changes)
  changes.map(change => "{change}\n").join("")
}

// Returns what to print, so that nothing is reported until it has been saved.
fn carry_out(command: Command) -> Text {
  match command {
    :load(store, file) => load(store, file)
    :dump(store) => dump(store)
  }
}

fn report_error(exit_code: u8, message: Str) -> u8 {
  io.report(exit_code, "unskew: {system.unquoted_line(message)}")
}

fn main() -> u8 {
  options = cli.read<Options>("unskew") catch e { return cli.report(e) }
  output = carry_out(options.command) catch failure {
    return match failure {
      Mistake(mistake) => report_error(2, mistake.message)
      storage.Problem(problem) => report_error(3, problem.text())
      io.Error(error) => report_error(3, error.unquoted())
    }
  }

  io.with_stdout(print => print(output)) catch e {
    return report_error(4, "the command was carried out, but its output was lost: {e.unquoted()}")
  }

  0
}
