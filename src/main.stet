// The command line: it reads the files, calls the other modules and prints what they report.
import cli
import io
import scan
import system
import ./findings
import ./jobs { Job }
import ./records
import ./repairs
import ./schedules
import ./storage
import ./templates { Template }

// Nothing else can change the records.
claim never uses storage.Storage.save except [load, run]

// Makes scripts that were written to run alone safe to run together.
data Options { command: Command }

type Command =
  // show the conflicts, the dangerous cycles and the repairs
  | check(templates: cli.File, RepairOptions)
  | repair(templates: cli.File, RepairOptions)  // print the templates with their repairs
  | load(store: cli.File, records: cli.File)    // put records in a store, making it if need be
  | dump(store: cli.File)                       // print a store's records
  // run and save sessions
  | run(store: cli.File, templates: cli.File, sessions: cli.File, RunOptions)
  // try sessions with and without the repairs
  | compare(store: cli.File, templates: cli.File, sessions: cli.File, CompareOptions)

data RepairOptions {
  spare: List<Text>,  // keep the repairs off this table's reads
}

data RunOptions {
  retry: Bool,        // run a call again if it loses a conflict
  unrepaired: Bool,   // run the templates as they're written, even if that's unsafe
  spare: List<Text>,  // keep the repairs off this table's reads
}

data CompareOptions {
  retry: Bool,        // run a call again if it loses a conflict
  spare: List<Text>,  // keep the repairs off this table's reads
}

Options is cli.Cli { command as "COMMAND" }
RepairOptions is cli.Cli { spare as "--spare TABLE" }
RunOptions is cli.Cli { spare as "--spare TABLE" }
CompareOptions is cli.Cli { spare as "--spare TABLE" }

// What to print. Nothing is reported until the command has finished, and has saved its work.
data Report { text: Text, warnings: List<Text> = [], exit_code: u8 = 0 }

// A mistake in an option, or in one of the user's files, with the file's name and the position.
type Mistake { message: Text }

fn parse_file<T: Owned>(file: cli.File, parse: fn(Str) -> T fails scan.ParseError) -> T {
  text = io.read_text(file.path())
  parse(text) catch e {
    fail Mistake { message: "{file.path()}:{e.line}:{e.column}: {e.message}" }
  }
}

// Returns the file's text and its templates, which have to use each of the spared tables.
fn read_templates(file: cli.File, spared: [Text]) -> (Text, List<Template>) {
  (source, written) = parse_file(file, text => ("{text}", templates.parse(text)))
  refuse_unknown_tables(written, spared)
  (source, written)
}

fn refuse_unknown_tables(written: [Template], spared: [Text]) {
  unknown = Set.of(spared.filter(name => not written.any(template => template.uses_table(name))))
  if unknown.is_empty() { return }
  fail Mistake {
    message: "--spare: no step uses a table named {unknown.keys().sorted().join(" or ")}",
  }
}

fn check(file: cli.File, spared: [Text]) -> Report {
  (_, written) = read_templates(file, spared)
  plan = repairs.repair(written, spared)
  sections = [
    findings.conflict_graph(written),
    findings.dangerous_cycles(written, plan.cycles),
    findings.added_writes(plan),
  ]

  warnings = findings.spared_touches(plan, spared)
  Report {
    text: sections.join("\n"),
    warnings,
    exit_code: if plan.cycles.is_empty() { 0 } else { 1 },
  }
}

fn repair(file: cli.File, spared: [Text]) -> Report {
  (source, written) = read_templates(file, spared)
  plan = repairs.repair(written, spared)
  warnings = findings.spared_touches(plan, spared)
  Report { text: findings.repaired_source(source, plan), warnings }
}

fn load(store: cli.File, file: cli.File) -> Text {
  claim if succeeds { storage.Storage.save returned _ }

  changes = parse_file(file, records.parse_changes)
  storage.open_or_create(store.path()).save(changes)
  "Loaded {changes.size.with_noun("record", "records")}.\n"
}

fn dump(store: cli.File) -> Text {
  var changes = records.as_changes(storage.read(store.path()))
  records.sort(edit changes)
  changes.map(change => "{change}\n").join("")
}

fn run(store: cli.File, job: Job, options: RunOptions) -> Report {
  // It saves just what the sessions commit on the records that it holds the lock of, and has
  // nothing to report until it has.
  claim before storage.Storage.save(opened, changes) {
    changes
      == if options.unrepaired {
        job.without_repairs(opened.records, options.retry).changes
      } else {
        job.with_repairs(opened.records, options.retry).changes
      }
  }

  claim if succeeds { storage.Storage.save returned _ }

  opened = storage.open(store.path())
  trial = if options.unrepaired {
    job.without_repairs(opened.records, options.retry)
  } else {
    job.with_repairs(opened.records, options.retry)
  }

  opened.save(trial.changes)
  Report {
    text: trial.text,
    warnings: trial.warnings,
    exit_code: if trial.is_serializable { 0 } else { 1 },
  }
}

fn compare(store: cli.File, job: Job, options: CompareOptions) -> Report {
  base = storage.read(store.path())
  without = job.without_repairs(base, options.retry)
  repaired = job.with_repairs(base, options.retry)
  text = "== Without the repairs ==\n{without.text}\n== With the repairs ==\n{repaired.text}"
  Report { text, warnings: repaired.warnings }
}

fn read_job(templates_file: cli.File, sessions_file: cli.File, spared: [Text]) -> Job {
  (_, written) = read_templates(templates_file, spared)
  schedule = parse_file(sessions_file, text => schedules.parse(text, written))
  Job { written, schedule, spared }
}

fn carry_out(command: Command) -> Report {
  claim before storage.Storage.save(_, _) { command is :load(_, _) | :run(_, _, _, _) }

  match command {
    :check(file, options) => check(file, options.spare)
    :repair(file, options) => repair(file, options.spare)
    :load(store, file) => Report { text: load(store, file) }
    :dump(store) => Report { text: dump(store) }
    :run(store, set, schedule, options) =>
      run(store, read_job(set, schedule, options.spare), options)
    :compare(store, set, schedule, options) => {
      compare(store, read_job(set, schedule, options.spare), options)
    }
  }
}

fn report_error(exit_code: u8, message: Str) -> u8 {
  io.report(exit_code, "unskew: {system.unquoted_line(message)}")
}

fn main() -> u8 {
  options = cli.read<Options>("unskew") catch e { return cli.report(e) }
  report = carry_out(options.command) catch failure {
    return match failure {
      Mistake(mistake) => report_error(2, mistake.message)
      storage.Problem(problem) => report_error(3, problem.text())
      io.Error(error) => report_error(3, error.unquoted())
    }
  }

  for warning in report.warnings { Log.line("unskew: {system.unquoted_line(warning)}") }

  io.with_stdout(print => print(report.text)) catch e {
    return report_error(4, "the command was carried out, but its output was lost: {e.unquoted()}")
  }

  report.exit_code
}
