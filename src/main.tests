// The tests in commands/ run the real main on a simulated machine, and have a file for each
// subject. This file has what they share.
import io
import server/scenarios { CommandResult, run_command, write_file }
import ./helpers

// What a test begins with: the records in its store, one to a line, and its files, by name.
pub data Setup { records: Text, files: List<(Text, Text)> = [] }

// Runs a test's commands on a machine that has the setup's files, and its records in the store db.
pub fn with_store(setup: Setup, scene: fn()) {
  scenarios.run(main, autostart: false, files: [("start.records", setup.records)], () => {
    for (name, text) in setup.files { write_file(name, text) }
    stdout = "Loaded {setup.records.count("\n")} records.\n"
    expect run_command("load db start.records") == CommandResult { stdout }
    scene()
  })
}

const bank_sessions: Str = embed "../examples/bank.sessions"
pub const accounts = "checking[\"ann\"] = 70\nsavings[\"ann\"] = 80\n"

pub const bank = Setup {
  records: accounts,
  files: [
    ("accounts", accounts),
    ("bank", helpers.bank),
    ("race", bank_sessions),
    ("more", "checking[\"bob\"] = 5\nsavings[\"ann\"] = none\n"),
    ("churn", List.filled_by(200, n => "counter[] = {n}\n").join("")),
  ],
}

pub fn failure(exit_code: Int, message: Str) -> CommandResult {
  CommandResult { exit_code, stderr: "unskew: {message}\n" }
}

const race_start = """
    left   begin withdraw_checking("ann", 100)
    right  begin withdraw_savings("ann", 100)
    left   read checking["ann"] = 70
    left   read savings["ann"] = 80
    left   requirement met
    left   write checking["ann"] = -30
    left   committed

  """

pub const unrepaired_race = race_start + """
    right  read checking["ann"] = 70
    right  read savings["ann"] = 80
    right  requirement met
    right  write savings["ann"] = -20
    right  committed
    audit  begin statement("ann")
    audit  read checking["ann"] = -30
    audit  read savings["ann"] = -20
    audit  show "ann", -50
    audit  committed
  Changed records:
    checking["ann"] = -30
    savings["ann"] = -20
  No one-at-a-time order fits these reads and writes:
    left read savings["ann"] before right overwrote it
    right read checking["ann"] before left overwrote it

  """

pub const repaired_race = """
  Repairs:
    withdraw_savings touches checking[customer] (line 12), to break C1: withdraw_checking -> withdraw_savings -> withdraw_checking
  Sessions:
  {race_start}  right  touch checking["ann"] = 70
    right  read savings["ann"] = 80
    right  requirement met
    right  write savings["ann"] = -20
    right  rolled back: another session wrote checking["ann"] first
    audit  begin statement("ann")
    audit  read checking["ann"] = -30
    audit  read savings["ann"] = 80
    audit  show "ann", 50
    audit  committed
  Changed records:
    checking["ann"] = -30
  Same as one at a time: left, audit

  """

// `churn` is long enough to have the log compacted.
pub table Writing | arguments: Str {
  load            | "load db more"
  compact         | "load db churn"
  run             | "run db bank race"
}

// Does what the user would in a shell.
pub fn on_machine<T: Owned>(work: fn() -> T fails io.Error) -> T {
  scenarios.main_host().run_function(() => work() catch error { panic("{error}") })
}

const ledger_records = """
  ledger["ann", 1] = 100
  ledger["ann", 2] = -30
  ledger["ann", 2, "note"] = "rent"
  ledger["bob", 1] = 50
  booked["lathe", 14, "ann"] = true
  count[] = 7

  """

const book = """
  template book(machine, day, who)
    read n = count booked[machine, day, *]
    require n < 2
    write booked[machine, day, who] = true
  end

  """

pub const ledgers = Setup { records: ledger_records, files: [("book.templates", book)] }
