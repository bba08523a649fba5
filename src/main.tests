// These tests run the real main on a simulated machine.
import codec
import io
import server/scenarios {
  CommandResult, read_file, read_file_bytes, remove_file, run_command, start_command, write_file,
}
import ./helpers

// What a test begins with: the records in its store, one to a line, and its files, by name.
pub data Setup { records: Text, files: List<(Text, Text)> = [] }

// Runs a test's commands on a machine that has the setup's files, and its records in the store db.
pub fn with_store(setup: Setup, scene: fn()) {
  scenarios.run(main, autostart: false, files: [("start.records", setup.records)], () => {
    for (name, text) in setup.files { write_file(name, text) }
    stdout = "Loaded {setup.records.count("\n")} records.\n"
    expect run_command("load db start.records") == CommandResult { stdout }
    scene()
  })
}

const bank_sessions: Str = embed "../examples/bank.sessions"
pub const accounts = "checking[\"ann\"] = 70\nsavings[\"ann\"] = 80\n"

pub const bank = Setup {
  records: accounts,
  files: [
    ("accounts", accounts),
    ("bank", helpers.bank),
    ("race", bank_sessions),
    ("more", "checking[\"bob\"] = 5\nsavings[\"ann\"] = none\n"),
    ("churn", List.filled_by(200, n => "counter[] = {n}\n").join("")),
  ],
}

pub fn failure(exit_code: Int, message: Str) -> CommandResult {
  CommandResult { exit_code, stderr: "unskew: {message}\n" }
}

const swaps = """
  template left(k)
    read v = x[k]
    write y[k] = v
  end
  template right(k)
    read v = y[k]  # as it was
    write x[k] = v
  end

  """

test "check shows the graph and each dangerous cycle, and exits with 1" with scenarios {
  with_store(bank, () => {
    write_file("swaps", swaps)
    stdout = """
      Possible conflicts:
        left   -> left   write-write          y
        left   -> right  read-write, exposed  x
        left   -> right  write-read           y
        right  -> left   read-write, exposed  y
        right  -> left   write-read           x
        right  -> right  write-write          x

      Dangerous cycles:
        C1: left -> right -> left
          left reads x[k] (line 2), which right overwrites (line 7)
          right reads y[k] (line 6), which left overwrites (line 3)

      Repairs:
        right touches y[k] (line 6), to break C1: left -> right -> left

      """
    expect run_command("check swaps") == CommandResult { exit_code: 1, stdout }
  })
}

test "check exits with 0 if the templates are safe, and with 2 for a mistake" with scenarios {
  with_store(bank, () => {
    write_file("safe", "template look(k)\nread v = x[k]\nend\n")
    expect run_command("check safe") == CommandResult {
      stdout: "No two runs can conflict.\n\nNo dangerous cycles.\n\nNothing needs repair.\n",
    }

    expect run_command("check accounts") == failure(2, "accounts:1:1: expected `template`")
  })
}

test "check shows that two runs which only touch a record can conflict" with scenarios {
  with_store(bank, () => {
    write_file("hold", "template hold(k)\ntouch v = x[k]\nend\n")
    write_file("holds", "p begin hold(1)\nq run hold(1)\np commit\n")
    expect run_command("run db hold holds").stdout.contains("another session wrote x[1] first")
    expect run_command("check hold").stdout
      .starts_with("Possible conflicts:\n  hold  -> hold  touch-touch  x\n\nNo dangerous cycles.")
  })
}

const two_cycles = """
  template move(a, b)
    read v = x[a]
    write x[b] = v
  end
  template look(k)
    read v = y[k]
    read w = z[k]
  end
  template copy(k)
    read v = z[k]
    write y[k] = v
  end
  template set(k)
    write z[k] = 1
  end

  """

test "each added write is printed with its own cycle" with scenarios {
  with_store(bank, () => {
    write_file("two", two_cycles)
    (_, some(cycles)) = run_command("check two").stdout.cut_text("Dangerous cycles:\n") else {
      panic("there are cycles")
    }

    expect cycles == """
        C1: move -> move -> move
          move reads x[a] (line 2), which another move overwrites (line 3)
          move reads x[a] (line 2), which another move overwrites (line 3)
        C2: look -> copy -> set -> look
          look reads y[k] (line 6), which copy overwrites (line 11)
          copy reads z[k] (line 10), which set overwrites (line 14)
          set writes z[k] (line 14), which look reads (line 7)

      Repairs:
        move touches x[a] (line 2), to break C1: move -> move -> move
        copy touches z[k] (line 10), to break C2: look -> copy -> set -> look

      """

    note = "# Was a read. This breaks the cycle"
    expect run_command("repair two").stdout
      == two_cycles
        .replace("read v = x[a]", "{note} C1: move -> move -> move\n  touch v = x[a]")
        .replace("read v = z[k]", "{note} C2: look -> copy -> set -> look\n  touch v = z[k]")
  })
}

test "repair changes only the chosen reads, and nothing the second time" with scenarios {
  with_store(bank, () => {
    repaired = swaps.replace(
      "  read v = y[k]",
      "  # Was a read. This breaks the cycle C1: left -> right -> left\n  touch v = y[k]",
    )

    line_end = each("\n", "\r\n")
    stdout = repaired.replace("\n", line_end)
    write_file("swaps", swaps.replace("\n", line_end))
    expect run_command("repair swaps") == CommandResult { stdout }
    write_file("repaired", stdout)
    expect run_command("repair repaired") == CommandResult { stdout }
    expect run_command("check repaired").exit_code == 0
  })
}

test "load adds, replaces and removes records" with scenarios {
  with_store(bank, () => {
    expect run_command("dump db") == CommandResult { stdout: accounts }
    expect run_command("load db more").exit_code == 0
    expect run_command("dump db").stdout == "checking[\"ann\"] = 70\nchecking[\"bob\"] = 5\n"
  })
}

test "a file with a mistake loads nothing" with scenarios {
  with_store(bank, () => {
    write_file("bad", "a[1] = 1\na[2] 2\n")
    expect run_command("load db bad") == failure(2, "bad:2:6: expected `=`")
    expect run_command("dump db").stdout == accounts
  })
}

test "a file whose lines end with a bare CR isn't taken for one long comment" with scenarios {
  with_store(bank, () => {
    problem = "a line has to end with LF or CR LF"
    write_file("old_records", "a[1] = 1  # the first\ra[2] = 2\r")
    expect run_command("load db old_records") == failure(2, "old_records:1:22: {problem}")
    expect run_command("dump db").stdout == accounts
    write_file("old_bank", helpers.bank.replace("\n", "\r"))
    expect run_command("check old_bank") == failure(2, "old_bank:1:59: {problem}")
  })
}

test "a missing store, or a folder of other files, isn't taken for an empty store" with scenarios {
  with_store(bank, () => {
    expect run_command("dump other") == failure(3, "other: no such file or folder")
    remove_file("db/head")
    expect run_command("dump db") == failure(3, "db isn't a store")
    expect run_command("load db more") == failure(3, "db isn't a store")
  })
}

test "a log that's mostly out of date is replaced by a short one" with scenarios {
  with_store(bank, () => {
    expect run_command("load db churn").exit_code == 0
    expect read_file_bytes("db/log-1") is none
    expect read_file_bytes("db/log-2") is some(log) and log.size < 200
    expect run_command("dump db").stdout
      == "checking[\"ann\"] = 70\ncounter[] = 199\nsavings[\"ann\"] = 80\n"
  })
}

test "a transcript that's kept in the store's folder isn't taken for an old log" with scenarios {
  with_store(bank, () => {
    write_file("db/log-20270107", "what today's run printed")
    expect run_command("run db bank race").exit_code == 0
    expect read_file("db/log-20270107") == "what today's run printed"
  })
}

test "a save removes the earlier logs that a crash left, and nothing else" with scenarios {
  with_store(bank, () => {
    for _ in 0..2 { expect run_command("load db churn").exit_code == 0 }
    others = ["0", "00", "01", "+1", "-1", "1.txt", "5", ""].map(suffix => "db/log-{suffix}")
    for file in others + ["db/1", "db/log-1", "db/log-2"] { write_file(file, "left over") }
    expect run_command("load db more").exit_code == 0
    expect read_file("db/log-1") is none and read_file("db/log-2") is none
    for file in others + ["db/1"] { expect read_file(file) == "left over" }
  })
}

test "runs that change nothing don't grow the log for ever" with scenarios {
  with_store(bank, () => {
    write_file("look", "p run statement(\"ann\")\n")
    for _ in 0..110 { expect run_command("run db bank look").exit_code == 0 }
    expect read_file_bytes("db/log-1") is none
    expect run_command("dump db").stdout == accounts
  })
}

test "a change to any byte of a store, or a cut anywhere in it, is refused" with scenarios {
  with_store(bank, () => {
    expect run_command("load db more").exit_code == 0
    for file in ["db/head", "db/log-1"] {
      saved = read_file_bytes(file) else panic("the store has this file")
      refusal = failure(3, "{file} is damaged or missing")
      for at in 0..saved.size {
        write_file(file, concat([saved[..at], [saved[at] ^ 1], saved[at + 1..]]))
        expect run_command("dump db") == refusal
        write_file(file, saved[..at])
        expect run_command("load db more") == refusal
      }

      write_file(file, saved)
    }
  })
}

test "a store whose log is missing, or is another store's, is refused" with scenarios {
  with_store(bank, () => {
    write_file("others", accounts.replace("70", "71"))
    expect run_command("load other others").exit_code == 0
    write_file("db/log-1", read_file_bytes("other/log-1") else panic("the store has a log"))
    expect run_command("run db bank race") == failure(3, "db/log-1 is damaged or missing")
    remove_file("db/log-1")
    expect run_command("dump db") == failure(3, "db/log-1 is damaged or missing")
  })
}

// The other tests only read what the same code wrote, so they'd miss a change of format.
test "a store that the first release saved can still be read and added to" with scenarios {
  head = "a139948e83360487abfcfa011b3966a9a31850"
  log = "8163eca302949179a0c13d150182b7c318fc416162c1766b01c1d8f34178c1766b2482b7c318fc416260c1d8f3"
    + "42c3a982b7c318fc416361c13d15008163eca102949179a0c02ee782b7c318fc416260"

  with_store(bank, () => {
    write_file("db/head", codec.from_hex(head) else panic("it's hex"))
    write_file("db/log-1", codec.from_hex(log) else panic("it's hex"))
    expect run_command("load db accounts").exit_code == 0
    expect run_command("dump db").stdout == "a[1, \"x\"] = true\nc[false] = \"é\"\n" + accounts
  })
}

const race_start = """
    left   begin withdraw_checking("ann", 100)
    right  begin withdraw_savings("ann", 100)
    left   read checking["ann"] = 70
    left   read savings["ann"] = 80
    left   requirement met
    left   write checking["ann"] = -30
    left   committed

  """

pub const unrepaired_race = race_start + """
    right  read checking["ann"] = 70
    right  read savings["ann"] = 80
    right  requirement met
    right  write savings["ann"] = -20
    right  committed
    audit  begin statement("ann")
    audit  read checking["ann"] = -30
    audit  read savings["ann"] = -20
    audit  show "ann", -50
    audit  committed
  Changed records:
    checking["ann"] = -30
    savings["ann"] = -20
  No one-at-a-time order fits these reads and writes:
    left read savings["ann"] before right overwrote it
    right read checking["ann"] before left overwrote it

  """

pub const repaired_race = """
  Repairs:
    withdraw_savings touches checking[customer] (line 12), to break C1: withdraw_checking -> withdraw_savings -> withdraw_checking
  Sessions:
  {race_start}  right  touch checking["ann"] = 70
    right  read savings["ann"] = 80
    right  requirement met
    right  write savings["ann"] = -20
    right  rolled back: another session wrote checking["ann"] first
    audit  begin statement("ann")
    audit  read checking["ann"] = -30
    audit  read savings["ann"] = 80
    audit  show "ann", 50
    audit  committed
  Changed records:
    checking["ann"] = -30
  Same as one at a time: left, audit

  """

test "compare shows the sessions with and without the repairs, and saves neither" with scenarios {
  with_store(bank, () => {
    stdout = "== Without the repairs ==\nSessions:\n{unrepaired_race}\n"
      + "== With the repairs ==\n{repaired_race}"
    expect run_command("compare db bank race") == CommandResult { stdout }
    expect run_command("dump db").stdout == accounts
  })
}

test "run saves what the repaired templates commit" with scenarios {
  with_store(bank, () => {
    expect run_command("run db bank race") == CommandResult { stdout: repaired_race }
    expect run_command("dump db").stdout == accounts.replace("70", "-30")
  })
}

test "run --unrepaired saves an anomaly, and exits with 1" with scenarios {
  with_store(bank, () => {
    expect run_command("run db bank race --unrepaired")
      == CommandResult { exit_code: 1, stdout: "Sessions:\n{unrepaired_race}" }
    expect run_command("dump db").stdout == accounts.replace("70", "-30").replace("80", "-20")
  })
}

test "a touch is printed with what it saw, and neither makes nor changes a record" with scenarios {
  with_store(bank, () => {
    write_file(
      "peek",
      """
        template peek(who)
          touch balance = checking[who]
          let is_rich = balance ?? 0 > 100
          write checking[who] = 0 when is_rich
        end
        """,
    )

    write_file("peeks", "p run peek(\"ann\")\nq run peek(\"eve\")\nr begin peek(\"ann\")\n")
    stdout = """
      Nothing needs repair.
      Sessions:
        p  begin peek("ann")
        p  touch checking["ann"] = 70
        p  let is_rich = false
        p  skip the write to checking["ann"]
        p  committed
        q  begin peek("eve")
        q  touch checking["eve"] = none
        q  let is_rich = false
        q  skip the write to checking["eve"]
        q  committed
        r  begin peek("ann")
        r  rolled back: it wasn't asked to commit
      No records changed.
      Same as one at a time: p, q

      """
    expect run_command("run db peek peeks") == CommandResult { stdout }
    expect run_command("dump db").stdout == accounts
  })
}

test "with --retry, the loser runs again and finds too little money" with scenarios {
  with_store(bank, () => {
    result = run_command("{each("run", "compare")} db bank race --retry")
    expect result.stdout.contains("right  rolled back: the requirement on line 14 isn't met\n")
  })
}

test "a fault rolls back only its own session, and a mistake in the file runs none" with scenarios {
  with_store(bank, () => {
    write_file("fault", "p run deposit(\"eve\", 1)\nq run deposit(\"ann\", 1)\n")
    write_file("typo", "p run deposit(\"ann\", 1)\nq commit\n")
    expect run_command("run db bank fault").stdout
      .contains("p  rolled back: line 21: expected a number, but got none\n")
    expect run_command("run db bank typo") == failure(2, "typo:2:3: q hasn't begun")
    expect run_command("dump db").stdout == accounts.replace("70", "71")
  })
}

// `churn` is long enough to have the log compacted.
pub table Writing | arguments: Str {
  load            | "load db more"
  compact         | "load db churn"
  run             | "run db bank race"
}

// Does what the user would in a shell.
pub fn on_machine<T: Owned>(work: fn() -> T fails io.Error) -> T {
  scenarios.main_host().run_function(() => work() catch error { panic("{error}") })
}

test "a reader that goes away ends the tool with 141" with scenarios {
  with_store(bank, () => {
    process = start_command("dump db")
    process.close_output()
    expect process.wait_for_exit(1m) == 141
  })
}

const ledger_records = """
  ledger["ann", 1] = 100
  ledger["ann", 2] = -30
  ledger["ann", 2, "note"] = "rent"
  ledger["bob", 1] = 50
  booked["lathe", 14, "ann"] = true
  count[] = 7

  """

const book = """
  template book(machine, day, who)
    read n = count booked[machine, day, *]
    require n < 2
    write booked[machine, day, who] = true
  end

  """

pub const ledgers = Setup { records: ledger_records, files: [("book.templates", book)] }

const readme: Str = embed "../README.md"
const workshop_records: Str = embed "../examples/workshop.records"
const workshop_templates: Str = embed "../examples/workshop.templates"
const workshop_sessions: Str = embed "../examples/workshop.sessions"

test "the README's example of totals prints what it says" with scenarios {
  (_, some(rest)) = readme.cut_text("Among the steps are these:\n") else panic("it has an example")
  quoted = rest.cut_text("\nBookings").0.lines().filter(line => not line.is_blank())
  scenarios.run(main, autostart: false, files: [("records", workshop_records)], () => {
    write_file("templates", workshop_templates)
    write_file("sessions", workshop_sessions)
    expect run_command("load shop records").exit_code == 0
    printed = run_command("compare shop templates sessions").stdout
    expect quoted.size > 10
    for line in quoted { expect printed.lines().has(line.trim_prefix("    ")) }
  })
}

pub const shop_records: Str = embed "../examples/shop.records"
pub const shop_templates: Str = embed "../examples/shop.templates"
pub const shop_sessions: Str = embed "../examples/shop.sessions"

test "the README's example of sparing prints what it says" with scenarios {
  (_, some(rest)) = readme.cut_text("## Sparing a table\n") else panic("it has an example")
  blocks = rest.cut_text("\n## ").0.split_text("\n\n").filter(block => block.starts_with("    "))
  [commands, usual, sparing] = blocks else panic("it has the commands and two outputs")
  scenarios.run(main, autostart: false, () => {
    write_file("examples/shop.records", shop_records)
    write_file("examples/shop.templates", shop_templates)
    write_file("examples/shop.sessions", shop_sessions)
    results = commands.lines().map(line => run_command(line.trim_prefix("    out/unskew ")))
    expect results.map(ran => ran.exit_code) == [0, 0, 0]
    for at, quoted in [usual, sparing] {
      (_, some(printed)) =
        results[at + 1].stdout.cut_text("== With the repairs ==") else panic("it's a comparison")
      for line in quoted.lines() { expect printed.lines().has(line.trim_prefix("    ")) }
    }
  })
}
