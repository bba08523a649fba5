// `run` and `compare`.
import server/scenarios { CommandResult, run_command, write_file }
import ../main { accounts, bank, failure, repaired_race, unrepaired_race, with_store }

test "compare shows the sessions with and without the repairs, and saves neither" with scenarios {
  with_store(bank, () => {
    stdout = "== Without the repairs ==\nSessions:\n{unrepaired_race}\n"
      + "== With the repairs ==\n{repaired_race}"
    expect run_command("compare db bank race") == CommandResult { stdout }
    expect run_command("dump db").stdout == accounts
  })
}

test "run saves what the repaired templates commit" with scenarios {
  with_store(bank, () => {
    expect run_command("run db bank race") == CommandResult { stdout: repaired_race }
    expect run_command("dump db").stdout == accounts.replace("70", "-30")
  })
}

test "run --unrepaired saves an anomaly, and exits with 1" with scenarios {
  with_store(bank, () => {
    expect run_command("run db bank race --unrepaired")
      == CommandResult { exit_code: 1, stdout: "Sessions:\n{unrepaired_race}" }
    expect run_command("dump db").stdout == accounts.replace("70", "-30").replace("80", "-20")
  })
}

test "a touch is printed with what it saw, and neither makes nor changes a record" with scenarios {
  with_store(bank, () => {
    write_file(
      "peek",
      """
        template peek(who)
          touch balance = checking[who]
          let is_rich = balance ?? 0 > 100
          write checking[who] = 0 when is_rich
        end
        """,
    )

    write_file("peeks", "p run peek(\"ann\")\nq run peek(\"eve\")\nr begin peek(\"ann\")\n")
    stdout = """
      Nothing needs repair.
      Sessions:
        p  begin peek("ann")
        p  touch checking["ann"] = 70
        p  let is_rich = false
        p  skip the write to checking["ann"]
        p  committed
        q  begin peek("eve")
        q  touch checking["eve"] = none
        q  let is_rich = false
        q  skip the write to checking["eve"]
        q  committed
        r  begin peek("ann")
        r  rolled back: it wasn't asked to commit
      No records changed.
      Same as one at a time: p, q

      """
    expect run_command("run db peek peeks") == CommandResult { stdout }
    expect run_command("dump db").stdout == accounts
  })
}

test "with --retry, the loser runs again and finds too little money" with scenarios {
  with_store(bank, () => {
    result = run_command("{each("run", "compare")} db bank race --retry")
    expect result.stdout.contains("right  rolled back: the requirement on line 14 isn't met\n")
  })
}

test "a fault rolls back only its own session, and a mistake in the file runs none" with scenarios {
  with_store(bank, () => {
    write_file("fault", "p run deposit(\"eve\", 1)\nq run deposit(\"ann\", 1)\n")
    write_file("typo", "p run deposit(\"ann\", 1)\nq commit\n")
    expect run_command("run db bank fault").stdout
      .contains("p  rolled back: line 21: expected a number, but got none\n")
    expect run_command("run db bank typo") == failure(2, "typo:2:3: q hasn't begun")
    expect run_command("dump db").stdout == accounts.replace("70", "71")
  })
}
