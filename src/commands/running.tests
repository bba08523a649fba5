// `run` and `compare`.
import server/scenarios { CommandResult, run_command, write_file }
import ../main { Setup, accounts, bank, failure, repaired_race, unrepaired_race, with_store }

test "compare shows the sessions with and without the repairs, and saves neither" with scenarios {
  with_store(bank, () => {
    stdout = "== Without the repairs ==\nSessions:\n{unrepaired_race}\n"
      + "== With the repairs ==\n{repaired_race}"
    expect run_command("compare db bank race") == CommandResult { stdout }
    expect run_command("dump db").stdout == accounts
  })
}

test "run saves what the repaired templates commit" with scenarios {
  with_store(bank, () => {
    expect run_command("run db bank race") == CommandResult { stdout: repaired_race }
    expect run_command("dump db").stdout == accounts.replace("70", "-30")
  })
}

test "run --unrepaired saves an anomaly, and exits with 1" with scenarios {
  with_store(bank, () => {
    expect run_command("run db bank race --unrepaired")
      == CommandResult { exit_code: 1, stdout: "Sessions:\n{unrepaired_race}" }
    expect run_command("dump db").stdout == accounts.replace("70", "-30").replace("80", "-20")
  })
}

test "a touch is printed with what it saw, and neither makes nor changes a record" with scenarios {
  with_store(bank, () => {
    write_file(
      "peek",
      """
        template peek(who)
          touch balance = checking[who]
          let is_rich = balance ?? 0 > 100
          write checking[who] = 0 when is_rich
        end
        """,
    )

    write_file("peeks", "p run peek(\"ann\")\nq run peek(\"eve\")\nr begin peek(\"ann\")\n")
    stdout = """
      Nothing needs repair.
      Sessions:
        p  begin peek("ann")
        p  touch checking["ann"] = 70
        p  let is_rich = false
        p  skip the write to checking["ann"]
        p  committed
        q  begin peek("eve")
        q  touch checking["eve"] = none
        q  let is_rich = false
        q  skip the write to checking["eve"]
        q  committed
        r  begin peek("ann")
        r  rolled back: it wasn't asked to commit
      No records changed.
      Same as one at a time: p, q

      """
    expect run_command("run db peek peeks") == CommandResult { stdout }
    expect run_command("dump db").stdout == accounts
  })
}

test "with --retry, the loser runs again and finds too little money" with scenarios {
  with_store(bank, () => {
    result = run_command("{each("run", "compare")} db bank race --retry")
    expect result.stdout.contains("right  rolled back: the requirement on line 14 isn't met\n")
  })
}

test "a fault rolls back only its own session, and a mistake in the file runs none" with scenarios {
  with_store(bank, () => {
    write_file("fault", "p run deposit(\"eve\", 1)\nq run deposit(\"ann\", 1)\n")
    write_file("typo", "p run deposit(\"ann\", 1)\nq commit\n")
    expect run_command("run db bank fault").stdout
      .contains("p  rolled back: line 21: expected a number, but got none\n")
    expect run_command("run db bank typo") == failure(2, "typo:2:3: q hasn't begun")
    expect run_command("dump db").stdout == accounts.replace("70", "71")
  })
}

const share = """
  template share(id, n, by)
    let each = n / by
    show each, n % by, if each < 0 or not by > 0 then "owes" else "gets"
    write share[id] = each when each != 0
  end

  """

const sharing = Setup { records: accounts, files: [("share.templates", share)] }

test "run prints each call's arithmetic, and saves nothing for a skipped write or a rollback"
    with scenarios {
  with_store(sharing, () => {
    calls = """
      a run share(1, -7, 2)
      a run share(2, 1, 2)
      b begin share(3, 1, 0)
      b step
      b step
      b commit
      c begin share(4, 8, 2)
      c step
      c step
      c step

      """
    write_file("share.sessions", calls)
    stdout = """
      Nothing needs repair.
      Sessions:
        a    begin share(1, -7, 2)
        a    let each = -3
        a    show -3, -1, "owes"
        a    write share[1] = -3
        a    committed
        a.2  begin share(2, 1, 2)
        a.2  let each = 0
        a.2  show 0, 1, "gets"
        a.2  skip the write to share[2]
        a.2  committed
        b    begin share(3, 1, 0)
        b    rolled back: line 2: can't divide by 0
        c    begin share(4, 8, 2)
        c    let each = 4
        c    show 4, 0, "gets"
        c    write share[4] = 4
        c    rolled back: it wasn't asked to commit
      Changed records:
        share[1] = -3
      Same as one at a time: a, a.2

      """
    expect run_command("run db share.templates share.sessions") == CommandResult { stdout }
    expect run_command("dump db") == CommandResult { stdout: accounts + "share[1] = -3\n" }
  })
}

test "a call with too few arguments is a mistake, and the calls before it aren't run"
    with scenarios {
  with_store(sharing, () => {
    write_file("typo.sessions", "a run share(5, 6, 2)\nb run share(6, 6)\n")
    expect run_command("run db share.templates typo.sessions")
      == failure(2, "typo.sessions:2:7: share takes 3 arguments")
    expect run_command("dump db") == CommandResult { stdout: accounts }
  })
}

test "with --unrepaired, the printed order may swap one session's own calls" with scenarios {
  with_store(Setup { records: "sale[0] = 1\nsale[1] = 2\n" }, () => {
    scripts = """
      template copy()
        read v = sale[0]
        write first[] = v
      end
      template put()
        write sale[0] = 2
      end
      template look()
        read v = first[]
      end

      """
    write_file("copy.templates", scripts)
    write_file("copy.sessions", "b begin copy()\na run put()\na run look()\nb commit\n")
    stdout = """
      Sessions:
        b    begin copy()
        a    begin put()
        a    write sale[0] = 2
        a    committed
        a.2  begin look()
        a.2  read first[] = none
        a.2  committed
        b    read sale[0] = 1
        b    write first[] = 1
        b    committed
      Changed records:
        first[] = 1
        sale[0] = 2
      Same as one at a time: a.2, b, a

      """
    expect run_command("run db copy.templates copy.sessions --unrepaired")
      == CommandResult { stdout }
  })
}
