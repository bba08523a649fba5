// The files in a store's folder: their format, their compaction and damage to them.
import codec
import server/scenarios { read_file, read_file_bytes, remove_file, run_command, write_file }
import ../main { accounts, bank, failure, with_store }

test "a missing store, or a folder of other files, isn't taken for an empty store" with scenarios {
  with_store(bank, () => {
    expect run_command("dump other") == failure(3, "other: no such file or folder")
    remove_file("db/head")
    expect run_command("dump db") == failure(3, "db isn't a store")
    expect run_command("load db more") == failure(3, "db isn't a store")
  })
}

test "a log that's mostly out of date is replaced by a short one" with scenarios {
  with_store(bank, () => {
    expect run_command("load db churn").exit_code == 0
    expect read_file_bytes("db/log-1") is none
    expect read_file_bytes("db/log-2") is some(log) and log.size < 200
    expect run_command("dump db").stdout
      == "checking[\"ann\"] = 70\ncounter[] = 199\nsavings[\"ann\"] = 80\n"
  })
}

test "a transcript that's kept in the store's folder isn't taken for an old log" with scenarios {
  with_store(bank, () => {
    write_file("db/log-20270107", "what today's run printed")
    expect run_command("run db bank race").exit_code == 0
    expect read_file("db/log-20270107") == "what today's run printed"
  })
}

test "a save removes the earlier logs that a crash left, and nothing else" with scenarios {
  with_store(bank, () => {
    for _ in 0..2 { expect run_command("load db churn").exit_code == 0 }
    others = ["0", "00", "01", "+1", "-1", "1.txt", "5", ""].map(suffix => "db/log-{suffix}")
    for file in others + ["db/1", "db/log-1", "db/log-2"] { write_file(file, "left over") }
    expect run_command("load db more").exit_code == 0
    expect read_file("db/log-1") is none and read_file("db/log-2") is none
    for file in others + ["db/1"] { expect read_file(file) == "left over" }
  })
}

test "runs that change nothing don't grow the log for ever" with scenarios {
  with_store(bank, () => {
    write_file("look", "p run statement(\"ann\")\n")
    for _ in 0..110 { expect run_command("run db bank look").exit_code == 0 }
    expect read_file_bytes("db/log-1") is none
    expect run_command("dump db").stdout == accounts
  })
}

test "a change to any byte of a store, or a cut anywhere in it, is refused" with scenarios {
  with_store(bank, () => {
    expect run_command("load db more").exit_code == 0
    for file in ["db/head", "db/log-1"] {
      saved = read_file_bytes(file) else panic("the store has this file")
      refusal = failure(3, "{file} is damaged or missing")
      for at in 0..saved.size {
        write_file(file, concat([saved[..at], [saved[at] ^ 1], saved[at + 1..]]))
        expect run_command("dump db") == refusal
        write_file(file, saved[..at])
        expect run_command("load db more") == refusal
      }

      write_file(file, saved)
    }
  })
}

test "a store whose log is missing, or is another store's, is refused" with scenarios {
  with_store(bank, () => {
    write_file("others", accounts.replace("70", "71"))
    expect run_command("load other others").exit_code == 0
    write_file("db/log-1", read_file_bytes("other/log-1") else panic("the store has a log"))
    expect run_command("run db bank race") == failure(3, "db/log-1 is damaged or missing")
    remove_file("db/log-1")
    expect run_command("dump db") == failure(3, "db/log-1 is damaged or missing")
  })
}

// The other tests only read what the same code wrote, so they'd miss a change of format.
test "a store that the first release saved can still be read and added to" with scenarios {
  head = "a139948e83360487abfcfa011b3966a9a31850"
  log = "8163eca302949179a0c13d150182b7c318fc416162c1766b01c1d8f34178c1766b2482b7c318fc416260c1d8f3"
    + "42c3a982b7c318fc416361c13d15008163eca102949179a0c02ee782b7c318fc416260"

  with_store(bank, () => {
    write_file("db/head", codec.from_hex(head) else panic("it's hex"))
    write_file("db/log-1", codec.from_hex(log) else panic("it's hex"))
    expect run_command("load db accounts").exit_code == 0
    expect run_command("dump db").stdout == "a[1, \"x\"] = true\nc[false] = \"é\"\n" + accounts
  })
}
