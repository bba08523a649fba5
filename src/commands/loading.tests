// `load` and `dump`.
import server/scenarios { CommandResult, run_command, start_command, write_file }
import ../helpers
import ../main { accounts, bank, failure, with_store }

test "load adds, replaces and removes records" with scenarios {
  with_store(bank, () => {
    expect run_command("dump db") == CommandResult { stdout: accounts }
    expect run_command("load db more").exit_code == 0
    expect run_command("dump db").stdout == "checking[\"ann\"] = 70\nchecking[\"bob\"] = 5\n"
  })
}

test "a file with a mistake loads nothing" with scenarios {
  with_store(bank, () => {
    write_file("bad", "a[1] = 1\na[2] 2\n")
    expect run_command("load db bad") == failure(2, "bad:2:6: expected `=`")
    expect run_command("dump db").stdout == accounts
  })
}

test "a file whose lines end with a bare CR isn't taken for one long comment" with scenarios {
  with_store(bank, () => {
    problem = "a line has to end with LF or CR LF"
    write_file("old_records", "a[1] = 1  # the first\ra[2] = 2\r")
    expect run_command("load db old_records") == failure(2, "old_records:1:22: {problem}")
    expect run_command("dump db").stdout == accounts
    write_file("old_bank", helpers.bank.replace("\n", "\r"))
    expect run_command("check old_bank") == failure(2, "old_bank:1:59: {problem}")
  })
}

test "keys of every kind are loaded from lines with CR LF, and dumped in order" with scenarios {
  with_store(bank, () => {
    mixed = """
      # Keys of every kind
      k["b"] = "say \\"hi\\" # \\\\"

      k[10] = 1  # replaced below
      k[9, 1] = true
      k[9] = false
      k[-2] = 0
      k[true] = 1
      k[false] = 2
      k[] = 3
      gone[] = 4
      k[10] = 5
      gone[] = none

      """
    write_file("mixed.records", mixed.replace("\n", "\r\n"))
    expect run_command("load new mixed.records") == CommandResult { stdout: "Loaded 11 records.\n" }
    stdout = """
      k[] = 3
      k[false] = 2
      k[true] = 1
      k[-2] = 0
      k[9] = false
      k[9, 1] = true
      k[10] = 5
      k["b"] = "say \\"hi\\" # \\\\"

      """
    expect run_command("dump new") == CommandResult { stdout }
  })
}

test "a reader that goes away ends the tool with 141" with scenarios {
  with_store(bank, () => {
    process = start_command("dump db")
    process.close_output()
    expect process.wait_for_exit(1m) == 141
  })
}
