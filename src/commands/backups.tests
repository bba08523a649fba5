// Copies of a store that are made with hard links, and restores during a command.
import sim
import server/scenarios {
  CommandResult, check_all_or_nothing, check_concurrent, read_file_bytes, run_command, write_file,
}
import ../helpers { copy_by_links }
import ../main { Writing, accounts, bank, failure, on_machine, repaired_race, with_store }

test "saving in a hard-linked copy leaves the original as it was" with scenarios {
  with_store(bank, () => {
    on_machine(() => copy_by_links("db", "trial"))
    write_file("bob", "checking[\"bob\"] = 500\n")
    expect run_command("load db bob").exit_code == 0
    expect run_command("run trial bank race") == CommandResult { stdout: repaired_race }
    stdout = "checking[\"ann\"] = 70\nchecking[\"bob\"] = 500\nsavings[\"ann\"] = 80\n"
    expect run_command("dump db") == CommandResult { stdout }
    expect run_command("dump trial") == CommandResult { stdout: accounts.replace("70", "-30") }
  })
}

test "a store and its hard-linked copy can be saved to at once" with scenarios {
  command = each(Writing.all).arguments
  with_store(bank, () => {
    on_machine(() => copy_by_links("db", "trial"))
    write_file("cy", "checking[\"cy\"] = 1\n")
    check_concurrent(command, "load trial cy", reads: ["dump db", "dump trial"])
  })
}

test "whatever fails, a save in a hard-linked store is all or nothing" with scenarios {
  with_store(bank, () => {
    on_machine(() => copy_by_links("db", "trial"))
    check_all_or_nothing("load db more", reads: ["dump db", "dump trial"])
  })
}

// The head and the first log of db.
fn db_files() -> List<(Text, List<u8>)> {
  ["db/head", "db/log-1"].map(file => ("{file}", read_file_bytes(file) else panic("it's there")))
}

fn put_back(files: [(Text, List<u8>)]) {
  for (file, contents) in files { write_file(file, contents) }
}

test "a run whose store is restored after it was read says so, and saves nothing" with scenarios {
  with_store(bank, () => {
    backup = db_files()
    write_file("pay", "p run deposit(\"ann\", 1)\n")
    expect run_command("run db bank pay").exit_code == 0
    latest = db_files()

    // The restore comes later each time, until it's after the whole store has been read.
    var operation = 0
    loop {
      put_back(latest)
      operation += 1
      (result, restore) = sim.pause_at_file_operation(
        operation,
        1m,
        () => run_command("run db bank race"),
        _ => put_back(backup),
      )

      expect restore is not none
      has_read_backup = result == CommandResult { stdout: repaired_race }
      has_read_half_of_each = result == failure(3, "db/log-1 is damaged or missing")
      if has_read_backup or has_read_half_of_each { continue }
      expect result
        == failure(3, "db was replaced after this command read it, so nothing was saved")
      break
    }

    expect db_files() == backup
    expect run_command("dump db") == CommandResult { stdout: accounts }
  })
}
