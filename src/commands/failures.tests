// Kills, power cuts, failing disks and commands that run at once.
import server/scenarios {
  CommandResult, check_all_or_nothing, check_concurrent, run_command, write_file,
}
import ../main { Writing, accounts, bank, with_store }

test "a run that fails has saved nothing, unless it says that it may have" with scenarios {
  with_store(bank, () => {
    write_file("pay", "p run deposit(\"ann\", 1)\n")
    passes = each(0..12)
    scenarios.main_host().edit_disk(disk => disk.failing_changes = [passes])
    result = run_command("run db bank pay")
    scenarios.main_host().edit_disk(disk => disk.failing_changes = [])
    after = run_command("dump db").stdout
    paid = accounts.replace("70", "71")
    if result.exit_code == 0 {
      expect after == paid
    } else {
      expect result.exit_code == 3 and result.stdout == ""
      expect after == accounts or (after == paid and result.stderr.contains("dump will show which"))
    }
  })
}

test "whatever fails, a command saves all of its changes or none" with scenarios {
  command = each(Writing.all)
  with_store(bank, () => check_all_or_nothing(command.arguments, reads: ["dump db"]))
}

// Prepares a command that marks two records with its number.
fn marking_command(kind: Writing, number: Int) -> Text {
  marks = "first[{number}] = true\nsecond[{number}] = true\n"
  match kind {
    :load => write_file("input{number}", marks)
    :compact => write_file("input{number}", "counter[] = 0\n".repeat(200) + marks)
    :run => write_file("input{number}", "p run mark({number})\n")
  }

  if kind is :run { "run db marker input{number}" } else { "load db input{number}" }
}

test "a reported commit outlasts the failures of the commands before and after it" with scenarios {
  set_time_limit(120s)
  kinds = [each(Writing.all), each(Writing.all), Writing.compact]
  with_store(bank, () => {
    write_file("marker", "template mark(n)\nwrite first[n] = true\nwrite second[n] = true\nend\n")
    commands = List.filled_by(kinds.size, number => marking_command(kinds[number], number))
    results = simulate(() => commands.map(command => run_command(command)))
    scenarios.power_loss()
    after = run_command("dump db")
    expect after.exit_code == 0 and after.stdout.contains("checking[\"ann\"] = 70\n")
    for number, result in results {
      is_saved = after.stdout.contains("first[{number}]")
      expect after.stdout.contains("second[{number}]") == is_saved
      if result.exit_code == 0 or result.stdout != "" { expect is_saved }
    }
  })
}

// `scenarios.power_loss` may happen to keep it.
fn lose_all_that_is_unsynced() { scenarios.main_host().edit_disk(disk => disk.restart(0)) }

test "after the disk fails a save, what dump shows outlasts a power cut" with scenarios {
  with_store(bank, () => {
    passes = each(0..12)
    scenarios.main_host().edit_disk(disk => disk.failing_changes = [passes])
    _ = run_command("load db more")
    scenarios.main_host().edit_disk(disk => disk.failing_changes = [])
    shown = run_command("dump db")
    lose_all_that_is_unsynced()
    expect run_command("dump db") == shown
  })
}

test "however a save is stopped, what the next command sees outlasts a power cut" with scenarios {
  set_time_limit(120s)
  saving = each(Writing.all).arguments
  looking = each("dump db", "compare db bank look", "run db bank look")
  with_store(bank, () => {
    write_file("look", "p run statement(\"ann\")\n")
    simulate(except: [:power_loss], () => { _ = run_command(saving) })
    shown = run_command(looking)
    expect shown.exit_code == 0
    lose_all_that_is_unsynced()
    expect run_command(looking) == shown
  })
}

test "a store that can't be synced can still be dumped, with a warning" with scenarios {
  with_store(bank, () => {
    scenarios.main_host().edit_disk(disk => disk.failing_syncs = 1)
    warning =
      `unskew: a power cut could still undo the latest save: "db": the system reported an error`
    expect run_command("dump db") == CommandResult { stdout: accounts, stderr: warning + "\n" }
  })
}

test "a store can be dumped from a disk that doesn't sync folders" with scenarios {
  with_store(bank, () => {
    scenarios.main_host().edit_disk(disk => disk.can_sync_folders = false)
    expect run_command("dump db") == CommandResult { stdout: accounts }
  })
}

test "whatever fails while a store is made, loading again makes it for good" with scenarios {
  with_store(bank, () => {
    simulate(() => { _ = run_command("load new accounts") })
    expect run_command("load new accounts").exit_code == 0
    scenarios.power_loss()
    expect run_command("dump new") == CommandResult { stdout: accounts }
  })
}

test "two commands at once act as if one ran after the other" with scenarios {
  first = each(Writing.all).arguments
  second = each(Writing.all.map(command => command.arguments) + ["dump db"])
  with_store(bank, () => check_concurrent(first, second, reads: ["dump db"]))
}

test "a reader isn't upset by a compaction" with scenarios {
  with_store(bank, () => check_concurrent("dump db", "load db churn", reads: ["dump db"]))
}
