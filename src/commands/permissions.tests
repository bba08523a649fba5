// The permissions of a store's files, during and after a save.
import file_details
import io
import sim
import unix
import server/scenarios { read_file, run_command, write_file }
import ../helpers { copy_by_links }
import ../main { bank, on_machine, with_store }
import ../storage

// Every file in db, even a hidden one.
fn db_details() -> List<(Text, unix.Metadata)> {
  on_machine(() => io.list_names("db").filter_map(name => {
    (name, try file_details.metadata("db/{name}", follow: false))
  }))
}

fn set_db_permissions(mode: Int, group: Int? = none) {
  on_machine(
    () => for name in io.list_names("db") {
      file_details.chown("db/{name}", none, group)
      file_details.chmod("db/{name}", mode)
    }
  )
}

test "private records stay private when the log is compacted" with scenarios {
  with_store(bank, () => {
    set_db_permissions(0o600)
    for _ in 0..52 { expect run_command("load db accounts").exit_code == 0 }
    expect db_details().map(((name, file)) => "{name} {file.mode.to_radix(8, 3)}")
      == ["head 600", "log-2 600"]
  })
}

// Each way in which a save comes by its log.
type LogSource = current | compaction | hard_link | leftover | first

// Gets db ready, with those permissions, and returns the command that saves.
fn LogSource.prepare(self, mode: Int, group: Int) -> Text {
  if self is :hard_link { on_machine(() => copy_by_links("db", "trial")) }
  if self is :first {
    on_machine(() => {
      io.remove_tree("db")
      _ = storage.open_or_create("db") catch storage.Problem(problem) { panic("{problem}") }
    })
  }

  set_db_permissions(mode, group)

  // Whoever has opened a public file can read what's put in it later, as they can by another name.
  write_file("public", "left over")
  if self is :leftover {
    on_machine(() => file_details.make_hard_link("public", "db/log-2"))
  }

  if self is :compaction | :leftover { "load db churn" } else { "load db more" }
}

test "a save keeps the files' permissions, and none is more open even for a moment" with scenarios {
  source = each(LogSource.all)
  (mode, umask, group) = (each(0o600, 0o640, 0o660), each(0, 0o077), 50)
  operation = each(1..=100)
  with_store(bank, () => {
    command = source.prepare(mode, group)
    scenarios.main_host().edit_disk(disk => disk.default_umask = umask)
    (result, midway) =
      sim.pause_at_file_operation(operation, 1m, () => run_command(command), _ => db_details())
    if operation == 100 { expect midway is none }
    public = on_machine(() => file_details.metadata("public", follow: false))
    for (_, file) in midway else [] {
      allowed = if file.group == group { mode } else { 0o600 }
      expect (file.mode | allowed) == allowed or file.inode == public?.inode
    }

    expect result.exit_code == 0 and read_file("public") == "left over"
    expect db_details().map(((_, file)) => (file.mode, file.group)) == [(mode, group); 2]
  })
}
