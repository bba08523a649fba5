// These tests put stores through what a user does to their files between commands.
import system { FakeDisk }
import ./helpers { copy_by_links }

with Fs, Disk, FileInfo, FileControl = FakeDisk.new()

// A save makes fewer changes to the disk than this.
const most_disk_changes = 24

type Cut = Int where 0 <= it < most_disk_changes

// With `cut_after`, the power fails after that many changes to the disk.
data Saving { compacts: Bool, cut_after: Cut? }

fn mark(number: Int) -> Change {
  Change { key: Key { table_name: "mark", parts: [:number(number)] }, value: :flag(true) }
}

fn Saving.changes(self, number: Int) -> List<Change> {
  List.filled(if @compacts { 4 * compaction_slack } else { 1 }, mark(number))
}

// Adds the record with that number. Returns whether the save was reported.
fn Saving.attempt(self, path: Path, number: Int) -> Bool {
  changes = @changes(number)
  cut = @cut_after else {
    open_or_create(path).save(changes)
    return true
  }

  var is_reported = true
  Disk.power_loss_after = cut
  open_or_create(path).save(changes) catch _ { is_reported = false }
  Disk.restart(number)
  is_reported
}

type StoreNumber = Int where 0 <= it < 3
type Linking = save(StoreNumber, Saving) | link(from: StoreNumber, to: StoreNumber)

fn path_of(store: Int) -> Path { "./store{store}" }

fn check_stores_stay_apart(steps: [Linking]) {
  var expected = List.filled(3, Records())
  for store in 0..3 { open_or_create(path_of(store)).save([]) }
  for number, step in steps {
    match step {
      :link(from, to) => if from != to {
        copy_by_links(path_of(from), path_of(to))
        expected[to] = expected[from]
      }
      :save(store, saving) => {
        if saving.attempt(path_of(store), number) or read(path_of(store)).has(mark(number).key) {
          records.apply(edit expected[store], mark(number))
        }
      }
    }

    for store, held in expected { expect read(path_of(store)).value == held }
  }
}

test "however stores are linked, each has just what was saved to it" (steps: List<Linking>) {
  check_stores_stay_apart(steps)
}

test "linked stores stay apart when what a crash left behind is linked too" {
  crash = Saving { compacts: each(false, true), cut_after: each(0..most_disk_changes) }
  saving = Saving { compacts: each(false, true), cut_after: none }
  check_stores_stay_apart([
    :save(0, saving),
    :save(0, crash),
    :link(0, 1),
    :save(1, saving),
    :save(0, saving),
    :save(1, saving),
  ])
}

type Restore = copied_over | renamed_over | head_only | logs_only | folder_moved | folder_removed

fn Restore.put_back(self, backup: Path, store: Path) {
  if self is :folder_moved { io.rename(store, "moved") }
  if self is :folder_removed { io.remove_tree(store) }
  io.make_folders(store)
  for (name, contents) in files_in(backup) {
    if (self is :head_only and name != "head") or (self is :logs_only and name == "head") {
      continue
    }

    if self is :renamed_over {
      io.save("{store}/{name}", contents)
    } else {
      file = io.open_to_write("{store}/{name}")
      file.resize(0)
      file.add(contents)
    }
  }
}

fn files_in(folder: Path) -> List<(Text, List<u8>)> {
  if not io.exists(folder) { return [] }
  io.list_names(folder).map(name => (name, io.read("{folder}/{name}")))
}

type MarkNumber = Int where 0 <= it < 3

// Makes a store by saves that each add a record, and may compact the log.
fn make_store(path: Path, saves: [(MarkNumber, Bool)]) {
  _ = open_or_create(path)
  for (number, compacts) in saves {
    _ = Saving { compacts, cut_after: none }.attempt(path, number)
  }
}

// The backup may be older or newer than the store, or have gone another way, even to the same size.
test "a save is refused, and changes no file, just if its store is no longer the one it read" (
  shared: List<(MarkNumber, Bool)>,
  ours: (MarkNumber, Bool)?,
  theirs: (MarkNumber, Bool)?,
  restore: Restore,
  compacts: Bool,
) {
  make_store("db", shared + [ours].filter_map(save => save))
  make_store("backup", shared + [theirs].filter_map(save => save))
  opened = open("db")
  in_use: List<Text> = ["head", opened.head.log_name()]
  before = files_in("db").filter(file => in_use.has(file.0))
  var expected = copy opened.records.value
  restore.put_back("backup", "db")
  (restored, moved) = (files_in("db"), files_in("moved"))

  changes = Saving { compacts, cut_after: none }.changes(9)
  var refusal = ""
  opened.save(changes) catch Problem(problem) { refusal = problem.text() }
  has_changed = restored.filter(file => in_use.has(file.0)) != before
  if has_changed or restore is :folder_moved | :folder_removed {
    expect refusal == "db was replaced after this command read it, so nothing was saved"
    expect files_in("db") == restored and files_in("moved") == moved
  } else {
    records.apply_all(edit expected, changes)
    expect refusal == "" and read("db").value == expected
  }
}

test "a newer backup's log isn't cut short while its head is still to be copied" {
  make_store("db", [(0, false)])
  make_store("backup", [(0, false), (0, false)])
  opened = open("db")
  Restore.logs_only.put_back("backup", "db")
  expect opened.save([mark(2)]) fails Problem.replaced("db")
  Restore.head_only.put_back("backup", "db")
  expect files_in("db") == files_in("backup")
}

test "a store that has gone since it was read isn't made again" {
  make_store("db", [(1, false)])
  opened = open("db")
  io.remove_tree(each("db", "db/head", "db/log-1"))
  left = files_in("db")
  expect opened.save([mark(2)]) fails Problem(_)
  expect files_in("db") == left
}

test "a store can still be saved to if it has only been copied since it was read" {
  make_store("db", [(1, false)])
  opened = open("db")
  copy_by_links("db", "backup")
  backup = files_in("backup")
  opened.save([mark(2)])
  expect read("db").size == 2 and files_in("backup") == backup
}
