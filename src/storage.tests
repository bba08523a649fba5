// These tests put stores through what a user does to their files between commands.
import file_details
import system { FakeDisk }

with Fs, Disk, FileInfo, FileControl = FakeDisk.new()

// A save makes fewer changes to the disk than this.
const most_disk_changes = 24

type Cut = Int where 0 <= it < most_disk_changes

// With `cut_after`, the power fails after that many changes to the disk.
data Saving { compacts: Bool, cut_after: Cut? }

fn mark(number: Int) -> Change {
  Change { key: Key { table_name: "mark", parts: [:number(number)] }, value: :flag(true) }
}

// Adds a record that no other save does. Returns whether the save was reported.
fn Saving.attempt(self, path: Path, number: Int) -> Bool {
  changes = List.filled(if @compacts { 4 * compaction_slack } else { 1 }, mark(number))
  cut = @cut_after else {
    open_or_create(path).save(changes)
    return true
  }

  var is_reported = true
  Disk.power_loss_after = cut
  open_or_create(path).save(changes) catch _ { is_reported = false }
  Disk.restart(number)
  is_reported
}

// As `rm -r to; cp -al from to` does.
fn copy_by_links(from: Path, to: Path) {
  io.remove_tree(to)
  io.make_folders(to)
  for name in io.list_names(from) { file_details.make_hard_link("{from}/{name}", "{to}/{name}") }
  io.sync(to)
}

type StoreNumber = Int where 0 <= it < 3
type Linking = save(StoreNumber, Saving) | link(from: StoreNumber, to: StoreNumber)

fn path_of(store: Int) -> Path { "./store{store}" }

fn check_stores_stay_apart(steps: [Linking]) {
  var expected = List.filled(3, Records())
  for store in 0..3 { open_or_create(path_of(store)).save([]) }
  for number, step in steps {
    match step {
      :link(from, to) => if from != to {
        copy_by_links(path_of(from), path_of(to))
        expected[to] = expected[from]
      }
      :save(store, saving) => {
        if saving.attempt(path_of(store), number) or read(path_of(store)).has(mark(number).key) {
          records.apply(edit expected[store], mark(number))
        }
      }
    }

    for store, held in expected { expect read(path_of(store)).value == held }
  }
}

test "however stores are linked, each has just what was saved to it" (steps: List<Linking>) {
  check_stores_stay_apart(steps)
}

test "that holds when what a crash left behind is linked too" {
  crash = Saving { compacts: each(false, true), cut_after: each(0..most_disk_changes) }
  saving = Saving { compacts: each(false, true), cut_after: none }
  check_stores_stay_apart([
    :save(0, saving),
    :save(0, crash),
    :link(0, 1),
    :save(1, saving),
    :save(0, saving),
    :save(1, saving),
  ])
}
