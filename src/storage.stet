// Keeps the records in a folder, which has two files:
//
//   log-N   every change since the log was last compacted, in order
//   head    which log is in use, how much of it is committed, and the checksum of that part
//
// A save adds to the log, syncs it, and then replaces the head, which is the moment that it
// commits. So whatever lies past the head's size is left from a crash, and whatever is wrong before
// it is damage. Recovery never has to guess which of the two it has found.
//
// A file may be another store's too, through a hard link. So the only file that a save changes in
// place is a log that has no other name.
import bytes { Bytes }
import crc
import file_details
import io
import ./records { Change, Key, Records }

// A log is compacted once it has this many more changes than twice the number of records.
const compaction_slack = 100

data Head { generation: Size, size: Size, checksum: u32 }
Head is Bytes { is_saved = true }

// One save, as it's written in the log.
data Entry { changes: List<Change> }
Entry is Bytes { is_saved = true }

pub type Problem = not_a_store(Text) | damaged(Text) | replaced(Text) | maybe_saved(io.Error)

pub Problem is Shown {
  fn text(self) -> Text {
    match self {
      :not_a_store(folder) => "{folder} isn't a store"
      :damaged(file) => "{file} is damaged or missing"
      :replaced(folder) => "{folder} was replaced after this command read it, so nothing was saved"
      :maybe_saved(error) => {
        "{error.unquoted()}. Either all of the changes were saved or none, and dump will show which"
      }
    }
  }
}

// An open store. It holds the folder's lock until it's dropped.
pub type Storage {
  pub readonly records: Frozen<Records>,
  path: Path,
  folder: io.Folder,
  lock: io.Lock,
  head: Head,
  log_size: Int?,  // This includes any part that isn't committed.
  logged_changes: Int,
}

pub fn read(path: Path) -> Frozen<Records> {
  claim if succeeds { io.Folder.sync called }

  folder = io.Folder.open_to_read(path)
  lock = folder.lock(shared: true)

  // A save that was stopped may have replaced the head without syncing the folder. If the disk is
  // failing, the user needs the records all the more, so that's no reason to withhold them.
  folder.sync() catch error {
    Log.line("unskew: a power cut could still undo the latest save: {error}")
  }

  recover(path, folder, lock).records
}

pub fn open(path: Path) -> Storage {
  folder = io.Folder.open_to_edit(path)
  lock = folder.lock()
  recover(path, folder, lock)
}

// Makes an empty store if the folder is missing or empty.
pub fn open_or_create(path: Path) -> Storage {
  folder = io.Folder.open_or_create(path)
  lock = folder.lock()

  // A crash while the first head was being saved may have left its hidden draft.
  if folder.list_names().all(name => name.starts_with(".")) {
    save_head(folder, Head { generation: 1, size: 0, checksum: 0 })
  }

  recover(path, folder, lock)
}

fn recover(path: Path, take folder: io.Folder, take lock: io.Lock) -> Storage {
  head = read_head(folder)
  log_size = folder.stat(head.log_name())?.size
  log = read_log(folder, head)
  var current = Records(), logged_changes = 0, at = 0
  while at < log.size {
    entry = bytes.try_decode_at<Entry>(log, edit at) else fail damaged(folder, head.log_name())
    records.apply_all(edit current, entry.changes)

    // An empty entry counts too, or runs that change nothing would grow the log for ever.
    logged_changes += max(entry.changes.size, 1)
  }

  Storage { records: Frozen.of(current), path, folder, lock, head, log_size, logged_changes }
}

// Saves all of the changes or none. It uses up the store, since after a failure only the files can
// say which it was.
pub fn Storage.save(take self, changes: [Change]) {
  claim before save_head(_, _) { io.File.sync returned _ }
  claim if succeeds { io.Folder.save returned _ }
  claim before append(_, head, entry) { (old self).is_changed_by(head, entry, changes) }
  claim before save_head(_, head) { last append returned head }
  claim before remove_earlier_logs(_, kept) { last save_head(_, kept) returned _ }

  // The folder may hold the user's files too. A save only clears the name of the next log, before
  // it writes anything, and removes the logs that the store has used, once it has committed.
  claim before io.Folder.remove(_, name) {
    if append never called {
      name == log_name((old self).head.generation + 1)
    } else {
      save_head returned _ and any used in 1..=(old self).head.generation { name == log_name(used) }
    }
  }

  @records.edit_value(current => records.apply_all(edit current, changes))
  if @is_replaced() { fail Problem.replaced(@folder.name) }

  reason = @reason_for_new_log(changes.size)
  (start, entry) = match reason {
    none | some(:first_save) => (@head, Entry { changes })
    some(:hard_link) | some(:compaction) => {
      (@clear_next_log(), Entry { changes: records.as_changes(@records) })
    }
  }

  if reason is not none { @create_log(start.log_name()) }
  head = append(@folder, start, entry)
  save_head(@folder, head) catch error { fail Problem.maybe_saved(error) }

  // The changes are committed, so a failure here mustn't be reported as theirs. The next save
  // removes whatever is left.
  remove_earlier_logs(@folder, head) catch _ {}
}

// Whether the path now leads to another folder, or the head or the log isn't as it was read. The
// lock doesn't keep out a restore, and one can leave the sizes and times as they were.
fn Storage.is_replaced(self) -> Bool {
  named = io.stat(@path) else return true
  opened = @folder.stat() else return true
  if not named.is_same_file(opened) { return true }
  latest = read_head(@folder) catch Problem(_) { return true }
  _ = read_log(@folder, @head) catch Problem(_) { return true }
  latest != @head or @folder.stat(@head.log_name())?.size != @log_size
}

type NewLogReason =
  | hard_link   // The log has another name, so adding to it could change another store.
  | compaction  // The log would be mostly out of date.
  | first_save  // The head names a log that hasn't been made yet.

// Returns none if the save can add to the current log. `@records` must already have its changes.
fn Storage.reason_for_new_log(self, change_count: Size) -> NewLogReason? {
  log = file_details.metadata_in(@folder, @head.log_name())
  if log is some(found) and found.links > 1 { return :hard_link }
  if @logged_changes + change_count > 2 * @records.size + compaction_slack { return :compaction }
  if log is none { :first_save } else { none }
}

// Frees the next log's name, and returns the head of that log while it's empty. A crash or a
// restore may have left a file there, which can't be reused since it may be shared.
fn Storage.clear_next_log(self) -> Head {
  next = Head { generation: @head.generation + 1, size: 0, checksum: 0 }
  @folder.remove(next.log_name(), durable: false)
  next
}

// From the start, a new log is no more open than the current one, whose permissions it gets. A
// store that has never been saved to only has a head to go by.
fn Storage.create_log(self, name: Str) {
  model = if @folder.exists(@head.log_name()) { @head.log_name() } else { "head" }
  _ = @folder.create_new(name, replacing: model)
}

// Whether adding this entry to that head's log makes just these changes to the records. Either it
// lists them after the log that's in use, or it begins a new log with all that they leave.
spec fn Storage.is_changed_by(self, head: Head, entry: Entry, changes: [Change]) -> Bool {
  if head == @head { return entry.changes == changes }
  head.generation > @head.generation and head.size == 0 and head.checksum == 0 and every key: Key {
    records.value_after(entry.changes, key, :absent)
      == records.value_after(changes, key, records.value_in(@records, key))
  }
}

// Writes an entry after the committed part of a log, and returns the head that would commit it.
fn append(folder: io.Folder, head: Head, entry: Entry) -> Head {
  claim before io.Folder.open_to_write(_, name) { name == head.log_name() }

  // What has been committed is never cut off or written over.
  claim before io.File.resize(_, size) { size == head.size }
  claim before io.File.write_at(_, at, written) {
    at == head.size and written == bytes.encode(entry)
  }

  claim if succeeds { io.File.write_at returned _ }
  claim after io.File.write_at returned _ { io.File.sync called }

  // The new head takes in the whole entry, and nothing after it.
  claim if succeeds {
    result.generation == head.generation and result.size == head.size + bytes.encode(entry).size
  }

  encoded = bytes.encode(entry)
  log = folder.open_to_write(head.log_name())
  log.resize(head.size)
  log.write_at(head.size, encoded)
  log.sync()
  Head { ..head, size: head.size + encoded.size, checksum: crc.crc32c(head.checksum, encoded) }
}

fn read_log(folder: io.Folder, head: Head) -> List<u8> {
  if head.size == 0 { return [] }
  var log = folder.read(head.log_name()) catch io.Error { reason: :missing, .. } { [] }
  log.truncate(head.size)
  if log.size < head.size or crc.crc32c(0, log) != head.checksum {
    fail damaged(folder, head.log_name())
  }

  log
}

fn remove_earlier_logs(folder: io.Folder, head: Head) {
  claim before io.Folder.remove(_, name) { name != head.log_name() }

  for name in folder.list_names() {
    generation = name.trim_prefix("log-").to_int() else continue
    is_earlier_log = 1 <= generation < head.generation and name == log_name(generation)
    if is_earlier_log { folder.remove(name) }
  }
}

fn Head.log_name(self) -> Text { log_name(@generation) }

fn log_name(generation: Int) -> Text { "log-{generation}" }

// The file begins with a checksum of the rest.
fn save_head(folder: io.Folder, head: Head) {
  claim before io.Folder.save(_, name, contents) {
    name == "head" and contents.size >= 4 and contents[4..] == bytes.encode(head)
  }

  encoded = bytes.encode(head)
  folder.save("head", concat([crc.crc32c(0, encoded).le_bytes(), encoded]))
}

fn read_head(folder: io.Folder) -> Head {
  saved = folder.read("head") catch io.Error { reason: :missing, .. } {
    fail Problem.not_a_store(folder.name)
  }

  if saved.size < 4 or saved.le32(0) != crc.crc32c(0, saved[4..]) { fail damaged(folder, "head") }
  bytes.try_decode<Head>(saved[4..]) else fail damaged(folder, "head")
}

fn damaged(folder: io.Folder, name: Str) -> Problem { :damaged(folder.name_of(name)) }
