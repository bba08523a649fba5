// Snapshot isolation in memory: every version of each record, and the rule for who may commit.
import ./key_index { KeyIndex }
import ./records { Change, Key, Records, Value }
import ./spans { Shapes, Span }

// A count of commits. The snapshot at time n sees the first n of them.
pub type Time = Int

// A `touch` is a dummy write. It conflicts as a `put` does, but has no value to write.
pub type Write = put(Value) | touch

pub type Writes = Map<Key, Write>

pub data Version { time: Time, value: Value }

// What has happened to one record since the store was opened. A touch moves `last_written`, but
// adds no version.
type History { versions: List<Version> = [], last_written: Time = 0 }
  claim every version in @versions { version.time <= @last_written }
  claim every i in 0..@versions.size {
    every j in 0..i { @versions[j].time < @versions[i].time }
  }

// Old versions are never dropped, since a store only lasts for one command.
pub type Store {
  pub readonly base: Frozen<Records>,
  histories: Map<Key, History>,
  index: KeyIndex,
  pub readonly now: Time,
}
  claim @now >= 0
  claim every _, history in @histories { history.last_written <= @now }
  claim every key: Key {
    if @base.has(key) or @histories.has(key) { @index.lists(key) }
  }
  claim every method { identical(@base, old @base) }

// It can only be asked about spans of these shapes.
pub fn Store.new(take base: Frozen<Records>, take shapes: Shapes = Shapes()) -> Store {
  claim every key: Key { result.value_at(key, 0) == records.value_in(base, key) }

  var index = KeyIndex(shapes)
  for key, _ in base { index.add(key) }
  Store { base, histories: Map(), index, now: 0 }
}

// The record's value in the snapshot at that time.
pub fn Store.value_at(self, key: Key, snapshot: Time) -> Value {
  if @histories.get(key) is some(history) and history.value_at(snapshot) is some(value) {
    return value
  }

  records.value_in(@base, key)
}

// The records that fit the span, in the snapshot at that time.
pub fn Store.records_in(self, span: Span, snapshot: Time) -> Records {
  require @index.shapes.has(span)
  claim every key: Key { span.selects(result, key, @value_at(key, snapshot)) }

  keys = @index.keys_in(span)
  prove every key: Key {
    if span.covers(key) and @value_at(key, snapshot) is not :absent { keys.has(key) }
  } by {
    prove @base.has(key) or @histories.has(key)
    prove @index.lists(key)
  }

  var found = Records()
  for at, key in keys {
    invariant every other: Key {
      if keys[..at].has(other) {
        span.selects(found, other, @value_at(other, snapshot))
      } else {
        not found.has(other)
      }
    }

    value = @value_at(key, snapshot)
    if value is not :absent { found[key] = value }
  }

  found
}

// When a commit last put or touched the record, or 0 if none has.
pub fn Store.last_written(self, key: Key) -> Time { @histories.get(key)?.last_written else 0 }

// Commits the writes of a transaction that began at `snapshot`. If another has since written one of
// the same records, it commits nothing and returns that record's key.
pub fn Store.commit(edit self, snapshot: Time, writes: Writes) -> Key? {
  // The first to commit wins, and nobody else is refused.
  claim (result is none) == every key, _ in writes { (old self).last_written(key) <= snapshot }
  claim if result is some(key) { writes.has(key) and (old self).last_written(key) > snapshot }
  claim if result is none { @now == old @now + 1 } else { identical(self, old self) }
  claim every key: Key {
    @last_written(key)
      == if result is none and writes.has(key) { @now } else { (old self).last_written(key) }
  }

  // Earlier snapshots never change.
  claim every key: Key {
    every time: Time {
      if time <= old @now { @value_at(key, time) == (old self).value_at(key, time) }
    }
  }

  // The newest snapshot has each value that was put. All others, touched or not, are as they were.
  claim every key: Key {
    if result is none and writes.get(key) is some(:put(value)) {
      @value_at(key, @now) == value
    } else {
      @value_at(key, @now) == (old self).value_at(key, old @now)
    }
  }

  for key, _ in writes {
    if @last_written(key) > snapshot { return key }
  }

  @now += 1
  for key, write in writes {
    if @index.shapes.has_table(key.table_name) and not (@base.has(key) or @histories.has(key)) {
      @index.add(key)
    }

    @histories.get_or_insert(key, History {}).add(@now, write)
  }

  none
}

// How the newest records differ from those that the store began with, in order of their keys.
pub fn Store.changes(self) -> List<Change> {
  claim every change in result {
    change.value == @value_at(change.key, @now)
      and change.value != records.value_in(@base, change.key)
  }

  claim every key: Key {
    @value_at(key, @now) == records.value_in(@base, key)
      or any change in result { change.key == key }
  }

  var changes = @histories.filter_map((key, history) => {
    value = (try history.versions.last()).value
    if value == records.value_in(@base, key) { none } else { Change { key, value } }
  })

  records.sort(edit changes)
  changes
}

fn History.value_at(self, snapshot: Time) -> Value? {
  visible = @versions.partition_point(version => version.time <= snapshot)
  @versions.get(visible - 1)?.value
}

fn History.add(edit self, time: Time, write: Write) {
  require time > @last_written

  @last_written = time
  if write is :put(value) { @versions.push(Version { time, value }) }
}
