// Snapshot isolation in memory: every version of each record, and the rule for who may commit.
import ./key_index { KeyIndex, Written }
import ./records { Change, Key, Records, Value }
import ./span_touches { SpanTouches }
import ./spans { Shapes, Span }

// A count of commits. The snapshot at time n sees the first n of them.
pub type Time = Int

// A `touch` is a dummy write. It conflicts as a `put` does, but has no value to write.
pub type Write = put(Value) | touch

pub type Writes = Map<Key, Write>

// A dummy write of every key that fits. It came after that many of the transaction's `Writes`.
pub data TouchedSpan { span: Span, writes_before: Size }

// The write or touch for which a commit was refused.
pub type Clash = record(Key) | span(Span)

pub Clash is Shown {
  fn text(self) -> Text {
    match self {
      :record(key) => key.text()
      :span(span) => span.text()
    }
  }
}

// Whether a transaction with these writes and touched spans writes or touches the key.
pub spec fn takes_in(writes: Writes, touched: [TouchedSpan], key: Key) -> Bool {
  writes.has(key) or any touch in touched { touch.span.covers(key) }
}

pub data Version { time: Time, value: Value }

// What has happened to one record since the store was opened. A touch moves `last_written`, but
// adds no version.
type History { versions: List<Version> = [], last_written: Time = 0 }
  claim every version in @versions { version.time <= @last_written }
  claim every i in 0..@versions.size {
    every j in 0..i { @versions[j].time < @versions[i].time }
  }

// Old versions are never dropped, since a store only lasts for one command.
pub type Store {
  pub readonly base: Frozen<Records>,
  histories: Map<Key, History>,
  index: KeyIndex,
  touches: SpanTouches,
  pub readonly now: Time,
}
  claim @now >= 0 and @touches.now <= @now and @index.now <= @now
  claim every _, history in @histories { history.last_written <= @now }
  claim every key: Key {
    every since: Time {
      if @value_at(key, since) is not :absent { @index.lists(key, since) }
    }
  }
  claim every key: Key {
    every since: Time {
      every until: Time {
        if (until >= @now and @is_record_written(key, since))
            or (since <= until and @value_at(key, since) != @value_at(key, until)) {
          @index.lists_write(key, since, until)
        }
      }
    }
  }
  claim every method { identical(@base, old @base) }

// It can only be asked about spans of these shapes.
pub fn Store.new(take base: Frozen<Records>, take shapes: Shapes = Shapes.of([])) -> Store {
  claim result.now == 0 and identical(result.base, base)
  claim every key: Key { result.value_at(key, 0) == records.value_in(base, key) }

  index = KeyIndex(shapes, base)
  Store { base, histories: Map(), index, touches: SpanTouches(shapes), now: 0 }
}

// The record's value in the snapshot at that time.
pub fn Store.value_at(self, key: Key, snapshot: Time) -> Value {
  if @histories.get(key) is some(history) and history.value_at(snapshot) is some(value) {
    return value
  }

  records.value_in(@base, key)
}

// The records that fit the span, in the snapshot at that time.
pub fn Store.records_in(self, span: Span, snapshot: Time) -> Records {
  require @index.shapes.has(span)
  claim every key: Key {
    span.selects(SpecMap.of(result), key, @value_at(key, snapshot))
  }

  keys = @index.keys_in(span, snapshot)
  var found = Records()
  for at, key in keys {
    invariant every other: Key {
      if keys[..at].has(other) {
        span.selects(SpecMap.of(found), other, @value_at(other, snapshot))
      } else {
        not found.has(other)
      }
    }

    value = @value_at(key, snapshot)
    if value is not :absent { found[key] = value }
  }

  found
}

// The writes and touches of the span's records by which two snapshots may differ.
pub fn Store.writes_in(self, span: Span, earlier: Time, later: Time) -> [Written] {
  require @index.shapes.has(span) and earlier <= later
  claim every write in result { span.covers(write.key) }
  claim every key: Key {
    if span.covers(key) and @value_at(key, earlier) != @value_at(key, later) {
      any write in result { write.key == key }
    }
  }

  @index.writes_in(span, earlier, later)
}

// Whether a commit after that time has put or touched the record, or touched a span that it fits.
pub spec fn Store.is_written_since(self, key: Key, since: Time) -> Bool {
  @is_record_written(key, since) or @touches.is_touched_since(key, since)
}

// Commits the writes and touches of a transaction that began at `snapshot`. If another has since
// written or touched one of the same keys, it commits nothing and returns the earliest that
// clashed.
pub fn Store.commit(
  edit self,
  snapshot: Time,
  writes: Writes,
  touched: [TouchedSpan] = [],
) -> Clash? {
  // The first to commit wins, and nobody else is refused.
  claim if result is none {
    every key: Key {
      not (takes_in(writes, touched, key) and (old self).is_written_since(key, snapshot))
    }
  }

  claim if result is some(clash) { (old self).is_clash(clash, snapshot, writes, touched) }
  claim if result is none { @now == old @now + 1 } else { identical(self, old self) }
  claim every key: Key {
    every since: Time {
      @is_written_since(key, since)
        == ((old self).is_written_since(key, since)
          or (result is none and takes_in(writes, touched, key) and since < @now))
    }
  }

  // Earlier snapshots never change.
  claim every key: Key {
    every time: Time {
      if time <= old @now { @value_at(key, time) == (old self).value_at(key, time) }
    }
  }

  // The newest snapshot has each value that was put. All others, touched or not, are as they were.
  claim every key: Key {
    if result is none and writes.get(key) is some(:put(value)) {
      @value_at(key, @now) == value
    } else {
      @value_at(key, @now) == (old self).value_at(key, old @now)
    }
  }

  if @first_clash(snapshot, writes, touched) is some(clash) { return clash }
  @now += 1
  for at, touch in touched {
    invariant every key: Key {
      every since: Time {
        @touches.is_touched_since(key, since)
          == ((old @touches).is_touched_since(key, since)
            or (since < @now and any done in touched[..at] { done.span.covers(key) }))
      }
    }

    @touches.add(touch.span, @now)  // allow(slow-guard): a table has only a few shapes
  }

  spec touches = @touches
  for key, write in writes {
    invariant @now == old @now + 1 and identical(@touches, touches)
    invariant every other: Key {
      @has_taken(old self, other, if _rest.has(other) { none } else { writes.get(other) })
    }

    @write(key, write)
  }

  none
}

// Whether the record differs from how it was before by just this write, if any, made now.
spec fn Store.has_taken(self, before: Store, key: Key, write: Write?) -> Bool {
  every time: Time {
    @is_record_written(key, time)
        == (before.is_record_written(key, time) or (write is not none and time < @now))
      and @value_at(key, time)
        == if write is some(:put(value)) and time >= @now {
          value
        } else {
          before.value_at(key, time)
        }
  }
}

fn Store.write(edit self, key: Key, write: Write) {
  require @now > 0
  claim @now == old @now and identical(@touches, old @touches)
  claim every other: Key {
    @has_taken(old self, other, if other == key { write } else { none })
  }

  if @index.shapes.has_table(key.table_name) {
    value = if write is :put(new) { new } else { @value_at(key, @now) }
    @index.note_write(key, @now, is_present: value is not :absent)
  }

  @histories.get_or_insert(key, History {}).add(@now, write)
}

// Whether it's one of these writes or touches, and has a key that was written after the snapshot.
pub spec fn Store.is_clash(
  self,
  clash: Clash,
  snapshot: Time,
  writes: Writes,
  touched: [TouchedSpan],
) -> Bool {
  match clash {
    :record(key) => writes.has(key) and @is_written_since(key, snapshot)
    :span(span) => {
      (any touch in touched { touch.span == span })
        and any key: Key { span.covers(key) and @is_written_since(key, snapshot) }
    }
  }
}

fn Store.first_clash(self, snapshot: Time, writes: Writes, touched: [TouchedSpan]) -> Clash? {
  claim if result is some(clash) { @is_clash(clash, snapshot, writes, touched) }
  claim if result is none {
    every key: Key {
      not (takes_in(writes, touched, key) and @is_written_since(key, snapshot))
    }
  }

  late_touch = touched.first_where(touch => @is_span_written(touch.span, snapshot))
  var position = 0
  for key, _ in writes {
    if late_touch is some(touch) and touch.writes_before <= position { break }
    if @is_record_written(key, snapshot) or @touches.has_key(key, snapshot) { return :record(key) }
    position += 1
  }

  :span((try late_touch).span)
}

fn Store.is_record_written(self, key: Key, since: Time) -> Bool {
  @histories.get(key) is some(history) and history.last_written > since
}

fn Store.is_span_written(self, span: Span, since: Time) -> Bool {
  require @index.shapes.has(span)
  claim result == any key: Key { span.covers(key) and @is_written_since(key, since) }

  // The index is proved to miss no write, but not to list only real ones. So proving that nobody
  // loses without cause takes a look at the record's history. The first listed write settles it.
  @touches.overlaps(span, since)
    or @index.writes_in(span, since, @now).any(write => @is_record_written(write.key, since))
}

// How the newest records differ from those that the store began with, in order of their keys.
pub fn Store.changes(self) -> List<Change> {
  claim every change in result {
    change.value == @value_at(change.key, @now)
      and change.value != records.value_in(@base, change.key)
  }

  claim every key: Key {
    @value_at(key, @now) == records.value_in(@base, key)
      or any change in result { change.key == key }
  }

  var changes = @histories.filter_map((key, history) => {
    value = (try history.versions.last()).value
    if value == records.value_in(@base, key) { none } else { Change { key, value } }
  })

  records.sort(edit changes)
  changes
}

fn History.value_at(self, snapshot: Time) -> Value? {
  visible = @versions.partition_point(version => version.time <= snapshot)
  @versions.get(visible - 1)?.value
}

fn History.add(edit self, time: Time, write: Write) {
  require time > @last_written

  @last_written = time
  if write is :put(value) { @versions.push(Version { time, value }) }
}
