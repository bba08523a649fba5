// Plays a schedule of overlapping sessions against the records, in memory.
import ./isolation
import ./records { Change, Key, Records, Value }
import ./schedules { Call, Move, Schedule }
import ./snapshots { Clash, Store }
import ./spans { Shapes }
import ./tally_cache { TallyCache }
import ./templates { Template }
import ./transactions { Effect, Stop, Transaction }

pub type Happening =
  | began
  | did(Effect)
  | committed
  | stopped(Stop)
  // Another session wrote this first.
  | lost(Clash)
  | aborted

pub data TraceEntry { call: Size, happening: Happening }

pub data Commit { call: Size, transaction: Transaction }

// `commits` are in the order that they were made, so the one at position n was made at time n + 1.
pub data Outcome { trace: List<TraceEntry>, commits: List<Commit>, changes: List<Change> }

// Each commit took every step of its call's template.
pub spec fn are_whole_runs(commits: [Commit], templates: [Template], calls: [Call]) -> Bool {
  every commit in commits {
    is_running(commit.transaction, commit.call, templates, calls)
      and commit.transaction.steps_taken == templates[calls[commit.call].template].steps.size
  }
}

// Each saw only earlier commits, and if two wrote or touched one record, the later saw the earlier.
pub spec fn are_isolated(commits: [Commit]) -> Bool {
  every later, commit in commits {
    0 <= commit.transaction.snapshot <= later
      and every earlier in commit.transaction.snapshot..later {
        every key: Key {
          not (commit.transaction.has_written_or_touched(key)
            and commits[earlier].transaction.has_written_or_touched(key))
        }
      }
  }
}

// What the last of these commits to put the record put there. Touches play no part in it.
pub spec fn value_after(commits: [Commit], base: Records, key: Key) -> Value {
  last = commits.last() else return records.value_in(base, key)
  if last.transaction.writes.get(key) is some(:put(value)) { return value }
  value_after(commits[..commits.size - 1], base, key)
}

// The changes are those of the records that the commits left different, with their last values.
pub spec fn are_what_was_put(changes: [Change], commits: [Commit], base: Records) -> Bool {
  (every change in changes {
    change.value == value_after(commits, base, change.key)
      and change.value != records.value_in(base, change.key)
  })
    and every key: Key {
      value_after(commits, base, key) == records.value_in(base, key)
        or any change in changes { change.key == key }
    }
}

spec fn is_running(
  transaction: Transaction,
  id: Int,
  templates: [Template],
  calls: [Call],
) -> Bool {
  0 <= id < calls.size
    and calls[id].template < templates.size
    and transaction.follows(templates[calls[id].template])
}

// A call's id is its position in `calls`.
type Engine {
  templates: [Template],
  calls: [Call],
  store: Store,
  cache: TallyCache = TallyCache(),
  open: Map<Size, Transaction> = Map(),
  trace: List<TraceEntry> = [],
  commits: List<Commit> = [],
}
  claim every id, transaction in @open { is_running(transaction, id, @templates, @calls) }
  claim every _, transaction in @open { 0 <= transaction.snapshot <= @store.now }
  claim @commits.size == @store.now
  claim @cache.agrees_with(@store)
  claim are_whole_runs(@commits, @templates, @calls) and are_isolated(@commits)
  claim every position, commit in @commits {
    every key: Key {
      if commit.transaction.has_written_or_touched(key) { @store.is_written_since(key, position) }
    }
  }
  claim every key: Key {
    @store.value_at(key, @store.now) == value_after(@commits, @store.base, key)
  }
  // The store and the open transactions hold just what the trace says that they should.
  claim isolation.reads_are_right(@trace, @store.base) and isolation.first_to_commit_wins(@trace)
  claim isolation.shows_commits(@trace, @commits) and isolation.commit_count(@trace) == @store.now
  claim every key: Key {
    @store.value_at(key, @store.now) == isolation.committed_value(@trace, @store.base, key)
  }
  claim every id, transaction in @open { isolation.describes(@trace, id, transaction) }
  claim every id, transaction in @open {
    every key: Key {
      @store.value_at(key, transaction.snapshot)
        == isolation.value_at_begin(@trace, @store.base, id, key)
    }
  }
  claim every id, transaction in @open {
    every key: Key {
      @store.is_written_since(key, transaction.snapshot) == isolation.is_overtaken(@trace, id, key)
    }
  }
  claim every method {
    identical(@templates, old @templates)
      and identical(@calls, old @calls)
      and identical(@store.base, old @store.base)
  }

// With `retries`, a call that loses a conflict is at once run again, on a new snapshot.
pub fn play(
  base: Frozen<Records>,
  templates: [Template],
  schedule: Schedule,
  retries: Bool = false,
) -> Outcome {
  claim are_whole_runs(result.commits, templates, schedule.calls)
  claim are_isolated(result.commits)
  claim are_what_was_put(result.changes, result.commits, base)
  claim every key: Key {
    records.value_after(result.changes, key, records.value_in(base, key))
      == isolation.committed_value(result.trace, base, key)
  }

  claim isolation.reads_are_right(result.trace, base)
  claim isolation.first_to_commit_wins(result.trace)
  claim isolation.shows_commits(result.trace, result.commits)

  store = Store.new(base, Shapes.of(templates.flat_map(template => template.shapes)))
  var engine = Engine { templates, calls: schedule.calls, store }
  for event in schedule.events {
    engine.make(event.move, event.call)
    if retries and engine.trace.last()?.happening is some(:lost(_)) {
      engine.make(:begin, event.call)
      engine.make(:commit, event.call)
    }
  }

  changes = engine.store.changes()
  Outcome { trace: take engine.trace, commits: take engine.commits, changes }
}

// A call that has been stopped is no longer open, and its later moves do nothing.
fn Engine.make(edit self, move: Move, id: Size) {
  match move {
    :begin => @begin(id)
    :step => _ = @step(id)
    :commit => {
      while @step(id) {}
      @commit(id)
    }
    :abort => if @open.swap_remove(id) is not none { note(edit @trace, id, :aborted) }
  }
}

fn Engine.begin(edit self, id: Size) {
  require id < @calls.size and @calls[id].template < @templates.size

  @open[id] = Transaction.begin(@store, @calls[id].arguments)
  note(edit @trace, id, :began)
}

// Returns whether the call took a step and can go on.
fn Engine.step(edit self, id: Size) -> Bool {
  claim result or @has_no_steps_left(id)

  edit transaction = @open.get(id) else return false
  taken = transaction.step(@templates[@calls[id].template], @store, edit @cache) catch stop {
    _ = @open.swap_remove(id)
    note(edit @trace, id, :stopped(stop))
    return false
  }

  effect = taken else return false
  note(edit @trace, id, :did(effect))
  true
}

spec fn Engine.has_no_steps_left(self, id: Size) -> Bool {
  transaction = @open.get(id) else return true
  transaction.steps_taken == @templates[@calls[id].template].steps.size
}

fn Engine.commit(edit self, id: Size) {
  proved require @has_no_steps_left(id)

  transaction = @open.swap_remove(id) else return
  if @store.commit(transaction.snapshot, transaction.writes, transaction.touched_spans)
      is some(clash) {
    note(edit @trace, id, :lost(clash))
  } else {
    @commits.push(Commit { call: id, transaction })
    note(edit @trace, id, :committed)
  }
}

fn note(edit trace: List<TraceEntry>, call: Size, take happening: Happening) {
  trace.push(TraceEntry { call, happening })
}
