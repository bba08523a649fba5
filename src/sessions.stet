// Plays a schedule of overlapping sessions against the records, in memory.
import ./records { Change, Key, Records }
import ./schedules { Call, Move, Schedule }
import ./snapshots { Store }
import ./templates { Template }
import ./transactions { Effect, Stop, Transaction }

pub type Happening =
  | began
  | did(Effect)
  | committed
  | stopped(Stop)
  // Another session wrote this record first.
  | lost(Key)
  | aborted

pub data TraceEntry { call: Size, happening: Happening }

pub data Commit { call: Size, transaction: Transaction }

// `commits` are in the order that they were made, so the one at position n was made at time n + 1.
pub data Outcome { trace: List<TraceEntry>, commits: List<Commit>, changes: List<Change> }

type Engine {
  store: Store,
  open: Map<Size, Transaction> = Map(),
  trace: List<TraceEntry> = [],
  commits: List<Commit> = [],
}

// With `retries`, a call that loses a conflict is at once run again, on a new snapshot.
pub fn play(
  base: Frozen<Records>,
  templates: [Template],
  schedule: Schedule,
  retries: Bool = false,
) -> Outcome {
  var engine = Engine { store: Store.new(base) }
  for event in schedule.events {
    call = schedule.calls[event.call]
    template = templates[call.template]
    engine.make(event.move, event.call, call, template)
    if retries and engine.trace.last()?.happening is some(:lost(_)) {
      engine.make(:begin, event.call, call, template)
      engine.make(:commit, event.call, call, template)
    }
  }

  changes = engine.store.changes()
  Outcome { trace: take engine.trace, commits: take engine.commits, changes }
}

// A call that has been stopped is no longer open, and its later moves do nothing.
fn Engine.make(edit self, move: Move, id: Size, call: Call, template: Template) {
  match move {
    :begin => {
      @open[id] = Transaction.begin(@store, call.arguments)
      @note(id, :began)
    }
    :step => _ = @step(id, template)
    :commit => {
      while @step(id, template) {}
      @commit(id)
    }
    :abort => if @open.swap_remove(id) is not none { @note(id, :aborted) }
  }
}

// Returns whether the call took a step and can go on.
fn Engine.step(edit self, id: Size, template: Template) -> Bool {
  edit transaction = @open.get(id) else return false
  taken = transaction.step(template, @store) catch stop {
    _ = @open.swap_remove(id)
    @note(id, :stopped(stop))
    return false
  }

  effect = taken else return false
  @note(id, :did(effect))
  true
}

fn Engine.commit(edit self, id: Size) {
  transaction = @open.swap_remove(id) else return
  if @store.commit(transaction.snapshot, transaction.writes) is some(key) {
    @note(id, :lost(key))
  } else {
    @note(id, :committed)
    @commits.push(Commit { call: id, transaction })
  }
}

fn Engine.note(edit self, call: Size, take happening: Happening) {
  @trace.push(TraceEntry { call, happening })
}
