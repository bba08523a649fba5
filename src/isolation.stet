// What snapshot isolation means, in terms of nothing but the records that a run began with and the
// steps that it prints. It knows nothing of versions or times, and nothing here runs.
//
// A call that's retried begins again, so each question about a call is about its latest beginning.
import ./records { Key, Records, Value }
import ./sessions { Commit, TraceEntry }
import ./transactions { Transaction }

// Every read, even that of a session which is later rolled back, sees the session's own latest
// write of the record, or else the record as it was when the session began. Every total is of just
// the records that reading each key that fits would find.
pub spec fn reads_are_right(trace: [TraceEntry], base: Records) -> Bool {
  last = trace.last() else return true
  earlier = trace[..trace.size - 1]
  reads_are_right(earlier, base) and match last.happening {
    :did(:read(key, value)) | :did(:touched(key, value)) =>
      value == seen(earlier, base, last.call, key)
    :did(:read_total(total, span, value)) | :did(:touched_total(total, span, value)) => {
      any found: SpecMap<Key, Value> {
        total.gives(found, value) and every key: Key {
          span.selects(found, key, seen(earlier, base, last.call, key))
        }
      }
    }
    else => true
  }
}

pub spec fn seen(trace: [TraceEntry], base: Records, call: Int, key: Key) -> Value {
  own_write(trace, call, key) else value_at_begin(trace, base, call, key)
}

// No session commits a write or a touch of a record that another has committed since it began, and
// a session only loses for that reason.
pub spec fn first_to_commit_wins(trace: [TraceEntry]) -> Bool {
  last = trace.last() else return true
  earlier = trace[..trace.size - 1]
  first_to_commit_wins(earlier) and match last.happening {
    :committed => every key: Key {
      not (has_written_or_touched(earlier, last.call, key)
        and is_overtaken(earlier, last.call, key))
    }
    :lost(:record(key)) =>
      has_written_or_touched(earlier, last.call, key) and is_overtaken(earlier, last.call, key)
    :lost(:span(span)) => {
      (every key: Key {
        if span.covers(key) { has_written_or_touched(earlier, last.call, key) }
      }) and any key: Key { span.covers(key) and is_overtaken(earlier, last.call, key) }
    }
    else => true
  }
}

// What the last session to commit a write of the record wrote there. Touches play no part in it.
pub spec fn committed_value(trace: [TraceEntry], base: Records, key: Key) -> Value {
  last = trace.last() else return records.value_in(base, key)
  earlier = trace[..trace.size - 1]
  if last.happening is :committed and own_write(earlier, last.call, key) is some(value) {
    return value
  }

  committed_value(earlier, base, key)
}

pub spec fn value_at_begin(trace: [TraceEntry], base: Records, call: Int, key: Key) -> Value {
  last = trace.last() else return records.value_in(base, key)
  earlier = trace[..trace.size - 1]
  if last.call == call and last.happening is :began { return committed_value(earlier, base, key) }
  value_at_begin(earlier, base, call, key)
}

pub spec fn own_write(trace: [TraceEntry], call: Int, key: Key) -> Value? {
  last = try trace.last()
  if last.call == call {
    if last.happening is :began { return none }
    if last.happening is :did(:wrote(written, value)) and written == key { return value }
  }

  own_write(trace[..trace.size - 1], call, key)
}

// Whether the call has written or touched the record.
pub spec fn has_written_or_touched(trace: [TraceEntry], call: Int, key: Key) -> Bool {
  last = trace.last() else return false
  if last.call == call {
    if last.happening is :began { return false }
    if last.happening is :did(effect) and effect.writes_or_touches(key) { return true }
  }

  has_written_or_touched(trace[..trace.size - 1], call, key)
}

// Whether a write or a touch of the record has been committed since the call began.
pub spec fn is_overtaken(trace: [TraceEntry], call: Int, key: Key) -> Bool {
  last = trace.last() else return false
  earlier = trace[..trace.size - 1]
  if last.call == call and last.happening is :began { return false }
  (last.happening is :committed and has_written_or_touched(earlier, last.call, key))
    or is_overtaken(earlier, call, key)
}

// Whether the call has read the record from its snapshot, and not from its own writes, or has taken
// a total that it fits.
pub spec fn has_read(trace: [TraceEntry], call: Int, key: Key) -> Bool {
  last = trace.last() else return false
  earlier = trace[..trace.size - 1]
  if last.call == call {
    if last.happening is :began { return false }
    if last.happening is :did(effect)
        and (effect.adds_up(key) or (effect.reads(key) and own_write(earlier, call, key) is none)) {
      return true
    }
  }

  has_read(earlier, call, key)
}

pub spec fn commit_count(trace: [TraceEntry]) -> Int {
  last = trace.last() else return 0
  commit_count(trace[..trace.size - 1]) + if last.happening is :committed { 1 } else { 0 }
}

pub spec fn commit_count_at_begin(trace: [TraceEntry], call: Int) -> Int {
  last = trace.last() else return 0
  earlier = trace[..trace.size - 1]
  if last.call == call and last.happening is :began { return commit_count(earlier) }
  commit_count_at_begin(earlier, call)
}

// Whether the transaction has recorded just what the trace shows its call doing.
pub spec fn describes(trace: [TraceEntry], call: Int, transaction: Transaction) -> Bool {
  transaction.snapshot == commit_count_at_begin(trace, call) and every key: Key {
    transaction.put_value(key) == own_write(trace, call, key)
      and transaction.has_written_or_touched(key) == has_written_or_touched(trace, call, key)
      and transaction.has_read(key) == has_read(trace, call, key)
  }
}

// Whether these are the commits that the trace shows. The one-at-a-time order is proved of them.
pub spec fn shows_commits(trace: [TraceEntry], commits: [Commit]) -> Bool {
  last = trace.last() else return commits.is_empty()
  earlier = trace[..trace.size - 1]
  if last.happening is not :committed { return shows_commits(earlier, commits) }
  commit = commits.last() else return false
  commit.call == last.call
    and describes(earlier, commit.call, commit.transaction)
    and shows_commits(earlier, commits[..commits.size - 1])
}
