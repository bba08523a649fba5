// Why the graph of conflicts covers every real run.
part of conflicts

// The graph misses nothing: if one run reads what another changes, and they write no common record,
// their templates have an exposed link.
pub proof fn missed_write_is_exposed(
  reader: Template,
  ours: Transaction,
  writer: Template,
  theirs: Transaction,
  key: Key,
) {
  require ours.follows(reader) and ours.steps_taken == reader.steps.size
  require theirs.follows(writer) and theirs.steps_taken == writer.steps.size
  require ours.reads.has(key) and theirs.puts(key)
  require every common: Key { not (ours.writes.has(common) and theirs.writes.has(common)) }
  claim exposes(reader, writer)

  if reader.steps.find_where(step => ours.reads_by(step.action, key)) is some(read_at)
      and writer.steps.find_where(step => theirs.writes_by(step.action, key)) is some(write_at)
      and reader.steps[read_at].action.reads() is some(read)
      and writer.steps[write_at].action.may_write() is some(written) {
    prove every mine in reader.steps {
      if mine.action.surely_writes() is some(pattern) {
        not must_match(pattern, written, read, written)
      }
    } by {
      if mine.action.surely_writes() is some(pattern) {
        writes_differ(ours, theirs, key, pattern, written, read, written)
      }
    }

    prove every mine in reader.steps {
      every other in writer.steps {
        if mine.action.surely_writes() is some(pattern)
            and other.action.surely_writes() is some(their_pattern) {
          not must_match(pattern, their_pattern, read, written)
        }
      }
    } by {
      if mine.action.surely_writes() is some(pattern)
          and other.action.surely_writes() is some(their_pattern) {
        writes_differ(ours, theirs, key, pattern, their_pattern, read, written)
      }
    }

    prove not is_covered(reader, read, writer, written)
    prove is_exposed(reader, read_at, writer, write_at)
  }
}

proof fn writes_differ(
  ours: Transaction,
  theirs: Transaction,
  key: Key,
  our_write: Pattern,
  their_write: Pattern,
  read: Pattern,
  written: Pattern,
) {
  require read.names(key, ours.variables) and written.names(key, theirs.variables)
  require any our_key, _ in ours.writes { our_write.names(our_key, ours.variables) }
  require any their_key, _ in theirs.writes { their_write.names(their_key, theirs.variables) }
  require every common: Key { not (ours.writes.has(common) and theirs.writes.has(common)) }
  claim not must_match(our_write, their_write, read, written)

  prove every our_key: Key {
    every their_key: Key {
      if our_write.names(our_key, ours.variables)
          and their_write.names(their_key, theirs.variables)
          and must_match(our_write, their_write, read, written) {
        our_key == their_key
      }
    }
  }
}
