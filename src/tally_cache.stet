// Remembers the totals of large spans, so that the next only looks at the records written between.
import sorted { SortedMap }
import ./records { Key, Records }
import ./snapshots { Store, Time }
import ./spans { Span }
import ./tally { Tally }
import ./totals { Total }

// A span with fewer records is read so quickly that a tally isn't worth its memory.
const fewest_records = 32

// Each total has its own tallies, so that a count never has to find a least record that has gone.
pub type TallyCache { by_snapshot: Map<(Total, Span), SortedMap<Time, Tally>> }
  claim every _, kept in @by_snapshot { kept.is_valid() }

pub spec fn is_tally_of(tally: Tally, span: Span, snapshot: Time, store: Store) -> Bool {
  every key: Key {
    span.selects(tally.found, key, store.value_at(key, snapshot))
  }
}

// A commit never changes an earlier snapshot, so this stays true with nothing to throw away.
pub spec fn TallyCache.agrees_with(self, store: Store) -> Bool {
  every (total, span), kept in @by_snapshot {
    every snapshot: Time {
      if kept.get(snapshot) is some(tally) {
        tally.total == total and snapshot <= store.now and is_tally_of(tally, span, snapshot, store)
      }
    }
  }
}

pub fn TallyCache.new() -> TallyCache {
  claim every store: Store { result.agrees_with(store) }

  TallyCache { by_snapshot: Map() }
}

// Adds the snapshot's tally, from all of the span's records in it, unless they're too few.
pub fn TallyCache.add_from_records(
  edit self,
  total: Total,
  span: Span,
  snapshot: Time,
  found: Records,
) {
  claim every store: Store {
    if (old self).agrees_with(store) and snapshot <= store.now and every key: Key {
      span.selects(SpecMap.of(found), key, store.value_at(key, snapshot))
    } {
      @agrees_with(store)
    }
  }

  if found.size < fewest_records { return }
  edit kept = @by_snapshot.get_or_insert((total, span), SortedMap.new())
  _ = kept.put(snapshot, Tally.of(total, found))
}

// Adds the snapshot's tally, from a nearby snapshot's and the writes between them, and returns it.
// Returns none, and adds nothing, if the records have to be read or if that would be quicker.
pub fn TallyCache.add_from_nearby(
  edit self,
  total: Total,
  span: Span,
  snapshot: Time,
  store: Store,
) -> Tally? {
  proved require @agrees_with(store) and snapshot <= store.now
  claim @agrees_with(store)
  claim if result is some(tally) {
    tally.total == total and is_tally_of(tally, span, snapshot, store)
  }

  edit kept = try @by_snapshot.get((total, span))

  // An earlier one is best, since going back takes away any new least or greatest.
  start = (try (kept.iter().at_most(snapshot).descending().first() else kept.first())).key
  var tally = try kept.get(start)
  writes = store.writes_in(span, min(start, snapshot), max(start, snapshot))
  if writes.size > tally.size { return none }

  keys = Set.of(writes.map(write => write.key))
  for key in keys {
    invariant tally.total == total
    invariant every other: Key {
      span.selects(
        tally.found,
        other,
        store.value_at(other, if _rest.has(other) { start } else { snapshot }),
      )
    }

    tally.change(key, store.value_at(key, start), store.value_at(key, snapshot))
  }

  if not tally.is_settled() { return none }
  _ = kept.put(snapshot, tally)
  tally
}
