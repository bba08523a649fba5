// Finds the keys that fit a span and matter to a snapshot, without looking at any others.
import ./records { Key, Records }
import ./snapshots { Time }
import ./spans { Shapes, Span }

// A commit's write or touch of a key.
pub data Written { time: Time, key: Key }

// The keys of one span that have a record now, each time that a commit wrote or touched one, and
// those of the times that left it without a record.
type Listing {
  present: Set<Key> = Set(),
  writes: List<Written> = [],
  departures: List<Written> = [],
}

// Each key is listed under each span of these shapes that it fits. So a table that has no totals
// costs nothing.
pub type KeyIndex {
  pub readonly shapes: Shapes,
  listings: Map<Span, Listing>,
  pub readonly now: Time,
}
  claim every span, listing in @listings { listing.suits(span, @now) }
  claim every method { identical(@shapes, old @shapes) }

spec fn Listing.suits(self, span: Span, now: Time) -> Bool {
  (every key in @present { span.covers(key) })
    and are_in_order(@writes, span, now)
    and are_in_order(@departures, span, now)
}

spec fn are_in_order(writes: [Written], span: Span, now: Time) -> Bool {
  every i, write in writes {
    span.covers(write.key)
      and write.time <= now
      and every j in 0..i { writes[j].time <= write.time }
  }
}

spec fn Listing.has(self, key: Key, since: Time) -> Bool {
  @present.has(key)
    or any departure in @departures { departure.key == key and departure.time > since }
}

// Lists the records that a store begins with. None of them counts as a write.
pub fn KeyIndex.new(take shapes: Shapes, base: Records) -> KeyIndex {
  claim result.now == 0
  claim every key, _ in base {
    every since: Time { result.lists(key, since) }
  }

  var index = KeyIndex { shapes, listings: Map(), now: 0 }
  for key, _ in base { index.note_present(key) }
  index
}

// Whether `keys_in` finds the key, in each span that it fits.
pub spec fn KeyIndex.lists(self, key: Key, since: Time) -> Bool {
  every span: Span {
    if @shapes.include(span) and span.covers(key) {
      @listings.get(span) is some(listing) and listing.has(key, since)
    }
  }
}

// Whether `writes_in` finds the key, in each span that it fits.
pub spec fn KeyIndex.lists_write(self, key: Key, since: Time, until: Time) -> Bool {
  every span: Span {
    if @shapes.include(span) and span.covers(key) {
      @listings.get(span) is some(listing)
        and any write in listing.writes { write.key == key and since < write.time <= until }
    }
  }
}

fn KeyIndex.note_present(edit self, key: Key) {
  claim @now == old @now
  claim every other: Key {
    every since: Time {
      if other == key or (old self).lists(other, since) { @lists(other, since) }
    }
  }

  around = @shapes.around(key)
  for at, span in around {
    invariant every done in around[..at] {
      @listings.get(done) is some(listing) and listing.present.has(key)
    }

    invariant every listed, before in old @listings {
      @listings.get(listed) is some(listing) and listing.keeps_others(before, key)
    }

    @listings.get_or_insert(span, Listing {}).present.add(key)
  }
}

// Notes that the key was written or touched at that time, and whether it then had a record.
pub fn KeyIndex.note_write(edit self, key: Key, time: Time, is_present: Bool) {
  require time >= @now
  claim @now == time
  claim every since: Time {
    if is_present or since < time { @lists(key, since) }
  }

  claim every other: Key {
    every since: Time {
      if other != key and (old self).lists(other, since) { @lists(other, since) }
    }
  }

  claim every other: Key {
    every since: Time {
      every until: Time {
        if (old self).lists_write(other, since, until) or (other == key and since < time <= until) {
          @lists_write(other, since, until)
        }
      }
    }
  }

  @now = time
  around = @shapes.around(key)
  for at, span in around {
    invariant every done in around[..at] {
      @listings.get(done) is some(listing) and every since: Time {
        if is_present or since < time { listing.has(key, since) }
      }
    }

    invariant every done in around[..at] {
      @listings.get(done) is some(listing) and listing.writes.has(Written { time, key })
    }

    invariant every listed, before in old @listings {
      @listings.get(listed) is some(listing)
        and listing.keeps_others(before, key)
        and before.writes.is_prefix_of(listing.writes)
    }

    @listings.get_or_insert(span, Listing {}).note_write(key, time, is_present)
  }
}

fn Listing.note_write(edit self, key: Key, time: Time, is_present: Bool) {
  claim every since: Time {
    if is_present or since < time { @has(key, since) }
  }

  claim @keeps_others(old self, key)

  @writes.push(Written { time, key })
  if is_present {
    @present.add(key)
  } else {
    _ = @present.swap_remove(key)
    @departures.push(Written { time, key })
  }
}

spec fn Listing.keeps_others(self, before: Listing, key: Key) -> Bool {
  every other: Key {
    every since: Time {
      if other != key and before.has(other, since) { @has(other, since) }
    }
  }
}

// The keys that have a record now, or were left without one after that time. One may be repeated.
pub fn KeyIndex.keys_in(self, span: Span, since: Time) -> List<Key> {
  claim every key in result { span.covers(key) }
  claim every key: Key {
    if @shapes.include(span) and span.covers(key) and @lists(key, since) { result.has(key) }
  }

  listing = @listings.get(span) else return []
  earlier = listing.departures.partition_point(departure => departure.time <= since)
  listing.present.keys() + listing.departures[earlier..].map(departure => departure.key)
}

// The writes and touches of the span's keys that came after one time, up to and including another.
pub fn KeyIndex.writes_in(self, span: Span, since: Time, until: Time) -> [Written] {
  claim every write in result { span.covers(write.key) }
  claim every key: Key {
    if @shapes.include(span) and span.covers(key) and @lists_write(key, since, until) {
      any write in result { write.key == key }
    }
  }

  listing = @listings.get(span) else return []
  so_far = listing.writes[..listing.writes.partition_point(write => write.time <= until)]
  so_far[so_far.partition_point(write => write.time <= since)..]
}
