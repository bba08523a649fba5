// Finds the keys that fit a span and matter to a snapshot, without looking at any others.
import ./records { Key }
import ./snapshots { Time }
import ./spans { Shapes, Span }

type Departure { time: Time, key: Key }

// The keys of one span that have a record now, and each time that a commit left one without.
type Listing { present: Set<Key> = Set(), departures: List<Departure> = [] }

// Each key is listed under each span of these shapes that it fits. So a table that has no totals
// costs nothing.
pub type KeyIndex {
  pub readonly shapes: Shapes,
  listings: Map<Span, Listing>,
  pub readonly now: Time,
}
  claim every span, listing in @listings { listing.suits(span, @now) }
  claim every method { identical(@shapes, old @shapes) }

spec fn Listing.suits(self, span: Span, now: Time) -> Bool {
  (every key in @present { span.covers(key) }) and every i, departure in @departures {
    span.covers(departure.key)
      and departure.time <= now
      and every j in 0..i { @departures[j].time <= departure.time }
  }
}

spec fn Listing.has(self, key: Key, since: Time) -> Bool {
  @present.has(key)
    or any departure in @departures { departure.key == key and departure.time > since }
}

pub fn KeyIndex.new(take shapes: Shapes) -> KeyIndex {
  KeyIndex { shapes, listings: Map(), now: 0 }
}

// Whether `keys_in` finds the key, in each span that it fits.
pub spec fn KeyIndex.lists(self, key: Key, since: Time) -> Bool {
  every span: Span {
    if @shapes.include(span) and span.covers(key) {
      @listings.get(span) is some(listing) and listing.has(key, since)
    }
  }
}

// Notes that the key was written or touched at that time, and whether it then had a record.
pub fn KeyIndex.note(edit self, key: Key, time: Time, is_present: Bool) {
  require time >= @now
  claim @now == time
  claim every since: Time {
    if is_present or since < time { @lists(key, since) }
  }

  claim every other: Key {
    every since: Time {
      if other != key and (old self).lists(other, since) { @lists(other, since) }
    }
  }

  @now = time
  around = @shapes.around(key)
  for at, span in around {
    invariant every done in around[..at] {
      @listings.get(done) is some(listing) and every since: Time {
        if is_present or since < time { listing.has(key, since) }
      }
    }

    invariant every listed, before in old @listings {
      @listings.get(listed) is some(listing) and listing.keeps_others(before, key)
    }

    @listings.get_or_insert(span, Listing {}).note(key, time, is_present)
  }
}

fn Listing.note(edit self, key: Key, time: Time, is_present: Bool) {
  claim every since: Time {
    if is_present or since < time { @has(key, since) }
  }

  claim @keeps_others(old self, key)

  if is_present {
    @present.add(key)
  } else {
    _ = @present.swap_remove(key)
    @departures.push(Departure { time, key })
  }
}

spec fn Listing.keeps_others(self, before: Listing, key: Key) -> Bool {
  every other: Key {
    every since: Time {
      if other != key and before.has(other, since) { @has(other, since) }
    }
  }
}

// The keys that have a record now, or were left without one after that time. One may be repeated.
pub fn KeyIndex.keys_in(self, span: Span, since: Time) -> List<Key> {
  claim every key in result { span.covers(key) }
  claim every key: Key {
    if @shapes.include(span) and span.covers(key) and @lists(key, since) { result.has(key) }
  }

  listing = @listings.get(span) else return []
  earlier = listing.departures.partition_point(departure => departure.time <= since)
  listing.present.keys() + listing.departures[earlier..].map(departure => departure.key)
}
