// Remembers when spans were touched, and finds those that share a key with a record or with another
// span, without looking at any that don't.
import ./records { Key, Value }
import ./snapshots { Time }
import ./spans { Part, Shapes, Span, Stars }

// Two spans share a key just if they're equal once each has been given the other's stars too. So a
// touch is filed under its own stars and that wider span, for each shape that might ask about it.
// Then `t[1, *]` and `t[*, 2]` meet at `t[*, *]`, but `t[1, *]` and `t[2, *]` don't meet.
data Crossing { stars: Stars, wider: Span }

pub type SpanTouches {
  pub readonly shapes: Shapes,
  latest: Map<Span, Time> = Map(),
  crossings: Map<Crossing, Time> = Map(),
  pub readonly now: Time = 0,
}
  claim every span, time in @latest { @shapes.include(span) and time <= @now }
  claim every span, time in @latest {
    every asker in @shapes.of_table(span.table_name) {
      every crossing: Crossing {
        if crossing.is_of(span, asker) { @crossings.get(crossing) is some(filed) and filed >= time }
      }
    }
  }
  claim every crossing, filed in @crossings {
    any span, time in @latest { time >= filed and crossing.is_from(span) }
  }
  claim every method { identical(@shapes, old @shapes) }

pub fn SpanTouches.new(take shapes: Shapes) -> SpanTouches { SpanTouches { shapes } }

pub spec fn SpanTouches.is_touched_since(self, key: Key, since: Time) -> Bool {
  any span, time in @latest { time > since and span.covers(key) }
}

pub fn SpanTouches.add(edit self, span: Span, time: Time) {
  require @shapes.has(span) and time >= @now
  claim @now == time
  claim every key: Key {
    every since: Time {
      @is_touched_since(key, since)
        == ((old self).is_touched_since(key, since) or (span.covers(key) and time > since))
    }
  }

  @now = time
  @latest[span] = time
  put_all(edit @crossings, crossings_of(span, @shapes.of_table(span.table_name)), time)
}

fn put_all(edit times: Map<Crossing, Time>, crossings: [Crossing], time: Time) {
  claim every crossing: Crossing {
    times.get(crossing) == if crossings.has(crossing) { time } else { (old times).get(crossing) }
  }

  for crossing in crossings { times[crossing] = time }
}

fn crossings_of(span: Span, askers: [Stars]) -> List<Crossing> {
  claim every crossing: Crossing {
    result.has(crossing) == any asker in askers { crossing.is_of(span, asker) }
  }

  askers.filter_map(asker => {
    if asker.size != span.parts.size { return none }
    Crossing { stars: span.stars(), wider: widened(span, asker) }
  })
}

// Whether a span that has this key was touched after that time.
pub fn SpanTouches.has_key(self, key: Key, since: Time) -> Bool {
  claim result == @is_touched_since(key, since)

  @shapes.around(key).any(span => @latest.get(span) is some(time) and time > since)
}

// Whether a span that shares a key with this one was touched after that time.
pub fn SpanTouches.overlaps(self, span: Span, since: Time) -> Bool {
  require @shapes.has(span)
  claim result == any key: Key { span.covers(key) and @is_touched_since(key, since) }

  for stars in @shapes.of_table(span.table_name) {
    if stars.size != span.parts.size { continue }
    time = @crossings.get(Crossing { stars, wider: widened(span, stars) }) else continue
    if time <= since { continue }
    proof spans_cross(self, span, stars, since)
    return true
  }

  false
}

proof fn spans_cross(touches: SpanTouches, span: Span, stars: Stars, since: Time) {
  require stars.size == span.parts.size
  require touches.crossings.get(Crossing { stars, wider: widened(span, stars) }) is some(time)
    and time > since
  claim any key: Key { span.covers(key) and touches.is_touched_since(key, since) }

  crossing = Crossing { stars, wider: widened(span, stars) }
  prove every touched, time in touches.latest {
    if time > since and crossing.is_from(touched) {
      any key: Key { span.covers(key) and touches.is_touched_since(key, since) }
    }
  } by {
    key = shared_key(span, touched)
    prove span.covers(key) and touched.covers(key)
  }
}

// The key in which the stars of each span take the other's values.
spec fn shared_key(a: Span, b: Span) -> Key {
  parts = List.filled_by(a.parts.size, at => match (a.parts[at], b.parts.get(at)) {
    (:exactly(value), _) | (:star, some(:exactly(value))) => value
    else => Value.number(0)
  })

  Key { table_name: a.table_name, parts }
}

fn widened(span: Span, stars: Stars) -> Span {
  require stars.size == span.parts.size
  claim is_widened(result, span, stars)

  parts = List.filled_by(stars.size, at => if stars[at] { Part.star } else { span.parts[at] })
  Span { table_name: span.table_name, parts }
}

spec fn is_widened(wider: Span, span: Span, stars: Stars) -> Bool {
  wider.table_name == span.table_name
    and wider.parts.size == span.parts.size
    and stars.size == span.parts.size
    and every at, part in wider.parts {
      if stars[at] { part is :star } else { part == span.parts[at] }
    }
}

// Whether this is where a touch of the span is filed for spans with the asker's stars.
spec fn Crossing.is_of(self, touched: Span, asker: Stars) -> Bool {
  touched.has_stars(@stars) and is_widened(@wider, touched, asker)
}

// Whether a touch of the span could be filed here for some shape.
spec fn Crossing.is_from(self, touched: Span) -> Bool {
  touched.has_stars(@stars)
    and @wider.table_name == touched.table_name
    and @wider.parts.size == touched.parts.size
    and every at, part in @wider.parts { part is :star or part == touched.parts[at] }
}
