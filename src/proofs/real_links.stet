// Why the graph calls no link exposed unless real keys make it so. The proof builds two runs whose
// variables differ wherever they can, and finds that those have no write in common.
part of conflicts

// With these values of their variables, one run reads the record that the other writes, and there's
// no record that both have to write.
pub spec fn can_miss(
  reader: Template,
  read: Pattern,
  ours: [Value],
  writer: Template,
  written: Pattern,
  theirs: [Value],
) -> Bool {
  (any key: Key {
    read.names(key, ours) and written.names(key, theirs) and not key.parts.has(:absent)
  })
    and every key: Key {
      not must_write_or_touch(reader, ours, key)
        or not (written.names(key, theirs) or must_write_or_touch(writer, theirs, key))
    }
}

spec fn must_write_or_touch(template: Template, variables: [Value], key: Key) -> Bool {
  any step in template.steps {
    step.action.surely_writes_or_touches() is some(pattern) and pattern.names(key, variables)
  }
}

// Whether these are different values that no key of the template has as a constant, and there are
// three for each variable and for each part of a key. There are always such values to be had.
pub spec fn are_fresh(values: [Value], template: Template) -> Bool {
  not values.has(:absent)
    and (every i in 0..values.size {
      every j in 0..values.size { i == j or values[i] != values[j] }
    })
    and every step in template.steps {
      (step.action.reads() is not some(read) or leaves_fresh(read, values))
        and (step.action.may_write() is not some(written) or leaves_fresh(written, values))
    }
}

spec fn leaves_fresh(pattern: Pattern, values: [Value]) -> Bool {
  pattern.terms.size <= values.size / 3 and every term in pattern.terms {
    match term {
      :literal(value) => not values.has(value)
      :variable(number) => number < values.size / 3
      :star => true
    }
  }
}

pub proof fn exposed_link_is_real(
  reader: Template,
  read_at: Size,
  writer: Template,
  write_at: Size,
  fresh: List<Value>,
) {
  require read_at < reader.steps.size and write_at < writer.steps.size
  require is_exposed(reader, read_at, writer, write_at)
  require are_fresh(fresh, reader) and are_fresh(fresh, writer)
  claim reader.steps[read_at].action is :read(read)
    and writer.steps[write_at].action is :write(written, _, _)
    and any ours: List<Value> {
      any theirs: List<Value> { can_miss(reader, read, ours, writer, written, theirs) }
    }

  :read(read) = reader.steps[read_at].action else return
  :write(written, _, _) = writer.steps[write_at].action else return
  meeting = Meeting.of(read, written) else return
  ours = meeting.variables(read, fresh, 1)
  theirs = meeting.variables(written, fresh, 2)
  key = Key {
    table_name: read.table_name,
    parts: meeting.common.map(term => value_of(term, fresh)),
  }

  names_the_common_key(meeting, read, fresh, 1, key)
  names_the_common_key(meeting, written, fresh, 2, key)
  prove not key.parts.has(:absent)
  prove every mine in reader.steps {
    every shared: Key {
      if mine.action.surely_writes_or_touches() is some(pattern) and pattern.names(shared, ours) {
        not written.names(shared, theirs) and not must_write_or_touch(writer, theirs, shared)
      }
    }
  } by {
    if mine.action.surely_writes_or_touches() is some(pattern) and pattern.names(shared, ours) {
      match_is_forced(meeting, fresh, pattern, written, shared)
      prove every other in writer.steps {
        if other.action.surely_writes_or_touches() is some(their_pattern) {
          not their_pattern.names(shared, theirs)
        }
      } by {
        if other.action.surely_writes_or_touches() is some(their_pattern) {
          prove leaves_fresh(their_pattern, fresh)

          // If both named it, the link would be covered.
          match_is_forced(meeting, fresh, pattern, their_pattern, shared)
        }
      }
    }
  }
}

// No constant of `common` is a fresh value, and each variable has one of its own.
spec fn Meeting.can_use(self, fresh: [Value]) -> Bool {
  not @common.has(:star)
    and leaves_fresh(Pattern { table_name: "", terms: @common }, fresh)
    and @common.size == @read.terms.size
    and @common.size == @written.terms.size
    and every i in 0..fresh.size {
      every j in 0..fresh.size { i == j or fresh[i] != fresh[j] }
    }
}

// The common key takes the first of each three fresh values.
spec fn value_of(term: Term, fresh: [Value]) -> Value {
  match term {
    :literal(value) => value
    :variable(position) => fresh.get(3 * position) else :absent
    :star => :absent
  }
}

// The variables of the run that has this pattern. Those that aren't in it take the second of each
// three fresh values in our run, and the third in theirs.
spec fn Meeting.variables(self, pattern: Pattern, fresh: List<Value>, offset: Int) -> [Value] {
  range_list(0, fresh.size / 3).map(number => @variable(pattern, fresh, offset, number))
}

spec fn Meeting.variable(
  self,
  pattern: Pattern,
  fresh: [Value],
  offset: Int,
  number: Int,
) -> Value {
  fixed = @fixes(:variable(Size.of(number) else 0), pattern) else {
    return fresh.get(3 * number + offset) else :absent
  }

  value_of(fixed, fresh)
}

proof fn names_the_common_key(
  meeting: Meeting,
  pattern: Pattern,
  fresh: List<Value>,
  offset: Int,
  key: Key,
) {
  require leaves_fresh(pattern, fresh) and unification.is_case_of(meeting.common, pattern.terms)
  require key.table_name == pattern.table_name
  require key.parts == meeting.common.map(term => value_of(term, fresh))
  claim pattern.names(key, meeting.variables(pattern, fresh, offset))
}

// If even these runs give two patterns the same key, any would.
proof fn match_is_forced(
  meeting: Meeting,
  fresh: List<Value>,
  ours: Pattern,
  theirs: Pattern,
  key: Key,
) {
  require meeting.can_use(fresh) and leaves_fresh(ours, fresh) and leaves_fresh(theirs, fresh)
  require ours.names(key, meeting.variables(meeting.read, fresh, 1))
  claim if theirs.names(key, meeting.variables(meeting.written, fresh, 2)) {
    meeting.forces_match(ours, theirs)
  }
}
