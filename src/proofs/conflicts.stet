// Why the graph of conflicts covers every real run.
part of conflicts

// What `must_match` and `is_covered` work out.
spec fn Meeting.forces_match(self, ours: Pattern, theirs: Pattern) -> Bool {
  ours.table_name == theirs.table_name
    and ours.terms.size == theirs.terms.size
    and every at, term in ours.terms {
      term is :star
        or theirs.terms[at] is :star
        or (@fixes(term, @read) is some(fixed) and @fixes(theirs.terms[at], @written) == fixed)
    }
}

spec fn Meeting.has_cover(self, reader: Template, writer: Template) -> Bool {
  any mine in reader.steps {
    mine.action.surely_writes_or_touches() is some(ours)
      and (@forces_match(ours, @written) or any other in writer.steps {
        other.action.surely_writes_or_touches() is some(theirs) and @forces_match(ours, theirs)
      })
  }
}

spec fn Meeting.matches_a_write(self, reader: Template, theirs: Pattern) -> Bool {
  any mine in reader.steps {
    mine.action.surely_writes_or_touches() is some(ours) and @forces_match(ours, theirs)
  }
}

spec fn meeting_at(reader: Template, read_at: Int, writer: Template, write_at: Int) -> Meeting? {
  :read(read) = (try reader.steps.get(read_at)).action else return none
  Meeting.of(read, try (try writer.steps.get(write_at)).action.may_write())
}

// The graph misses nothing: if one run reads what another changes, and they write no common record,
// their templates have an exposed link.
pub proof fn missed_write_is_exposed(
  reader: Template,
  ours: Transaction,
  writer: Template,
  theirs: Transaction,
  key: Key,
) {
  require ours.follows(reader) and ours.steps_taken == reader.steps.size
  require theirs.follows(writer) and theirs.steps_taken == writer.steps.size
  require ours.has_read(key) and theirs.puts(key)
  require every common: Key {
    not (ours.has_written_or_touched(common) and theirs.has_written_or_touched(common))
  }

  claim exposes(reader, writer)

  if reader.steps.find_where(step => ours.reads_by(step.action, key)) is some(read_at)
      and writer.steps.find_where(step => theirs.puts_by(step.action, key)) is some(write_at)
      and reader.steps[read_at].action.reads() is some(read)
      and writer.steps[write_at].action.may_write() is some(written) {
    prove unification.allows(read.terms, key.parts) and unification.allows(written.terms, key.parts)
    meeting = Meeting.of(read, written) else return
    prove theirs.has_written_or_touched_all(written)
    prove every mine in reader.steps {
      if mine.action.surely_writes_or_touches() is some(pattern) {
        not meeting.forces_match(pattern, written)
      }
    } by {
      if mine.action.surely_writes_or_touches() is some(pattern) {
        writes_differ(ours, theirs, key, pattern, written, meeting)
      }
    }

    prove every mine in reader.steps {
      every other in writer.steps {
        if mine.action.surely_writes_or_touches() is some(pattern)
            and other.action.surely_writes_or_touches() is some(their_pattern) {
          not meeting.forces_match(pattern, their_pattern)
        }
      }
    } by {
      if mine.action.surely_writes_or_touches() is some(pattern)
          and other.action.surely_writes_or_touches() is some(their_pattern) {
        writes_differ(ours, theirs, key, pattern, their_pattern, meeting)
      }
    }

    // So no write of ours is sure to be one of theirs.
    prove not meeting.has_cover(reader, writer)
    prove is_exposed(reader, read_at, writer, write_at)
  }
}

proof fn writes_differ(
  ours: Transaction,
  theirs: Transaction,
  key: Key,
  our_write: Pattern,
  their_write: Pattern,
  meeting: Meeting,
) {
  require meeting.read.names(key, ours.variables) and meeting.written.names(key, theirs.variables)
  require unification.allows(meeting.common, key.parts) and not meeting.common.has(:star)
  require ours.has_written_or_touched_all(our_write)
    and theirs.has_written_or_touched_all(their_write)
  require every common: Key {
    not (ours.has_written_or_touched(common) and theirs.has_written_or_touched(common))
  }

  claim not meeting.forces_match(our_write, their_write)

  if not meeting.forces_match(our_write, their_write) { return }

  // Both would have written this key, in which the stars of each take the other's values.
  parts = List.filled_by(our_write.terms.size, at => {
    value_or(
      our_write.terms[at],
      ours.variables,
      value_or(their_write.terms[at], theirs.variables, :number(0)),
    )
  })

  shared = Key { table_name: our_write.table_name, parts }
  prove our_write.names(shared, ours.variables) and their_write.names(shared, theirs.variables)
}

spec fn value_or(term: Term, variables: [Value], for_star: Value) -> Value {
  match term {
    :literal(value) => value
    :variable(number) => variables.get(number) else :absent
    :star => for_star
  }
}

// What one template can overwrite, a later run of the other can read.
pub proof fn exposed_link_feeds_back(templates: [Template], link: Link) {
  require link.is_in(templates) and link.kind is :exposed
  claim kind_of_link(templates, link.to, link.from) == :feeds

  if templates[link.from.template].steps[link.from.step].action is :read(read)
      and templates[link.to.template].steps[link.to.step].action is :write(written, _, _) {
    // Sharing a key goes both ways.
    prove may_match(read, written) and may_match(written, read)
  }
}

// Whether this step is unchanged, and so is each step that could cover its links with the other
// template. Any that has changed has these anchors.
pub spec fn keeps_covers(
  before: Template,
  after: Template,
  at: Int,
  other: Template,
  terms: [Term],
) -> Bool {
  0 <= at < before.steps.size
    and before.steps.size == after.steps.size
    and identical(before.steps[at], after.steps[at])
    and every position, step in before.steps {
      identical(step, after.steps[position])
        or (step.action.reads() is some(pattern)
          and are_anchors(terms, pattern, other)
          and not may_cover(terms, before.steps[at].action))
    }
}

// A covered link stays covered, whatever happens to the steps that couldn't cover it.
pub proof fn link_stays_covered(
  reader: Template,
  new_reader: Template,
  read_at: Size,
  writer: Template,
  new_writer: Template,
  write_at: Size,
  terms: [Term],
) {
  require keeps_covers(reader, new_reader, read_at, writer, terms)
  require keeps_covers(writer, new_writer, write_at, reader, terms)
  claim if is_exposed(new_reader, read_at, new_writer, write_at) {
    is_exposed(reader, read_at, writer, write_at)
  }

  meeting = meeting_at(reader, read_at, writer, write_at) else return
  templates.stars_are_listed(reader)
  templates.stars_are_listed(writer)

  // A step that has changed has an anchor which the link doesn't fix, so it matched nothing.
  prove every at, mine in reader.steps {
    every theirs: Pattern {
      if mine.action.surely_writes_or_touches() is some(ours)
          and writer.lists_stars_of(theirs)
          and meeting.forces_match(ours, theirs) {
        identical(mine, new_reader.steps[at])
      }
    }
  }

  prove every at, other in writer.steps {
    every ours: Pattern {
      if other.action.surely_writes_or_touches() is some(theirs)
          and reader.lists_stars_of(ours)
          and meeting.forces_match(ours, theirs) {
        identical(other, new_writer.steps[at])
      }
    }
  }

  prove if meeting.has_cover(reader, writer) { meeting.has_cover(new_reader, new_writer) }
}
