// The graph of possible conflicts between templates, after Fekete and others, "Making Snapshot
// Isolation Serializable" (2005). A link from a template to itself is between two runs of it.
part proofs/conflicts, proofs/real_links

import ./expressions { Term }
import ./records { Key, Value }
import ./templates { Action, Pattern, Step, Template }
import ./transactions { Transaction }
import ./unification

// A step of a template, by their positions.
pub data Place { template: Size, step: Size }

pub fn Place.step_in(self, templates: [Template]) -> read Step { templates[@template].steps[@step] }

// What the start of a link and its end do to one record.
pub table Kind | label: Str {
  // The start reads what the end overwrites, and both can commit even if they overlap.
  exposed      | "read-write, exposed"
  // The same, but they're sure to write a common record, so only one can commit if they overlap.
  covered      | "read-write, covered"
  feeds        | "write-read"
  collides     | "write-write"
  // Neither changes the record, but only one can commit if they overlap.
  contends     | "touch-touch"
}

pub data Link { kind: Kind, from: Place, to: Place }

pub spec fn Place.is_in(self, templates: [Template]) -> Bool {
  @template < templates.size and @step < templates[@template].steps.size
}

// Whether the graph of these templates has this link.
pub spec fn Link.is_in(self, templates: [Template]) -> Bool {
  @from.is_in(templates) and @to.is_in(templates) and kind_of_link(templates, @from, @to) == @kind
}

// Whether there's an exposed link from one template to the other.
pub spec fn exposes(reader: Template, writer: Template) -> Bool {
  any read_at in 0..reader.steps.size { read_exposes(reader, read_at, writer) }
}

pub spec fn read_exposes(reader: Template, read_at: Int, writer: Template) -> Bool {
  0 <= read_at < reader.steps.size
    and any write_at in 0..writer.steps.size { is_exposed(reader, read_at, writer, write_at) }
}

// Whether one key fits what both actions read or write.
spec fn can_meet(first: Action, second: Action) -> Bool {
  a = pattern_of(first) else return false
  b = pattern_of(second) else return false
  a.table_name == b.table_name and any parts: List<Value> {
    unification.allows(a.terms, parts) and unification.allows(b.terms, parts)
  }
}

// Whether two runs that take these steps on one record get in each other's way: one changes what
// the other uses, or both write or touch it, so that only one can commit.
spec fn interfere(first: Action, second: Action) -> Bool {
  first is :write(_, _, _)
    or second is :write(_, _, _)
    or (first is :touch(_) and second is :touch(_))
}

// Whether each is a variable of the pattern, at a place where this template has no star.
pub spec fn are_anchors(terms: [Term], pattern: Pattern, template: Template) -> Bool {
  every term in terms {
    term is :variable(_) and any at in 0..pattern.terms.size {
      pattern.terms[at] == term and not template.has_star(pattern, at)
    }
  }
}

// This doesn't call `Action.pattern`, so that a slip there can't change what's claimed.
spec fn pattern_of(action: Action) -> Pattern? { action.reads() else action.may_write() }

// Two runs, in which our `read` and their `written` name the same record. `common` says what that
// requires of each part of its key.
type Meeting { read: read Pattern, written: read Pattern, common: List<Term> }

fn Meeting.of(read: Pattern, written: Pattern) -> Meeting? {
  if read.table_name != written.table_name { return none }
  Meeting { read, written, common: try unification.unify(read.terms, written.terms) }
}

// Whether some run of each could give these patterns the same key.
pub fn may_match(a: Pattern, b: Pattern) -> Bool {
  claim result
    == (a.table_name == b.table_name and any parts: List<Value> {
      unification.allows(a.terms, parts) and unification.allows(b.terms, parts)
    })

  proof if unification.unify(a.terms, b.terms) is not none {
    unification.unified_terms_share_a_key(a.terms, b.terms)
  }

  Meeting.of(a, b) is not none
}

// What a constant or a variable of the run that has this pattern must be, or none if it could be
// anything.
fn Meeting.fixes(self, term: Term, pattern: Pattern) -> read Term? {
  if term is :literal(_) { term } else { @common.get(try pattern.terms.find(term)) }
}

// Whether a pattern of our run must share a key with one of theirs.
inline fn Meeting.must_match(self, ours: Pattern, theirs: Pattern) -> Bool {
  claim result == @forces_match(ours, theirs)

  if ours.table_name != theirs.table_name or ours.terms.size != theirs.terms.size { return false }
  for at, term in ours.terms {
    if term is :star or theirs.terms[at] is :star { continue }
    fixed = @fixes(term, @read) else return false
    if @fixes(theirs.terms[at], @written) != fixed { return false }
  }

  true
}

// Whether the two runs have to write a common record, if they commit. `written` counts even if its
// write has a condition, since it's the cause of the conflict.
fn Meeting.is_covered(self, reader: Template, writer: Template) -> Bool {
  claim if @written.total is none { result == @has_cover(reader, writer) }

  @is_covered_by_fixed_key(reader, writer)
    or (not writer.shapes.is_empty() and @is_covered_by_their_total(reader, writer))
}

fn Meeting.is_covered_by_fixed_key(self, reader: Template, writer: Template) -> Bool {
  claim if result { @has_cover(reader, writer) }
  claim result or @written.total is not none or not @matches_a_write(reader, @written)
  claim result or every other in writer.steps {
    if other.action.surely_writes_or_touches() is some(theirs) and theirs.total is none {
      not @matches_a_write(reader, theirs)
    }
  }

  reader.steps.any(our_step => {
    ours = our_step.action.surely_writes_or_touches() else return false

    // Only a star can be matched with any other variable, and a long template is slow without this.
    if ours.terms.any(term => term is :variable(_) and not @read.terms.has(term)) { return false }
    @must_match(ours, @written) or writer.steps.any(their_step => {
      their_step.action.surely_writes_or_touches() is some(theirs) and @must_match(ours, theirs)
    })
  })
}

fn Meeting.is_covered_by_their_total(self, reader: Template, writer: Template) -> Bool {
  claim if result { @has_cover(reader, writer) }
  claim result or every other in writer.steps {
    if other.action.surely_writes_or_touches() is some(theirs) and theirs.total is not none {
      not @matches_a_write(reader, theirs)
    }
  }

  proof templates.stars_are_listed(reader)
  writer.steps.any(their_step => {
    theirs = their_step.action.surely_writes_or_touches() else return false
    if theirs.total is none { return false }

    // The same goes for their variables.
    for at, term in theirs.terms {
      if term is :variable(_) and not @written.terms.has(term) and not reader.has_star(theirs, at) {
        return false
      }
    }

    reader.steps.any(our_step => {
      our_step.action.surely_writes_or_touches() is some(ours) and @must_match(ours, theirs)
    })
  })
}

// The variables of a key that another run can only match by having the same values, since none of
// these templates has a star in their place.
pub fn anchors(templates: [Template], pattern: Pattern) -> List<Term> {
  claim every template in templates { are_anchors(result, pattern, template) }

  var found = List<Term>()
  for at, term in pattern.terms {
    if term is :variable(_) and not templates.any(template => template.has_star(pattern, at)) {
      found.push(term)
    }
  }

  found
}

// Whether a touch with these anchors could cover a link at a step of its template. It can't if that
// step's key lacks one of them.
pub fn may_cover(touch_anchors: [Term], covered: Action) -> Bool {
  linked = covered.pattern() else return false
  touch_anchors.all(term => linked.terms.has(term))
}

// Whether these steps have an exposed link between them.
pub fn is_exposed(reader: Template, read_at: Size, writer: Template, write_at: Size) -> Bool {
  require read_at < reader.steps.size and write_at < writer.steps.size
  claim result
    == (meeting_at(reader, read_at, writer, write_at) is some(meeting)
      and not meeting.has_cover(reader, writer))

  :read(read) = reader.steps[read_at].action else return false
  written = writer.steps[write_at].action.may_write() else return false
  Meeting.of(read, written) is some(meeting) and not meeting.is_covered(reader, writer)
}

// A touch changes no value, so it counts as a read unless it meets another touch.
pub fn kind_of_link(templates: [Template], from: Place, to: Place) -> Kind? {
  spec first = templates[from.template].steps[from.step].action
  spec second = templates[to.template].steps[to.step].action
  claim (result is not none) == (can_meet(first, second) and interfere(first, second))

  start = from.step_in(templates).action
  end = to.step_in(templates).action
  prove if is_exposed(templates[from.template], from.step, templates[to.template], to.step) {
    may_share(start.reads(), end.may_write())
  }

  if is_exposed(templates[from.template], from.step, templates[to.template], to.step) {
    :exposed
  } else if may_share(start.reads(), end.may_write()) {
    :covered
  } else if may_share(start.may_write(), end.reads()) {
    :feeds
  } else if may_share(start.may_write(), end.may_write()) {
    :collides
  } else if start is :touch(a) and end is :touch(b) and may_match(a, b) {
    :contends
  } else {
    none
  }
}

fn may_share(first: read Pattern?, second: read Pattern?) -> Bool {
  first is some(a) and second is some(b) and may_match(a, b)
}

// Every link from one template to another.
pub fn links(templates: [Template], start: Size, end: Size) -> List<Link> {
  claim every link in result {
    link.is_in(templates) and link.from.template == start and link.to.template == end
  }

  claim every link: Link {
    if link.is_in(templates) and link.from.template == start and link.to.template == end {
      result.has(link)
    }
  }

  var found = List<Link>()
  for from_step in 0..templates[start].steps.size {
    for to_step in 0..templates[end].steps.size {
      invariant every link: Link {
        if link.is_in(templates)
            and link.from.template == start
            and link.to.template == end
            and (link.from.step, link.to.step) < (from_step, to_step) {
          found.has(link)
        }
      }

      from = Place { template: start, step: from_step }
      to = Place { template: end, step: to_step }
      if kind_of_link(templates, from, to) is some(kind) { found.push(Link { kind, from, to }) }
    }
  }

  found
}
