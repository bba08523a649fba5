// One run of a template against a snapshot, a step at a time.
import ./expressions { Fault }
import ./records { Change, Key, Records, Value }
import ./snapshots { Store, Time, TouchedSpan, Writes }
import ./spans { Span }
import ./tally { Tally }
import ./tally_cache { TallyCache }
import ./templates { Action, Pattern, Template }
import ./totals { Total }

// What one step did.
pub type Effect =
  | read(Key, Value)
  | touched(Key, Value)
  | read_total(Total, Span, Value)
  | touched_total(Total, Span, Value)
  | wrote(Key, Value)
  | skipped_write(Key)
  | set(variable: Size, Value)
  | met_requirement
  | showed(List<Value>)

pub spec fn Effect.reads(self, key: Key) -> Bool {
  (self is :read(read, _) and read == key) or (self is :touched(touched, _) and touched == key)
}

// Whether it's a total that the key fits, whether or not a record is there.
pub spec fn Effect.adds_up(self, key: Key) -> Bool {
  (self is :read_total(_, read, _) and read.covers(key))
    or (self is :touched_total(_, touched, _) and touched.covers(key))
}

// Whether it's the total that the pattern asks for, of the keys that it names and no others.
spec fn Effect.is_total_of(self, pattern: Pattern, variables: [Value]) -> Bool {
  match self {
    :read_total(total, span, _) | :touched_total(total, span, _) => {
      pattern.total == total
        and every key: Key { span.covers(key) == pattern.names(key, variables) }
    }
    else => false
  }
}

pub spec fn Effect.writes_or_touches(self, key: Key) -> Bool {
  (self is :wrote(written, _) and written == key)
    or (self is :touched(touched, _) and touched == key)
    or (self is :touched_total(_, span, _) and span.covers(key))
}

// Why a transaction can't commit. The lines are those of the templates' file.
pub type Stop = unmet_requirement(line: Int) | fault(line: Int, message: Text)

pub Stop is Shown {
  fn text(self) -> Text {
    match self {
      :unmet_requirement(line) => "the requirement on line {line} isn't met"
      :fault(line, message) => "line {line}: {message}"
    }
  }
}

pub type Transaction {
  pub readonly snapshot: Time,
  // The records that it read from the snapshot, and not from its own writes.
  pub readonly reads: Set<Key> = Set(),
  // The spans of its totals, touched or not.
  pub readonly read_spans: List<Span> = [],
  // Its puts and its touches, which are private to the transaction until it commits.
  pub readonly writes: Writes = Map(),
  pub readonly touched_spans: List<TouchedSpan> = [],
  pub readonly shown: List<List<Value>> = [],
  pub readonly variables: List<Value>,
  pub readonly steps_taken: Size = 0,
}

pub spec fn Transaction.has_read(self, key: Key) -> Bool {
  @reads.has(key) or any span in @read_spans { span.covers(key) }
}

pub spec fn Transaction.has_written_or_touched(self, key: Key) -> Bool {
  snapshots.takes_in(@writes, @touched_spans, key)
}

// Whether a `write` step has given the record a value, or removed it. A touch puts nothing.
pub spec fn Transaction.puts(self, key: Key) -> Bool { @writes.get(key) is some(:put(_)) }

pub spec fn Transaction.put_value(self, key: Key) -> Value? {
  if @writes.get(key) is some(:put(value)) { value } else { none }
}

// Whether it differs from `before` by just what the effect reports.
pub spec fn Transaction.is_after(self, before: Transaction, effect: Effect) -> Bool {
  every key: Key {
    @has_read(key)
        == (before.has_read(key)
          or effect.adds_up(key)
          or (effect.reads(key) and not before.puts(key)))
      and @has_written_or_touched(key)
        == (before.has_written_or_touched(key) or effect.writes_or_touches(key))
      and if effect is :wrote(written, value) and written == key {
        @put_value(key) == value
      } else {
        @put_value(key) == before.put_value(key)
      }
  }
}

// What reading the key would give: the transaction's own write, or else its snapshot's value.
pub spec fn Transaction.sees(self, key: Key, store: Store) -> Value {
  @put_value(key) else store.value_at(key, @snapshot)
}

// If the effect is a read or a total, it's of what the transaction sees, and that's what the
// script's variable gets.
pub spec fn Transaction.has_seen(self, before: Transaction, effect: Effect, store: Store) -> Bool {
  match effect {
    :read(key, value) | :touched(key, value) => {
      value == before.sees(key, store) and @variables == before.variables + [value]
    }
    :read_total(total, span, value) | :touched_total(total, span, value) => {
      @variables == before.variables + [value] and any found: SpecMap<Key, Value> {
        total.gives(found, value)
          and every key: Key { span.selects(found, key, before.sees(key, store)) }
      }
    }
    else => true
  }
}

// So far it has read and changed only what the template may, and has written all that it must.
pub spec fn Transaction.follows(self, template: Template) -> Bool {
  @steps_taken <= template.steps.size
    and (every key: Key {
      if @has_read(key) {
        any step in template.steps { @reads_by(step.action, key) }
      }
    })
    and (every key: Key {
      if @puts(key) {
        any step in template.steps { @puts_by(step.action, key) }
      }
    })
    and every at in 0..@steps_taken { @has_done(template.steps[at].action) }
}

pub spec fn Transaction.reads_by(self, action: Action, key: Key) -> Bool {
  action.reads() is some(pattern)
    and pattern.names(key, @variables)
    and (pattern.total is not none or not key.parts.has(:absent))
}

pub spec fn Transaction.puts_by(self, action: Action, key: Key) -> Bool {
  action.may_write() is some(pattern)
    and pattern.total is none
    and pattern.names(key, @variables)
    and not key.parts.has(:absent)
}

pub spec fn Transaction.has_done(self, action: Action) -> Bool {
  action.surely_writes_or_touches() is not some(pattern) or @has_written_or_touched_all(pattern)
}

pub spec fn Transaction.has_written_or_touched_all(self, pattern: Pattern) -> Bool {
  pattern.is_bound(@variables) and every key: Key {
    if pattern.names(key, @variables) { @has_written_or_touched(key) }
  }
}

pub fn Transaction.begin(store: Store, arguments: [Value]) -> Transaction {
  claim result.snapshot == store.now
  claim result.variables == arguments
  claim every key: Key {
    not result.has_read(key) and not result.has_written_or_touched(key)
  }

  claim every template: Template { result.follows(template) }

  Transaction { snapshot: store.now, variables: arguments }
}

// Takes the next step, or returns none if they've all been taken.
pub fn Transaction.step(
  edit self,
  template: Template,
  store: Store,
  edit cache: TallyCache,
) -> Effect? fails Stop {
  proved require @follows(template)
  proved require cache.agrees_with(store) and @snapshot <= store.now
  claim cache.agrees_with(store)
  claim @snapshot == old @snapshot
  claim if succeeds { @follows(template) }
  claim if succeeds and result is none {
    @steps_taken == template.steps.size and identical(self, old self)
  }

  claim if succeeds and result is some(effect) {
    @is_after(old self, effect) and @has_seen(old self, effect, store)
  }

  step = try template.steps.get(@steps_taken)
  effect = @perform(step.action, store, edit cache) catch fault {
    fail Stop.fault(step.line, fault.message)
  }

  if effect is none { fail Stop.unmet_requirement(step.line) }
  @steps_taken += 1
  effect
}

// Returns none for a requirement that isn't met.
fn Transaction.perform(edit self, action: Action, store: Store, edit cache: TallyCache) -> Effect?
    fails Fault {
  proved require cache.agrees_with(store) and @snapshot <= store.now
  claim cache.agrees_with(store)
  claim @snapshot == old @snapshot and @steps_taken == old @steps_taken
  claim (old @variables).is_prefix_of(@variables)
  claim every key: Key {
    if (old self).has_written_or_touched(key) { @has_written_or_touched(key) }
  }

  claim if succeeds and result is some(effect) {
    @is_after(old self, effect) and @has_seen(old self, effect, store)
  }

  claim if succeeds { @has_done(action) }
  claim if succeeds {
    every key: Key {
      if @has_read(key) { (old self).has_read(key) or @reads_by(action, key) }
    }
  }

  // No read of the snapshot goes unrecorded, since the guarantee is only about those that are.
  claim every key: Key {
    if (old self).has_read(key) { @has_read(key) }
  }

  claim if succeeds and action.reads() is some(pattern) {
    pattern.is_bound(old @variables) and every key: Key {
      if pattern.names(key, old @variables) { @has_read(key) or @puts(key) }
    }
  }

  claim if succeeds and action.reads() is some(pattern) and pattern.total is not none {
    result is some(effect)
      and effect.is_total_of(pattern, old @variables)
      and (effect is :touched_total(_, _, _)) == (action is :touch(_))
  }

  // Only a `write` puts a value, and nothing else changes one that has been put.
  claim if succeeds {
    every key: Key {
      if @puts(key) or (old self).puts(key) {
        @writes.get(key) == (old @writes).get(key) or @puts_by(action, key)
      }
    }
  }

  match action {
    :read(pattern) if pattern.total is some(total) => {
      span = @span(pattern)
      :read_total(total, span, @add_up(total, span, store, edit cache))
    }
    :touch(pattern) if pattern.total is some(total) => {
      span = @span(pattern)
      @touched_spans.push(TouchedSpan { span, writes_before: @writes.size })
      :touched_total(total, span, @add_up(total, span, store, edit cache))
    }
    :read(pattern) => {
      key = @key(pattern)
      :read(key, @read(key, store))
    }
    :touch(pattern) => {
      key = @key(pattern)

      // An earlier put has to stand, and it conflicts just as a touch would.
      if not @writes.has(key) { @writes[key] = :touch }
      :touched(key, @read(key, store))
    }
    :write(pattern, expression, condition) => {
      if condition is some(test) and not test.is_true(@variables) {
        return :skipped_write(pattern.key(@variables))
      }

      key = @key(pattern)
      value = expression.evaluate(@variables)
      @writes[key] = :put(value)
      :wrote(key, value)
    }
    :let(expression) => {
      value = expression.evaluate(@variables)
      @variables.push(value)
      :set(@variables.size - 1, value)
    }
    :require(condition) => if condition.is_true(@variables) { :met_requirement } else { none }
    :show(shown) => {
      values = shown.map(expression => expression.evaluate(@variables))
      @shown.push(values)
      :showed(values)
    }
  }
}

// Reads a record into the next variable.
fn Transaction.read(edit self, key: Key, store: Store) -> Value {
  claim if @writes.get(key) is some(:put(own)) {
    result == own
  } else {
    result == store.value_at(key, @snapshot) and @reads.has(key)
  }

  value = if @writes.get(key) is some(:put(own)) {
    own
  } else {
    @reads.add(key)
    store.value_at(key, @snapshot)
  }

  @variables.push(value)
  value
}

// Works out a total into the next variable, by one of two routes that give the same answer. A tally
// is quick however large the span is, but it doesn't hold the records. So they have to be read if
// the span is new or small, or if its tally has lost the answer, as when the least record goes.
//
// Either route gives the cache the snapshot's tally, and only then takes in the transaction's own
// writes, which may never commit.
fn Transaction.add_up(
  edit self,
  total: Total,
  span: Span,
  store: Store,
  edit cache: TallyCache,
) -> Value fails Fault {
  proved require cache.agrees_with(store) and @snapshot <= store.now
  claim cache.agrees_with(store)

  value = if @tally(total, span, store, edit cache) is some(tally) and tally.is_settled() {
    tally.value()
  } else {
    var found = store.records_in(span, @snapshot)
    cache.add_from_records(total, span, @snapshot, found)
    @apply_own_writes(edit found, span)
    total.of(found)
  }

  @read_spans.push(span)
  @variables.push(value)
  value
}

// The tally of what the transaction sees, if the cache has one to start from.
fn Transaction.tally(
  self,
  total: Total,
  span: Span,
  store: Store,
  edit cache: TallyCache,
) -> Tally? {
  proved require cache.agrees_with(store) and @snapshot <= store.now
  claim cache.agrees_with(store)
  claim if result is some(tally) {
    tally.total == total and every key: Key { span.selects(tally.found, key, @sees(key, store)) }
  }

  var tally = try cache.add_from_nearby(total, span, @snapshot, store)
  for key, write in @writes {
    invariant tally.total == total
    invariant every other: Key {
      span.selects(
        tally.found,
        other,
        if _rest.has(other) { store.value_at(other, @snapshot) } else { @sees(other, store) },
      )
    }

    if write is :put(value) and span.fits(key) {
      tally.change(key, store.value_at(key, @snapshot), value)
    }
  }

  tally
}

// Turns the span's records in the snapshot into those that the transaction sees.
fn Transaction.apply_own_writes(self, edit found: Records, span: Span) {
  claim every key: Key {
    if span.covers(key) and @put_value(key) is some(value) {
      span.selects(SpecMap.of(found), key, value)
    } else {
      found.get(key) == (old found).get(key)
    }
  }

  for key, write in @writes {
    if write is :put(value) and span.fits(key) { records.apply(edit found, Change { key, value }) }
  }
}

// A key with none in it usually comes from looking up something that doesn't exist.
fn Transaction.key(self, pattern: Pattern) -> Key fails Fault {
  key = pattern.key(@variables)
  if key.parts.has(:absent) { fail none_in_key(key.text()) }
  key
}

fn Transaction.span(self, pattern: Pattern) -> Span fails Fault {
  span = pattern.span(@variables)
  if span.parts.has(:exactly(:absent)) { fail none_in_key(span.text()) }
  span
}

fn none_in_key(key: Str) -> Fault { Fault { message: "{key} has none in its key" } }
