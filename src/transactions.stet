// One run of a template against a snapshot, a step at a time.
import ./expressions { Fault }
import ./records { Key, Value }
import ./snapshots { Store, Time, Writes }
import ./templates { Action, Pattern, Template }

// What one step did.
pub type Effect =
  | read(Key, Value)
  | touched(Key, Value)
  | wrote(Key, Value)
  | skipped_write(Key)
  | set(variable: Size, Value)
  | met_requirement
  | showed(List<Value>)

// Why a transaction can't commit. The lines are those of the templates' file.
pub type Stop = unmet_requirement(line: Int) | fault(line: Int, message: Text)

pub Stop is Shown {
  fn text(self) -> Text {
    match self {
      :unmet_requirement(line) => "the requirement on line {line} isn't met"
      :fault(line, message) => "line {line}: {message}"
    }
  }
}

pub type Transaction {
  pub readonly snapshot: Time,
  // The records that it read from the snapshot, and not from its own writes.
  pub readonly reads: Set<Key> = Set(),
  // These are private to the transaction until it commits.
  pub readonly writes: Writes = Map(),
  pub readonly shown: List<List<Value>> = [],
  variables: List<Value>,
  steps_taken: Size = 0,
}

pub fn Transaction.begin(store: Store, arguments: [Value]) -> Transaction {
  Transaction { snapshot: store.now, variables: arguments }
}

// Takes the next step, or returns none if they've all been taken.
pub fn Transaction.step(edit self, template: Template, store: Store) -> Effect? fails Stop {
  step = try template.steps.get(@steps_taken)
  effect = @perform(step.action, store) catch fault { fail Stop.fault(step.line, fault.message) }
  if effect is none { fail Stop.unmet_requirement(step.line) }
  @steps_taken += 1
  effect
}

// Returns none for a requirement that isn't met.
fn Transaction.perform(edit self, action: Action, store: Store) -> Effect? fails Fault {
  match action {
    :read(pattern) => {
      key = @key(pattern)
      :read(key, @read(key, store))
    }
    :touch(pattern) => {
      key = @key(pattern)

      // An earlier put has to stand, and it conflicts just as a touch would.
      if not @writes.has(key) { @writes[key] = :touch }
      :touched(key, @read(key, store))
    }
    :write(pattern, expression, condition) => {
      if condition is some(test) and not test.is_true(@variables) {
        return :skipped_write(pattern.key(@variables))
      }

      key = @key(pattern)
      value = expression.evaluate(@variables)
      @writes[key] = :put(value)
      :wrote(key, value)
    }
    :let(expression) => {
      value = expression.evaluate(@variables)
      @variables.push(value)
      :set(@variables.size - 1, value)
    }
    :require(condition) => if condition.is_true(@variables) { :met_requirement } else { none }
    :show(shown) => {
      values = shown.map(expression => expression.evaluate(@variables))
      @shown.push(values)
      :showed(values)
    }
  }
}

// Reads a record into the next variable.
fn Transaction.read(edit self, key: Key, store: Store) -> Value {
  value = if @writes.get(key) is some(:put(own)) {
    own
  } else {
    @reads.add(key)
    store.value_at(key, @snapshot)
  }

  @variables.push(value)
  value
}

// A key with none in it usually comes from looking up something that doesn't exist.
fn Transaction.key(self, pattern: Pattern) -> Key fails Fault {
  key = pattern.key(@variables)
  if key.parts.has(:absent) { fail Fault { message: "{key} has none in its key" } }
  key
}
