// A model of conflicts that tries real keys, and shares no code with the analysis. It suits
// patterns whose constants are 0, 1 and none.
import ./records { Key, Value }
import ./templates { Pattern, Template }

// Enough keys to stand for all: each part is a constant, an earlier part or a new value.
fn keys_like(pattern: Pattern) -> List<Key> {
  var keys: List<Key> = [Key { table_name: pattern.table_name, parts: [] }]
  for at in 0..pattern.terms.size {
    values = List.filled_by(3 + at, number => Value.number(number))
    keys = keys.flat_map(key => values.map(value => Key { ..key, parts: key.parts + [value] }))
  }

  keys
}

// The values of a run's variables. One that isn't listed has a value that's used nowhere else.
type Run { name: Text, values: Map<Size, Value> = Map() }

// A key that the pattern names in this run. Its stars take the values that `filler` has there.
fn Run.key(self, pattern: Pattern, filler: [Value] = []) -> Key {
  parts = List.filled_by(pattern.terms.size, at => match pattern.terms[at] {
    :literal(value) => value
    :variable(number) => @values.get(number) else :text("{@name} {number}")
    :star => filler.get(at) else :number(0)
  })

  Key { table_name: pattern.table_name, parts }
}

fn Run.names(self, pattern: Pattern, key: Key) -> Bool { @key(pattern, key.parts) == key }

// A run in which the pattern names this key, if there can be one.
fn run_naming(name: Str, pattern: Pattern, key: Key) -> Run? {
  var run = Run { name }
  for at, term in pattern.terms {
    if term is :variable(number) { run.values[number] = try key.parts.get(at) }
  }

  if run.names(pattern, key) { run } else { none }
}

// Each pair of runs in which the two patterns name one record.
fn meetings(ours: Pattern, theirs: Pattern) -> List<(Run, Run)> {
  keys_like(ours).filter_map(key => {
    (try run_naming("our", ours, key), try run_naming("their", theirs, key))
  })
}

pub fn can_share(ours: Pattern, theirs: Pattern) -> Bool { not meetings(ours, theirs).is_empty() }

// The least that a run which commits can have written or touched.
fn fewest_writes(template: Template) -> List<Pattern> {
  template.steps.filter_map(step => match step.action {
    :touch(pattern) | :write(pattern, _, none) => pattern
    else => none
  })
}

// Whether one run can read at this step what another writes at that one, with no record that both
// write.
pub fn can_miss(reader: Template, read_at: Size, writer: Template, write_at: Size) -> Bool {
  :read(read) = reader.steps[read_at].action else return false
  :write(written, _, _) = writer.steps[write_at].action else return false
  meetings(read, written).any(((ours, theirs)) => {
    their_writes = fewest_writes(writer) + [written]
    not fewest_writes(reader).any(mine => {
      their_writes.any(other => theirs.names(other, ours.key(mine, theirs.key(other).parts)))
    })
  })
}

fn read_can_miss(reader: Template, read_at: Size, writer: Template) -> Bool {
  for write_at in 0..writer.steps.size {
    if can_miss(reader, read_at, writer, write_at) { return true }
  }

  false
}

fn any_read_can_miss(reader: Template, writer: Template) -> Bool {
  for read_at in 0..reader.steps.size {
    if read_can_miss(reader, read_at, writer) { return true }
  }

  false
}

// Whether the read starts an exposed link that's in a row with another, before or after it.
pub fn is_dangerous_read(set: [Template], reader: Template, read_at: Size) -> Bool {
  set.any(writer => {
    read_can_miss(reader, read_at, writer)
      and set.any(other => any_read_can_miss(writer, other) or any_read_can_miss(other, reader))
  })
}

pub fn is_dangerous(set: [Template]) -> Bool {
  set.any(middle => {
    set.any(first => any_read_can_miss(first, middle))
      and set.any(last => any_read_can_miss(middle, last))
  })
}
