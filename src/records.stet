// Keys and values, and the text that stands for them, as in `checking["ann"] = 70`.
import bytes { Bytes }
import scan { Scanner }
import ./syntax

// A record that doesn't exist has the value `absent`, which is written as `none`.
pub type Value = absent | flag(Bool) | number(Int) | text(Text)

pub data Key { table_name: Text, parts: List<Value> }

// The records that exist.
pub type Records = Map<Key, Value>

// Gives a record a value, or removes it if that's `absent`.
pub data Change { key: Key, value: Value }

pub Value is Bytes
pub Key is Bytes
pub Change is Bytes

pub Value is Shown {
  fn text(self) -> Text {
    match self {
      :absent => "none"
      :flag(flag) => "{flag}"
      :number(number) => "{number}"
      :text(text) => syntax.quoted(text)
    }
  }
}

pub Key is Shown {
  fn text(self) -> Text { "{@table_name}[{listed(@parts)}]" }
}

pub Change is Shown {
  fn text(self) -> Text { "{@key} = {@value}" }
}

pub fn listed(values: [Value]) -> Text { values.map(value => value.text()).join(", ") }

pub fn value_in(records: Records, key: Key) -> Value { records.get(key) else :absent }

pub fn apply(edit records: Records, change: Change) {
  claim every key: Key {
    value_in(records, key)
      == if key == change.key { change.value } else { value_in(old records, key) }
  }

  if change.value is :absent {
    _ = records.swap_remove(change.key)
  } else {
    records[change.key] = change.value
  }
}

// The value that these changes leave in a record that held `before`.
pub spec fn value_after(changes: [Change], key: Key, before: Value) -> Value {
  claim (any change in changes { change.key == key and change.value == result })
    or (result == before and every change in changes { change.key != key })

  last = changes.last() else return before
  if last.key == key { last.value } else { value_after(changes[..changes.size - 1], key, before) }
}

pub fn apply_all(edit records: Records, changes: [Change]) {
  claim every key: Key {
    value_in(records, key) == value_after(changes, key, value_in(old records, key))
  }

  for change in changes { apply(edit records, change) }
}

// The changes that would make these records from nothing.
pub fn as_changes(records: Records) -> List<Change> {
  claim every key: Key { value_after(result, key, :absent) == value_in(records, key) }

  records.map((key, value) => Change { key, value })
}

// Sorts by table and then by key, with numbers in numeric order.
pub fn sort(edit changes: List<Change>) {
  claim is_permutation(changes, old changes)

  changes.sort_with((a, b) => is_before(a.key, b.key))
}

pub fn is_before(a: Key, b: Key) -> Bool {
  if a.table_name != b.table_name { return a.table_name < b.table_name }
  for at, part in a.parts {
    other = b.parts.get(at) else return false
    if part != other { return rank(part) < rank(other) }
  }

  a.parts.size < b.parts.size
}

fn rank(value: Value) -> (Int, Int, Str) {
  match value {
    :absent => (0, 0, "")
    :flag(flag) => (1, if flag { 1 } else { 0 }, "")
    :number(number) => (2, number, "")
    :text(text) => (3, 0, text)
  }
}

// Reads a value, if one comes next.
pub fn eat_value(edit input: Scanner) -> Value? {
  if syntax.eat_number(edit input) is some(number) { return :number(number) }
  if syntax.eat_quoted(edit input) is some(text) { return :text(text) }
  if syntax.eat_keyword(edit input, "true") { return :flag(true) }
  if syntax.eat_keyword(edit input, "false") { return :flag(false) }
  if syntax.eat_keyword(edit input, "none") { return :absent }
  none
}

pub fn parse_value(edit input: Scanner) -> Value {
  eat_value(edit input)
    else fail input.error("expected a number, a text in quotes, true, false or none")
}

fn parse_key(edit input: Scanner) -> Key {
  table_name = syntax.name(edit input, "a table's name")
  start = syntax.token_start(edit input)
  input.expect_token("[")
  parts = syntax.items(edit input, "]", parse_value)
  if parts.has(:absent) { fail input.error_at(start, "a key can't have none in it") }
  Key { table_name, parts }
}

pub fn parse_changes(text: Str) -> List<Change> {
  var changes = List<Change>()
  syntax.each_line(text, (edit input, _) => {
    key = parse_key(edit input)
    input.expect_token("=")
    changes.push(Change { key, value: parse_value(edit input) })
  })

  changes
}
