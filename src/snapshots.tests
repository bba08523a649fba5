import ./helpers { key_with, records_of, shapes_of, span_of }

// Few keys and values, so that transactions often collide.
type Slot = Int where 0 <= it < 3
type Content = Int where 0 <= it < 3
data Attempt { age: Slot, writes: List<(Slot, Content?)> }

fn value_of(content: Int) -> Value {
  if content == 0 { :absent } else { :number(content) }
}

test "a store agrees with keeping a full copy after each commit" (attempts: List<Attempt>) {
  var store = Store.new(Frozen.of(Map.of_pairs([(key_with([1]), value_of(1))])))
  var copies: List<List<Int>> = [[0, 1, 0]], written: List<List<Int>> = [[]]
  for attempt in attempts {
    snapshot = max(copies.size - 1 - attempt.age, 0)
    var writes = Writes(), next = copies[copies.size - 1]
    for (slot, content) in attempt.writes {
      if writes.has(key_with([slot])) { continue }
      writes[key_with([slot])] = if content is some(new) { :put(value_of(new)) } else { :touch }
      if content is some(new) { next[slot] = new }
    }

    slots = attempt.writes.map(write => Int(write.0))
    is_late = written[snapshot + 1..].any(others => others.any(slot => slots.has(slot)))
    expect (store.commit(snapshot, writes) is not none) == is_late
    if not is_late {
      copies.push(next)
      written.push(slots)
    }
  }

  for time, contents in copies {
    for slot, content in contents {
      expect store.value_at(key_with([slot]), time) == value_of(content)
    }
  }

  var changes = List<Change>()
  for slot, content in copies[copies.size - 1] {
    if content == copies[0][slot] { continue }
    changes.push(Change { key: key_with([slot]), value: value_of(content) })
  }

  expect store.changes() == changes
}

test "touching a missing record leaves it missing, and still stops a later writer" {
  var store = Store.new(Frozen.of(Records()))
  expect store.commit(0, Map.of_pairs([(key_with([0]), Write.touch)])) is none
  expect store.commit(0, Map.of_pairs([(key_with([0]), Write.put(:number(1)))]))
    == :record(key_with([0]))
  expect store.value_at(key_with([0]), store.now) == :absent
  expect store.changes() == []
}

test "a span has the records that fit it in each snapshot, as they come and go" {
  (row, column) = (span_of("1 *"), span_of("* 2"))
  base = records_of("t[1, 1] = 1; t[1, 2] = 2; t[2, 2] = 3; t[1] = 4; t[1, 2, 3] = 5; u[1, 2] = 6")
  var store = Store.new(base, shapes_of([row, column]))
  for (parts, value) in [([1, 2], 0), ([1, 3], 7), ([1, 2], 8)] {
    writes = Map.of_pairs([(key_with(parts), Write.put(value_of(value)))])
    expect store.commit(store.now, writes) is none
  }

  expect store.records_in(row, 0) == records_of("t[1, 1] = 1; t[1, 2] = 2").value
  expect store.records_in(row, 2) == records_of("t[1, 1] = 1; t[1, 3] = 7").value
  expect store.records_in(row, 3) == records_of("t[1, 1] = 1; t[1, 2] = 8; t[1, 3] = 7").value
  expect store.records_in(column, 1) == records_of("t[2, 2] = 3").value
  expect store.records_in(span_of("9 *"), 3).is_empty()
}

// t[1, 1] is 1, and totals may cover a row or a column.
fn grid() -> Store {
  Store.new(records_of("t[1, 1] = 1"), shapes_of([span_of("1 *"), span_of("* 1")]))
}

// Commits from the first snapshot, and returns what clashed. Each step is a write of a key or a
// touch of a span, as in "1 2; 1 *".
fn Store.attempt(edit self, steps: Str) -> Text {
  // A store is told the shapes of its totals when it's made, and can't be asked about others.
  require steps.split(';').all(step => not step.contains("*") or @index.shapes.has(span_of(step)))

  var writes = Writes(), touched = List<TouchedSpan>()
  for step in steps.split(';') {
    if step.contains("*") {
      touched.push(TouchedSpan { span: span_of(step), writes_before: writes.size })
    } else {
      writes[key_with(step.words().filter_map(word => word.to_int()))] = :put(:number(9))
    }
  }

  if @commit(0, writes, touched) is some(clash) { clash.text() } else { "nothing" }
}

fn second_clashes_on(first: Str, second: Str) -> Text {
  var store = grid()
  expect store.attempt(first) == "nothing"
  store.attempt(second)
}

test "a touched span clashes with whatever shares a key with it, whichever commits first" {
  other = each("1 1", "1 5", "1 *", "* 5")
  expect second_clashes_on(other, "1 *") == "t[1, *]"
  expect second_clashes_on("1 *", other) == "{span_of(other)}"
}

test "a touched span doesn't clash with what shares no key with it" {
  other = each("2 1", "2 *", "1", "1 1 1")
  expect second_clashes_on(other, "1 *") == "nothing"
  expect second_clashes_on("1 *", other) == "nothing"
}

test "the loser is told its earliest write or touch that clashed" {
  expect second_clashes_on("1 2", "3 3; 1 *; 1 2") == "t[1, *]"
  expect second_clashes_on("1 2", "3 3; 1 2; 1 *") == "t[1, 2]"
  expect second_clashes_on("1 2", "1 3; 2 *; * 2; 1 *") == "t[*, 2]"
}

test "a touched span changes no record" {
  var store = grid()
  expect store.attempt("1 *; * 7") == "nothing"
  expect store.changes() == []
  expect store.records_in(span_of("1 *"), store.now) == records_of("t[1, 1] = 1").value
}
