import ./helpers { key_with, shapes_of, span_of }

// t[1] is 10, and there are no other records.
fn new_store() -> Store {
  Store.new(
    Frozen.of(Map.of_pairs([(key_with([1]), Value.number(10))])),
    shapes_of([span_of("*"), span_of("1 *")]),
  )
}

fn template_of(body: Str) -> Template {
  templates.parse("template t(k)\n{body.replace("; ", "\n")}\nend")[0]
}

// Takes every step of the body, with k as 1.
fn finished(body: Str) -> Transaction {
  store = new_store()
  template = template_of(body)
  var transaction = Transaction.begin(store, [:number(1)]), cache = TallyCache()
  while transaction.step(template, store, edit cache) is not none {}
  transaction
}

test "a transaction doesn't see a commit that comes between its steps" {
  var store = new_store()
  var transaction = Transaction.begin(store, [:number(1)])
  var cache = TallyCache()
  template = template_of("read a = t[k]; read b = t[k]")
  expect transaction.step(template, store, edit cache) == :read(key_with([1]), :number(10))
  expect store.commit(0, Map.of_pairs([(key_with([1]), snapshots.Write.put(:number(11)))])) is none
  expect transaction.step(template, store, edit cache) == :read(key_with([1]), :number(10))
  expect transaction.step(template, store, edit cache) is none
}

test "a transaction sees its own writes, which don't count as reads of the snapshot" {
  transaction =
    finished("write t[k] = 5; write t[2] = none; read a = t[1]; read b = t[2]; show a, b")
  expect transaction.shown == [[:number(5), :absent]]
  expect transaction.reads.is_empty()
}

test "a touch reads as a read does, and never replaces a write" {
  expect finished("touch a = t[k]; show a").shown == [[:number(10)]]
  expect finished("touch a = t[k]").writes.get(key_with([1])) == :touch
  expect finished("write t[k] = 5; touch a = t[k]").writes.get(key_with([1])) == :put(:number(5))
  expect finished("touch a = t[k]; write t[k] = 5").writes.get(key_with([1])) == :put(:number(5))
}

test "a key can come from a record or a calculation" {
  expect finished("read a = t[k]; let b = a + 1; write t[b] = 0").writes.keys() == [key_with([11])]
}

test "a write whose condition is false does nothing, and can't fail" {
  expect finished("read a = t[2]; write t[a] = a + 1 when a != none").writes.is_empty()
}

test "a requirement or a fault stops it" {
  expect finished("require k == 1; require k == 2") fails Stop.unmet_requirement(3)
  expect finished("read a = t[2]; read b = t[a]") fails Stop.fault(3, "t[none] has none in its key")
  expect finished("require k") fails Stop.fault(2, "expected true or false, but got 1")
}

test "a total has the snapshot's records, with the transaction's earlier writes and removals" {
  steps = [
    "read a = sum t[*]",
    "write t[2] = 5; write t[2, 2] = 7; write u[2] = 9",
    "touch b = sum t[*]",
    "write t[1] = none; touch v = t[3]",
    "read c = sum t[*]; read d = count t[*]",
    "write t[2] = 6",
    "show a, b, c, d",
  ]

  expect finished(steps.join("; ")).shown.map(values => records.listed(values)) == ["10, 15, 5, 1"]
}

test "a touched total writes no record" {
  transaction = finished("touch n = count t[*]")
  expect transaction.writes.is_empty()
  expect transaction.touched_spans.map(touch => touch.span) == [span_of("*")]
}

test "a total is stopped by none in its key, or by a value that isn't a number" {
  expect finished("read a = t[2]; touch n = count t[a, *]") fails Stop.fault(
    3,
    "t[none, *] has none in its key",
  )
  expect finished("write t[2] = true; read n = max t[*]") fails Stop.fault(
    3,
    "expected a number, but got true",
  )
}
