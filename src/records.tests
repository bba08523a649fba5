fn mistake_in(text: Str) -> Text {
  _ = parse_changes(text) catch e { return "{e.line}:{e.column}: {e.message}" }
  "no mistake"
}

fn is_printable(value: Value) -> Bool {
  not (value is :text(text) and text.char_list().any(c => c.is_unsafe_to_print()))
}

test "a printed change reads back, unless it has what no input may" (
  parts: List<Value>,
  value: Value,
) {
  change = Change { key: Key { table_name: "t", parts }, value }
  if parts.all(is_printable) and is_printable(value) and not parts.has(:absent) {
    expect parse_changes("{change}") == [change]
  } else {
    expect mistake_in("{change}") != "no mistake"
  }
}

test "comments, blank lines, a byte-order mark and CR LF are skipped" {
  changes = parse_changes("\u{feff}# people\r\n\r\n t [ 1 , \"a#b\" ] = -5 # note\r\n")
  expect changes.map(change => "{change}") == [`t[1, "a#b"] = -5`]
}

test "a mistake is reported with its line and column" {
  expect mistake_in("t[1] = 1\n\nt[1] = 1 2") == "3:10: expected the end of the line"
  expect mistake_in("1[1] = 1") == "1:1: expected a table's name"
  expect mistake_in("t[1 2] = 1") == "1:5: expected a comma or ]"
  expect mistake_in("t[none] = 1") == "1:2: a key can't have none in it"
  expect mistake_in(`t[] = "a`) == "1:7: this text has no closing quote"
  expect mistake_in("t[] = 9223372036854775808") == "1:7: this number doesn't fit in 64 bits"
  expect mistake_in("t[] = -9223372036854775808") == "no mistake"
}

test "keys are sorted by table, and then part by part" {
  lines = ["a[] = 1", "a[2] = 1", "a[2, 1] = 1", "a[10] = 1", `a["x"] = 1`, "b[1] = 1"]
  var changes = parse_changes(lines.reversed().join("\n"))
  sort(edit changes)
  expect changes.map(change => "{change}").join("\n") == lines.join("\n")
}
