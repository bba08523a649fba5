import ./helpers { in_words, records_of }

fn total_of(total: Total, text: Str) -> Text {
  found = records_of(text)
  in_words(() => total.of(found))
}

fn all_totals_of(text: Str) -> List<Text> { Total.all.map(total => total_of(total, text)) }

test "the totals of some numbers, and of no records" {
  expect all_totals_of("t[1] = 5; t[2] = -30; t[3] = 100; t[4] = 5") == ["4", "80", "-30", "100"]
  expect all_totals_of("") == ["0", "0", "none", "none"]
}

test "count takes any value, and the others stop at the first in dump's order that's no number" {
  refusal = `expected a number, but got "x"`
  expect all_totals_of(`t["a"] = false; t[10] = true; t[9] = "x"; t[1] = 1`)
    == ["4", refusal, refusal, refusal]
}

test "a sum only overflows if its exact result doesn't fit" {
  (most, least) = ("t[1] = 9223372036854775807", "t[2] = -9223372036854775808")
  expect total_of(:sum, "{most}; t[3] = 1; t[4] = -1") == "9223372036854775807"
  expect total_of(:sum, "{least}; t[3] = -1; {most}") == "-2"
  expect total_of(:sum, "{most}; t[3] = 1") == "9223372036854775808 doesn't fit in 64 bits"
  expect total_of(:sum, "{least}; t[3] = -1") == "-9223372036854775809 doesn't fit in 64 bits"
  expect total_of(:sum, "{most}; t[3] = 1; t[4] = true") == "expected a number, but got true"
}
