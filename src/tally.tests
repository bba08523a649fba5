import ./helpers { in_words, key_with, records_of }

fn Tally.answer(self) -> Text? {
  if @is_settled() { in_words(() => @value()) } else { none }
}

// Few keys and numbers, so that they often meet.
type Small = Int where 0 <= it < 4

test "a tally that has an answer agrees with its records, however they change" (
  total: Total,
  changes: List<(Small, Small, Value?)>,
) {
  var found = Records(), tally = Tally.of(total, found)
  for (slot, number, odd) in changes {
    change = Change { key: key_with([slot]), value: odd else :number(number) }
    tally.change(change.key, records.value_in(found, change.key), change.value)
    records.apply(edit found, change)
    if tally.answer() is some(answer) {
      expect answer == in_words(() => total.of(found))
    } else {
      expect total is :min | :max
    }
  }
}

test "the least is known until the last record that has it goes, and again once it's beaten" {
  var tally = Tally.of(:min, records_of("t[1] = 3; t[2] = 3; t[3] = 9"))
  tally.change(key_with([1]), :number(3), :absent)
  expect tally.answer() == "3"
  tally.change(key_with([2]), :number(3), :number(20))
  expect tally.answer() is none
  tally.change(key_with([3]), :number(9), :number(2))
  expect tally.answer() == "2"
}

test "a tally names the first value that isn't a number, or none once it may have forgotten it" {
  slots = List.filled_by(most_named + 1, slot => slot)
  found = Map.of(each(slots, slots.reversed()), slot => (key_with([slot]), Value.text("{slot}")))
  var tally = Tally.of(:sum, found)
  for slot in 0..most_named {
    expect tally.answer() == "expected a number, but got \"{slot}\""
    tally.change(key_with([slot]), :text("{slot}"), :number(1))
    tally.change(key_with([1000 + slot]), :absent, :flag(true))
  }

  expect tally.answer() is none
}
