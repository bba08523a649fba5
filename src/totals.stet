// What `count`, `sum`, `min` and `max` make of the records that they cover.
import ./expressions { Fault }
import ./records { Change, Key, Records, Value }

pub type Total = count | sum | min | max

// Whether the value is this total of these records.
pub spec fn Total.gives(self, found: SpecMap<Key, Value>, value: Value) -> Bool {
  entries = found.entry_list()
  match self {
    :count => value is :number(count) and count == found.size()
    :sum => are_numbers(found) and value is :number(sum) and sum == exact_sum(found)
    :min => is_one_of(found, value) and entries.all(other => amount(value) <= amount(other.value))
    :max => is_one_of(found, value) and entries.all(other => amount(value) >= amount(other.value))
  }
}

// Whether this total of these records rolls its session back.
pub spec fn Total.refuses(self, found: SpecMap<Key, Value>) -> Bool {
  (self is not :count and not are_numbers(found))
    or (self is :sum and not (Int.min_value() <= exact_sum(found) <= Int.max_value()))
}

spec fn are_numbers(found: SpecMap<Key, Value>) -> Bool {
  every entry in found.entry_list() { entry.value is :number(_) }
}

spec fn is_one_of(found: SpecMap<Key, Value>, value: Value) -> Bool {
  are_numbers(found)
    and if found.is_empty() {
      value is :absent
    } else {
      any other in found.entry_list() { other.value == value }
    }
}

spec fn exact_sum(found: SpecMap<Key, Value>) -> Int {
  found.entry_list().sum(entry => amount(entry.value))
}

pub spec fn amount(value: Value) -> Int {
  if value is :number(number) { number } else { 0 }
}

pub fn Total.of(self, found: Records) -> Value fails Fault {
  claim if succeeds { @gives(SpecMap.of(found), result) }
  claim fails == @refuses(SpecMap.of(found))

  match self {
    :count => :number(found.size)
    :sum => expressions.fitted(numbers_in(found).sum(number => i128(number)))
    :min => number_or_none(numbers_in(found).min())
    :max => number_or_none(numbers_in(found).max())
  }
}

// If some of the values aren't numbers, it fails on the first that `dump` would print.
fn numbers_in(found: Records) -> List<Int> fails Fault {
  var others = found.filter_map((key, value) => {
    if value is :number(_) { none } else { Change { key, value } }
  })

  records.sort(edit others)
  if others.first() is some(first) { fail expressions.not_a_number(first.value) }
  found.values().map(value => expressions.as_number(value))
}

fn number_or_none(number: Int?) -> Value {
  if number is some(found) { :number(found) } else { :absent }
}
