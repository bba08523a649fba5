// A total that's kept up to date as its records change, without holding the records.
import ./expressions { Fault }
import ./records { Change, Key, Records, Value }
import ./totals { Total, amount }

// How many of the values that aren't numbers a tally remembers, to name the first in a failure.
const most_named = 64

pub type Tally {
  pub readonly total: Total,
  pub readonly found: ProofOnly<SpecMap<Key, Value>> = proof_only(SpecMap<Key, Value>()),
  pub readonly size: Int = 0,
  // A count uses none of the fields below.
  sum: i128 = 0,
  // No number beats the bound, and `ties` of them equal it. That's 0 once the last has gone.
  bound: Int,
  ties: Int = 0,
  // How many values aren't numbers, and the first few of them in `dump`'s order.
  others: Int = 0,
  first_others: List<Frozen<Change>> = [],
}
  claim @size == @found.size() and every key: Key { @found.get(key) is not some(:absent) }
  claim if @total is not :count {
    @sum == @found.entry_list().sum(entry => amount(entry.value))
      and @others == @found.entry_list().count(entry => entry.value is not :number(_))
      and @ties == @found.entry_list().count(entry => entry.value == :number(@bound))
      and every entry in @found.entry_list() {
        entry.value is not :number(number) or not beats(@total, number, @bound)
      }
  }
  claim every method { @total == old @total }

fn beats(total: Total, a: Int, b: Int) -> Bool {
  if total is :min { a < b } else { a > b }
}

pub spec fn Tally.value_at(self, key: Key) -> Value { @found.get(key) else :absent }

pub fn Tally.of(total: Total, found: Records) -> Tally {
  claim result.total == total
  claim every key: Key { result.value_at(key) == records.value_in(found, key) }

  var tally = Tally { total, bound: if total is :min { Int.max_value() } else { Int.min_value() } }
  for key, value in found { tally.add(key, value) }
  tally
}

// Takes in a change of one record. Either value may be `absent`.
pub fn Tally.change(edit self, key: Key, before: Value, after: Value) {
  proved require before == @value_at(key)
  claim every other: Key {
    @value_at(other) == if other == key { after } else { (old self).value_at(other) }
  }

  if before == after { return }
  @remove(key, before)
  @add(key, after)
}

// Whether it has the answer. It hasn't once the records have gone that it knew to be the least, the
// greatest or the first that aren't numbers.
pub fn Tally.is_settled(self) -> Bool {
  if @others > 0 { not @first_others.is_empty() } else { @total is :count | :sum or @ties > 0 }
}

pub fn Tally.value(self) -> Value fails Fault {
  require @is_settled()
  claim if succeeds { @total.gives(@found, result) }
  claim fails == @total.refuses(@found)

  if @total is :count { return :number(@size) }
  if @others > 0 {
    first: Change = @first_others[0]
    fail expressions.not_a_number(first.value)
  }

  if @total is :sum { expressions.fitted(@sum) } else { :number(@bound) }
}

fn Tally.add(edit self, key: Key, value: Value) {
  proved require @value_at(key) is :absent
  claim every other: Key {
    @value_at(other) == if other == key { value } else { (old self).value_at(other) }
  }

  if value is :absent { return }
  @found = proof_only(@found.with_entry(key, value))
  @size += 1
  if @total is :count { return }
  if value is :number(number) {
    @sum += number
    if beats(@total, number, @bound) { (@bound, @ties) = (number, 0) }
    if number == @bound { @ties += 1 }
  } else {
    // Past the last that's remembered, a forgotten one might come before it.
    at = @first_others.partition_point(other => records.is_before(other.key, key))
    if at < @first_others.size or at == @others {
      @first_others.insert(at, Frozen.of(Change { key, value }))
      @first_others.truncate(most_named)
    }

    @others += 1
  }
}

fn Tally.remove(edit self, key: Key, value: Value) {
  proved require value == @value_at(key)
  claim every other: Key {
    @value_at(other) == if other == key { :absent } else { (old self).value_at(other) }
  }

  if value is :absent { return }
  @found = proof_only(@found.without(key))
  @size -= 1
  if @total is :count { return }
  if value is :number(number) {
    @sum -= number
    if number == @bound { @ties -= 1 }
  } else {
    @first_others.retain(other => other.key != key)
    @others -= 1
  }
}
