// The main promise, from end to end: however the repaired templates overlap, what commits matches
// some one-at-a-time order of the templates as they were written. The model tries every order, on
// a plain Map with no snapshots, and knows nothing of links or cycles.
import random
import ./expressions { Term }
import ./helpers { Sketch, Sketches, random_sketches, records_of }
import ./records { Key, Records, Value }
import ./repairs
import ./schedules { Call, Event, Schedule }
import ./serial { Dependency, Reason, Verdict }
import ./sessions { Commit }
import ./templates { Pattern, Template }
import ./totals { Total }
import ./transactions { Transaction }

fn key_of(pattern: Pattern, variables: [Value]) -> Key {
  parts = pattern.terms.map(term => match term {
    :literal(value) => value
    :variable(number) => variables[number]
    :star => panic("only a total has stars")
  })

  Key { table_name: pattern.table_name, parts }
}

// Looks at every record. The sketches only write small numbers.
fn total_of(state: Records, total: Total, pattern: Pattern, variables: [Value]) -> Value {
  numbers = state.filter_map((key, value) => {
    :number(number) = value else panic("it's a number")
    if fits(key, pattern, variables) { number } else { none }
  })

  found = match total {
    :count => numbers.size
    :sum => numbers.sum()
    :min => numbers.min() else return :absent
    :max => numbers.max() else return :absent
  }

  :number(found)
}

fn fits(key: Key, pattern: Pattern, variables: [Value]) -> Bool {
  if key.parts.size != pattern.terms.size { return false }
  terms = List.filled_by(key.parts.size, at => {
    if pattern.terms[at] is :star { Term.literal(key.parts[at]) } else { pattern.terms[at] }
  })

  key_of(Pattern { table_name: pattern.table_name, terms }, variables) == key
}

// Returns what the call shows, or none if a requirement stops it.
fn run_alone(edit state: Records, template: Template, call: Call) -> List<List<Value>>? {
  var variables = copy call.arguments, shown = List<List<Value>>()
  for step in template.steps {
    match step.action {
      :read(pattern) | :touch(pattern) if pattern.total is some(total) => {
        variables.push(total_of(state, total, pattern, variables))
      }
      :read(pattern) | :touch(pattern) => {
        variables.push(state.get(key_of(pattern, variables)) else :absent)
      }
      :write(pattern, expression, condition) => {
        if condition is some(test) and not test.is_true(variables) { continue }
        (key, value) = (key_of(pattern, variables), expression.evaluate(variables))
        if value is :absent { _ = state.swap_remove(key) } else { state[key] = value }
      }
      :let(expression) => variables.push(expression.evaluate(variables))
      :require(condition) => if not condition.is_true(variables) { return none }
      :show(expressions) => shown.push(expressions.map(each => each.evaluate(variables)))
    }
  }

  shown
}

fn some_order_reaches(
  goal: Records,
  state: Records,
  left: [Commit],
  written: [Template],
  calls: [Call],
) -> Bool {
  if left.is_empty() { return state == goal }
  for at, commit in left {
    call = calls[commit.call]
    var next = copy state
    if run_alone(edit next, written[call.template], call) != commit.transaction.shown { continue }
    if some_order_reaches(goal, next, left[..at] + left[at + 1..], written, calls) { return true }
  }

  false
}

// Five calls, whose begins, steps and commits are shuffled together.
fn random_schedule(edit rng: random.Rng, template_count: Size) -> Schedule {
  var schedule = Schedule {}, turns = List<Size>()
  for call in 0..5 {
    arguments = List.filled_by(2, _ => Value.number(rng.below(2)))
    schedule.calls.push(Call { label: "s{call}", template: rng.below(template_count), arguments })
    turns.grow_by(2 + rng.below(2), call)
  }

  rng.shuffle(edit turns)
  for at, call in turns {
    is_first = not turns[..at].has(call)
    is_last = not turns[at + 1..].has(call)
    schedule.events.push(Event {
      call,
      move: if is_first { :begin } else if is_last { :commit } else { :step },
    })
  }

  schedule
}

// Whether that's a true reason for one commit to come before the other.
fn is_true_of(commits: [Commit], link: Dependency) -> Bool {
  (first, second) = (commits[link.earlier].transaction, commits[link.later].transaction)
  link.earlier != link.later and match link.reason {
    :missed_write =>
      has_read(first, link.key) and has_put(second, link.key) and link.later >= first.snapshot
    :saw_write =>
      has_put(first, link.key) and has_read(second, link.key) and link.earlier < second.snapshot
    :replaced_write =>
      has_put(first, link.key) and has_put(second, link.key) and link.earlier < link.later
  }
}

fn has_read(transaction: Transaction, key: Key) -> Bool {
  transaction.reads.has(key) or transaction.read_spans.any(span => span.fits(key))
}

fn has_put(transaction: Transaction, key: Key) -> Bool {
  transaction.writes.get(key) is some(:put(_))
}

// An order goes against no true reason, and a cycle is a ring of them.
fn check_verdict(verdict: Verdict, commits: [Commit]) {
  match verdict {
    :order(order) => for at, later in order {
      for earlier in order[at + 1..] {
        for key in commits[earlier].transaction.writes.keys()
            + commits[later].transaction.writes.keys() {
          expect not Reason.all.any(reason => is_true_of(commits, Dependency {
            earlier,
            later,
            reason,
            key,
          }))
        }
      }
    }
    :cycle(cycle) => {
      expect cycle.size >= 2 and Set.of(cycle.map(link => link.later)).size == cycle.size
      for at, link in cycle {
        expect is_true_of(commits, link) and link.later == cycle[(at + 1) % cycle.size].earlier
      }
    }
  }
}

// Also checks the program's own verdict.
fn is_serializable(
  written: [Template],
  played: [Template],
  schedule: Schedule,
  retries: Bool,
) -> Bool {
  base = records_of("x[0] = 3; x[1] = 4; y[1] = 8; y[0, 1] = 9")
  outcome = sessions.play(base, played, schedule, retries)
  var goal = copy base.value
  for change in outcome.changes { records.apply(edit goal, change) }

  has_order = some_order_reaches(goal, base, outcome.commits, written, schedule.calls)
  verdict = serial.judge(base, written, schedule, outcome)
  check_verdict(verdict, outcome.commits)
  if verdict is :order(_) {
    expect has_order
  } else {
    expect played == written and not repairs.repair(written).cycles.is_empty()
  }

  has_order
}

// Returns how many of the schedules go wrong without the repairs.
fn try_schedules(sketches: [Sketch], edit rng: random.Rng, tries: Int) -> Int {
  written = templates.parse(helpers.sketched_source(sketches))
  repaired = repairs.repair(written).templates
  sparing = repairs.repair(written, ["x"]).templates
  var anomalies = 0
  for _ in 0..tries {
    schedule = random_schedule(edit rng, written.size)
    retries = rng.below(2) == 0
    expect is_serializable(written, repaired, schedule, retries)
    if sparing != repaired { expect is_serializable(written, sparing, schedule, retries) }
    if not is_serializable(written, written, schedule, retries) { anomalies += 1 }
  }

  anomalies
}

test "repaired templates always match a one-at-a-time order" (sketches: Sketches, seed: u64) {
  var rng = random.new(seed)
  if sketches.size > 0 { _ = try_schedules(sketches, edit rng, 5) }
}

test "repaired templates match a one-at-a-time order where unrepaired ones often don't" {
  set_time_limit(120s)
  keys = each(helpers.key_families)
  var rng = random.new(1), anomalies = 0
  for _ in 0..5000 {
    sketches = random_sketches(edit rng, 3, keys)
    anomalies += try_schedules(sketches, edit rng, 15)
  }

  expect anomalies >= 200
}
