import random
import ./findings
import ./helpers { Sketch, Sketches, bank, sketched_source, templates_of }
import ./real_keys { is_dangerous }

fn touched(written: [Template], spared: [Text] = []) -> List<Text> {
  repair(written, spared).touches
    .map(touch => "{written[touch.read.template].name}:{touch.read.step}")
}

test "one touch makes the bank safe, since both withdrawals then write checking" {
  expect touched(templates.parse(bank)) == ["withdraw_savings:0"]
}

test "one touch in the middle is preferred to one in each of many templates" {
  middle = "read v = y[a]; write x[a] = v"
  outer = "read v = x[a]; write z[a] = v"
  expect touched(templates_of([middle, outer, outer, outer, "write y[a] = 1"])) == ["t0:0"]
}

test "a touch that covers a second read makes touching that one needless" {
  copier = "read v = x[a]; read w = y[a]; write z[a] = v + w"
  others = ["write x[a] = 1; write y[a] = 1", "read v = z[a]"]
  expect touched(templates_of([copier, others[0], others[1]])).size == 1
}

test "templates are left alone if no real keys complete a link of their cycle" {
  bodies = each(
    ["read v = x[a, a]; write y[a] = v", "read v = y[a]; write x[1, 2] = v"],
    ["read v = x[a, 1]; write y[a] = v", "write x[b, b] = 1; write y[1] = 1"],
    ["read v = x[a]; write y[a] = v", "read v = y[a]; write x[none] = v when b"],
  )

  expect touched(templates_of(bodies + ["read v = y[a]"])) == []
}

// No one run of the middle template has both links, since its `a` would have to be 1 and 2.
test "each link of a cycle is judged by itself" {
  bodies = ["read v = x[1]", "read v = y[a]; write x[a] = v", "write y[2] = 1"]
  expect touched(templates_of(bodies)) == ["t1:0"]
}

// No run of either alone has an anomaly, but it takes the values to see that.
test "a write's condition, and two names for one value, aren't looked into" {
  expect touched(templates_of(["read v = x[a]; write x[a] = v - 1 when v > 0"])) == ["t0:0"]
  expect touched(templates_of(["let k = a; read v = x[a]; write x[k] = v - 1"])) == ["t0:1"]
}

test "a cycle is broken at its other read if a table is spared, whatever the key" {
  read = each("y[a]", "y[1]", "sum y[*]")
  written = templates_of(["read v = x[a]; write y[a] = v", "read v = {read}; write x[a] = v"])
  expect touched(written) == ["t1:0"]
  expect touched(written, ["x"]) == ["t1:0"]
  expect touched(written, ["y"]) == ["t0:0"]
}

test "a template that only reads is touched to spare a table, unless another read will do" {
  (look, set) = ("read v = x[a]", "write y[a] = 1; write z[a] = 1")
  copier = "read v = y[a]; write x[a] = v"
  expect touched(templates_of([look, copier, set]), ["y"]) == ["t0:0"]
  expect touched(templates_of([look, "read w = z[a]; {copier}", set]), ["y"]) == ["t1:0"]
}

test "a cycle whose reads are both spared can be covered by a touch of another table" {
  bodies = [
    "read u = z[a]; read v = x[a]; write y[a] = v",
    "read v = y[a]; write x[a] = v; write z[a] = v",
  ]

  expect touched(templates_of(bodies), ["x", "y"]) == ["t0:0"]
}

test "a spared table is touched just where nothing else breaks the cycle" {
  bodies = [
    "read v = x[a]; write y[a] = v",
    "read v = y[a]; write x[a] = v",
    "read v = y[a, 0]; write y[b, 0] = v",
  ]

  expect touched(templates_of(bodies)) == ["t1:0", "t2:0"]
  expect touched(templates_of(bodies), ["y"]) == ["t0:0", "t2:0"]
}

// Touching z[] would make the runs take turns, but there'd be no cycle to name for it.
test "a read that's in no cycle isn't touched to spare a table" {
  expect touched(templates_of(["read u = z[]; read v = x[a]; write x[b] = v"]), ["x"]) == ["t0:1"]
}

fn writes(template: Template) -> Bool { template.steps.any(step => step.action is :write(_, _, _)) }

// Whether it would do to touch each dangerous read that's allowed, by its template and its table.
fn would_do(written: [Template], is_allowed: fn(Size, Text) -> Bool) -> Bool {
  var tried = copy written
  for position, template in written {
    for at, step in template.steps {
      if step.action is :read(pattern)
          and is_allowed(position, pattern.table_name)
          and real_keys.is_dangerous_read(written, template, at) {
        tried[position].steps[at].action = :touch(pattern)
      }
    }
  }

  not is_dangerous(tried)
}

fn tables_touched(plan: Repair) -> List<Text> {
  plan.touches.map(touch => {
    :touch(pattern) = touch.read.step_in(plan.templates).action else panic("it's a touch")
    pattern.table_name
  })
}

// What's dangerous is decided by trying real keys.
fn check_repair(sketches: [Sketch], spared: [Text] = []) -> Repair {
  source = sketched_source(sketches)
  written = templates.parse(source)
  plan = repair(written, spared)
  expect not is_dangerous(plan.templates)
  expect plan.touches.is_empty() == not is_dangerous(written)

  var restored = copy plan.templates
  for touch in plan.touches {
    expect plan.cycles[touch.cycle].has_read(touch.read)
    if not writes(written[touch.read.template]) {
      expect not spared.is_empty()
      expect not would_do(written, (at, name) => at != touch.read.template and not spared.has(name))
    }

    var without = copy plan.templates
    set_touched(edit without, touch.read, false)
    expect is_dangerous(without)
    set_touched(edit restored, touch.read, false)
  }

  expect restored == written

  for position, template in written {
    for step in 0..template.steps.size {
      expect plan.cycles.any(cycle => cycle.has_read(Place { template: position, step }))
        == real_keys.is_dangerous_read(written, template, step)
    }
  }

  for cycle in plan.cycles {
    links = cycle.links()
    expect links[0].kind is :exposed and links[1].kind is :exposed
    for at, link in links {
      expect conflicts.kind_of_link(written, link.from, link.to) == link.kind
      expect link.to.template == links[(at + 1) % links.size].from.template
    }
  }

  printed = templates.parse(findings.repaired_source(source, plan))
  expect printed.map(template => template.steps.map(step => step.action))
    == plan.templates.map(template => template.steps.map(step => step.action))
  plan
}

test "a repair is safe, needed and justified" (sketches: Sketches) { _ = check_repair(sketches) }

test "repairs are safe, needed and justified on many sets, which need from no touch to several" {
  set_time_limit(120s)
  keys = each(helpers.key_families)
  var rng = random.new(1)
  touches =
    List.filled_by(2000, _ => check_repair(helpers.random_sketches(edit rng, 4, keys)).touches.size)

  expect touches.count(count => count == 0) >= 100 and touches.count(count => count > 1) >= 100
}

type Sparing = changed_nothing | moved_touches | touched_a_reader | fell_short

fn check_sparing(sketches: [Sketch], spared: [Text]) -> Sparing {
  written = templates.parse(sketched_source(sketches))
  (usual, plan) = (repair(written), check_repair(sketches, spared))
  expect repair(written, spared.reversed() + spared) == plan
  if not tables_touched(usual).any(name => spared.has(name)) {
    expect plan == usual
    return :changed_nothing
  }

  if tables_touched(plan).any(name => spared.has(name)) {
    expect not would_do(written, (_, name) => not spared.has(name))
    return :fell_short
  }

  if plan.touches.all(touch => writes(written[touch.read.template])) {
    :moved_touches
  } else {
    :touched_a_reader
  }
}

test "a repair spares all that it can, and is still safe, needed and justified" (
  sketches: Sketches,
  spared: List<helpers.TableName>,
) {
  _ = check_sparing(sketches, spared.map(table_name => "{table_name.name}"))
}

test "repairs spare all that they can on many sets, in which sparing ends in every way" {
  set_time_limit(120s)
  keys = each(helpers.key_families)
  var rng = random.new(2)
  endings =
    List.filled_by(3000, _ => check_sparing(helpers.random_sketches(edit rng, 4, keys), ["x"]))
  for ending in Sparing.all { expect endings.count(found => found == ending) >= 5 }
}
