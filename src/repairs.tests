import random
import ./findings
import ./helpers { Sketch, Sketches, bank, sketched_source, templates_of }
import ./real_keys { is_dangerous }

fn touched(written: [Template]) -> List<Text> {
  repair(written).touches.map(touch => "{written[touch.read.template].name}:{touch.read.step}")
}

test "one touch makes the bank safe, since both withdrawals then write checking" {
  expect touched(templates.parse(bank)) == ["withdraw_savings:0"]
}

test "one touch in the middle is preferred to one in each of many templates" {
  middle = "read v = y[a]; write x[a] = v"
  outer = "read v = x[a]; write z[a] = v"
  expect touched(templates_of([middle, outer, outer, outer, "write y[a] = 1"])) == ["t0:0"]
}

test "a touch that covers a second read makes touching that one needless" {
  copier = "read v = x[a]; read w = y[a]; write z[a] = v + w"
  others = ["write x[a] = 1; write y[a] = 1", "read v = z[a]"]
  expect touched(templates_of([copier, others[0], others[1]])).size == 1
}

test "templates are left alone if no real keys complete a link of their cycle" {
  bodies = each(
    ["read v = x[a, a]; write y[a] = v", "read v = y[a]; write x[1, 2] = v"],
    ["read v = x[a, 1]; write y[a] = v", "write x[b, b] = 1; write y[1] = 1"],
    ["read v = x[a]; write y[a] = v", "read v = y[a]; write x[none] = v when b"],
  )

  expect touched(templates_of(bodies + ["read v = y[a]"])) == []
}

// No one run of the middle template has both links, since its `a` would have to be 1 and 2.
test "each link of a cycle is judged by itself" {
  bodies = ["read v = x[1]", "read v = y[a]; write x[a] = v", "write y[2] = 1"]
  expect touched(templates_of(bodies)) == ["t1:0"]
}

// No run of either alone has an anomaly, but it takes the values to see that.
test "a write's condition, and two names for one value, aren't looked into" {
  expect touched(templates_of(["read v = x[a]; write x[a] = v - 1 when v > 0"])) == ["t0:0"]
  expect touched(templates_of(["let k = a; read v = x[a]; write x[k] = v - 1"])) == ["t0:1"]
}

// What's dangerous is decided by trying real keys. Returns the number of touches.
fn check_repair(sketches: [Sketch]) -> Int {
  source = sketched_source(sketches)
  written = templates.parse(source)
  plan = repair(written)
  expect not is_dangerous(plan.templates)
  expect plan.touches.is_empty() == not is_dangerous(written)

  var restored = copy plan.templates
  for touch in plan.touches {
    expect plan.cycles[touch.cycle].has_read(touch.read)
    expect written[touch.read.template].steps.any(step => step.action is :write(_, _, _))

    var without = copy plan.templates
    set_touched(edit without, touch.read, false)
    expect is_dangerous(without)
    set_touched(edit restored, touch.read, false)
  }

  expect restored == written

  for position, template in written {
    for step in 0..template.steps.size {
      expect plan.cycles.any(cycle => cycle.has_read(Place { template: position, step }))
        == real_keys.is_dangerous_read(written, template, step)
    }
  }

  for cycle in plan.cycles {
    links = cycle.links()
    expect links[0].kind is :exposed and links[1].kind is :exposed
    for at, link in links {
      expect conflicts.kind_of_link(written, link.from, link.to) == link.kind
      expect link.to.template == links[(at + 1) % links.size].from.template
    }
  }

  printed = templates.parse(findings.repaired_source(source, plan))
  expect printed.map(template => template.steps.map(step => step.action))
    == plan.templates.map(template => template.steps.map(step => step.action))
  plan.touches.size
}

test "a repair is safe, needed and justified" (sketches: Sketches) { _ = check_repair(sketches) }

test "that holds on many sets, of which some need no touch and some need several" {
  set_time_limit(120s)
  keys = each(helpers.key_families)
  var rng = random.new(1)
  touches = List.filled_by(2000, _ => check_repair(helpers.random_sketches(edit rng, 4, keys)))

  expect touches.count(count => count == 0) >= 100 and touches.count(count => count > 1) >= 100
}
