import ./findings
import ./helpers { Sketches, bank, sketched_source, templates_of }

fn touched(written: [Template]) -> List<Text> {
  repair(written).touches.map(touch => "{written[touch.read.template].name}:{touch.read.step}")
}

// Looks at every pair of links, as the spec describes.
fn is_dangerous(set: [Template]) -> Bool {
  var exposed = List<conflicts.Link>()
  for start in 0..set.size {
    for end in 0..set.size {
      exposed.append(conflicts.links(set, start, end).filter(link => link.kind is :exposed))
    }
  }

  exposed.any(first => exposed.any(second => first.to.template == second.from.template))
}

test "one touch makes the bank safe, since both withdrawals then write checking" {
  expect touched(templates.parse(bank)) == ["withdraw_savings:0"]
}

test "one touch in the middle is preferred to one in each of many templates" {
  middle = "read v = y[a]; write x[a] = v"
  outer = "read v = x[a]; write z[a] = v"
  expect touched(templates_of([middle, outer, outer, outer, "write y[a] = 1"])) == ["t0:0"]
}

test "a touch that covers a second read makes touching that one needless" {
  copier = "read v = x[a]; read w = y[a]; write z[a] = v + w"
  others = ["write x[a] = 1; write y[a] = 1", "read v = z[a]"]
  expect touched(templates_of([copier, others[0], others[1]])).size == 1
}

test "a repair is safe, needed and justified" (sketches: Sketches) {
  source = sketched_source(sketches)
  written = templates.parse(source)
  plan = repair(written)
  expect not is_dangerous(plan.templates)
  expect plan.touches.is_empty() == not is_dangerous(written)

  var restored = copy plan.templates
  for touch in plan.touches {
    expect plan.cycles[touch.cycle].has_read(touch.read)
    expect written[touch.read.template].steps.any(step => step.action is :write(_, _, _))

    var without = copy plan.templates
    set_touched(edit without, touch.read, false)
    expect is_dangerous(without)
    set_touched(edit restored, touch.read, false)
  }

  expect restored == written

  for cycle in plan.cycles {
    links = cycle.links()
    expect links[0].kind is :exposed and links[1].kind is :exposed
    for at, link in links {
      expect conflicts.kind_of_link(written, link.from, link.to) == link.kind
      expect link.to.template == links[(at + 1) % links.size].from.template
    }
  }

  printed = templates.parse(findings.repaired_source(source, plan))
  expect printed.map(template => template.steps.map(step => step.action))
    == plan.templates.map(template => template.steps.map(step => step.action))
}
