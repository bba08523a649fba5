// Chooses the reads to turn into dummy writes. It begins by touching every read that's part of a
// dangerous cycle, and then takes back each touch that the others make needless.
part proofs/repairs

import ./conflicts { Place, exposes }
import ./cycles { Cycle, Exposure, is_safe }
import ./expressions { Term }
import ./templates { Action, Step, Template }

// An added write, and the position in `cycles` of a cycle that calls for it.
pub data Touch { read: Place, cycle: Size }

// `cycles` are those of the templates as they were written, and `templates` are the repaired ones.
pub data Repair { cycles: List<Cycle>, touches: List<Touch>, templates: List<Template> }

// A read of a `spared` table is only touched if touching the others' dangerous reads won't do.
pub fn repair(written: [Template], spared: [Text] = []) -> Repair {
  claim is_safe(result.templates)
  claim if is_safe(written) { result.touches.is_empty() and result.templates == written }

  // Each added write is on a read of the dangerous cycle that it names.
  claim every cycle in result.cycles { cycle.is_dangerous(written) }
  claim every touch in result.touches { touch.is_justified(result.cycles) }

  // Nothing changes but that the listed reads become touches.
  claim only_touches(written, result.templates, result.touches)
  claim every touch in result.touches { is_touch(result.templates, touch.read) }

  // No added touch is kept that the others make needless.
  claim every touch in result.touches { is_needed(result.templates, touch.read) }

  // A spared table is only touched if every safe choice among the cycles' reads touches one. A
  // template that only reads is only touched if every such choice touches one, or a spared table.
  claim every touch in result.touches {
    has_no_cheaper_choice(written, result.cycles, touch.read, spared)
  }

  found = cycles.find(written)
  proof if found.size > 0 { cycles.danger_is_unsafe(written, found[0]) }
  candidates = touches_for(found)
  var repaired = touch_all(written, candidates)
  proof touching_all_is_safe(written, repaired, candidates)
  order = in_order_of_trial(candidates, written, found, spared)
  take_back_each(edit repaired, written, order)
  proof earlier_touches_are_no_cheaper(written, found, order, spared)
  touches = candidates.filter(touch => touch.read.step_in(repaired).action is :touch(_))
  Repair { cycles: found, touches, templates: repaired }
}

// A touch for each read in these cycles, which names the first that it's in.
fn touches_for(found: [Cycle]) -> List<Touch> {
  claim every touch in result { touch.is_justified(found) }
  claim every cycle in found {
    lists(result, cycle.first.from) and lists(result, cycle.second.from)
  }

  var touches = List<Touch>()
  for position, cycle in found {
    for read in [cycle.first.from, cycle.second.from] {
      if touches.any(touch => touch.read == read) { continue }
      touches.push(Touch { read, cycle: position })
    }
  }

  touches
}

fn touch_all(written: [Template], touches: [Touch]) -> List<Template> {
  proved require every touch in touches { is_read(written, touch.read) }
  claim only_touches(written, result, touches)
  claim every touch in touches { is_touch(result, touch.read) }

  var touched = copy written
  for touch in touches { set_touched(edit touched, touch.read, true) }

  touched
}

// The first to be tried are the likeliest to go. Spared reads are tried while all the others are
// still touched, so they all go if the others will do. A template that only reads can never lose a
// conflict, which is worth keeping, and a read that's in many cycles breaks them all at once.
fn in_order_of_trial(
  touches: [Touch],
  written: [Template],
  found: [Cycle],
  spared: [Text],
) -> List<Touch> {
  proved require every touch in touches { is_read(written, touch.read) }
  claim every touch in result { touches.has(touch) }
  claim every touch in touches { result.has(touch) }
  claim is_costliest_first(written, result, spared)

  touches.sorted_by(
    touch => (
      not is_spared(written, touch.read, spared),
      written[touch.read.template].steps.any(step => step.action is :write(_, _, _)),
      found.count(cycle => cycle.has_read(touch.read)),
    )
  )
}

pub fn is_spared(templates: [Template], read: Place, spared: [Text]) -> Bool {
  read.step_in(templates).action.reads() is some(pattern) and spared.has(pattern.table_name)
}

fn take_back_each(edit repaired: List<Template>, written: [Template], order: [Touch]) {
  proved require is_safe(repaired) and only_touches(written, repaired, order)
  proved require every touch in order {
    is_read(written, touch.read) and is_touch(repaired, touch.read)
  }

  claim is_safe(repaired) and only_touches(written, repaired, order)
  claim every at, touch in order {
    if is_touch(repaired, touch.read) {
      is_needed(repaired, touch.read) and needs_one_up_to(written, order, at)
    }
  }

  var exposure = Exposure.of(repaired)
  for at, touch in order {
    // The templates stay safe, each touch is there until it's tried, and any that stays is needed.
    invariant is_safe(repaired)
      and exposure.is_complete(repaired)
      and exposure.is_accurate(repaired)
    invariant only_touches(written, repaired, order)
    invariant has_untried(repaired, order, at)
    invariant every tried in 0..at {
      if is_touch(repaired, order[tried].read) {
        is_needed(repaired, order[tried].read) and needs_one_up_to(written, order, tried)
      }
    }

    spec before = repaired
    proof if is_needed(before, touch.read) { later_touches_wont_do(written, before, order, at) }
    take_back(edit repaired, edit exposure, touch.read)
    proof needed_stays_needed(before, repaired)
  }
}

// Makes a touch a plain read again, unless that would open a dangerous cycle. Taking one back never
// hides a link, so `exposure` only has to grow, and only at the steps that the touch may have
// covered.
fn take_back(edit repaired: List<Template>, edit exposure: Exposure, read: Place) {
  proved require read.is_in(repaired) and is_safe(repaired) and exposure.is_complete(repaired)
  proved require exposure.is_accurate(repaired)
  claim is_safe(repaired) and exposure.is_complete(repaired) and exposure.is_accurate(repaired)
  claim if is_touch(repaired, read) { is_needed(old repaired, read) }
  claim identical(repaired, old repaired) or is_set(old repaired, repaired, read, false)

  before = copy repaired[read.template]
  touched = before.steps[read.step].action.reads() else panic("a touch is a read")
  anchors = conflicts.anchors(repaired, touched)
  set_touched(edit repaired, read, false)
  proof links_stay_exposed(old repaired, repaired, exposure)
  var wider = copy exposure
  for at, step in before.steps {
    invariant wider.is_accurate(repaired)

    // It has looked again at each step so far that the touch may have covered.
    invariant every earlier in 0..at {
      not conflicts.may_cover(anchors, before.steps[earlier].action)
        or wider.has_links_at(repaired, Place { ..read, step: earlier })
    }

    if conflicts.may_cover(anchors, step.action) {
      wider.add_links_at(repaired, Place { ..read, step: at })
    }
  }

  proof no_other_link_is_new(old repaired, repaired, read, anchors, wider)
  if wider.has_two_in_a_row() {
    proof cycles.two_in_a_row_is_unsafe(repaired, wider)
    proof unsafe_without_is_needed(old repaired, repaired, read)
    repaired[read.template] = before
  } else {
    exposure = wider
  }
}

fn set_touched(edit templates: List<Template>, read: Place, is_touched: Bool) {
  proved require read.is_in(templates)
  claim is_set(old templates, templates, read, is_touched)

  edit action = templates[read.template].steps[read.step].action
  pattern = action.reads() else panic("an exposed link starts at a read")

  // allow(slow-guard): checking the template's shapes costs less than the copy in `take_back`
  action = if is_touched { :touch(pattern) } else { :read(pattern) }
}

spec fn Touch.is_justified(self, found: [Cycle]) -> Bool {
  @cycle < found.size and found[@cycle].has_read(@read)
}

spec fn lists(touches: [Touch], read: Place) -> Bool {
  any touch in touches { touch.read == read }
}

spec fn is_read(templates: [Template], place: Place) -> Bool {
  place.is_in(templates) and templates[place.template].steps[place.step].action is :read(_)
}

spec fn is_touch(templates: [Template], place: Place) -> Bool {
  place.is_in(templates) and templates[place.template].steps[place.step].action is :touch(_)
}

// Whether the templates are unsafe without this touch, whichever of their others are kept.
spec fn is_needed(templates: [Template], touch: Place) -> Bool {
  every fewer: List<Template> {
    if all_add_touches(fewer, templates) and is_safe(fewer) { is_touch(fewer, touch) }
  }
}

// Whether every way to make the templates safe by touching reads of these cycles has a touch that
// costs at least as much as this one.
spec fn has_no_cheaper_choice(
  written: [Template],
  found: [Cycle],
  chosen: Place,
  spared: [Text],
) -> Bool {
  every other: List<Template> {
    every touches: List<Touch> {
      if is_safe(other)
          and only_touches(written, other, touches)
          and every touch in touches { touch.is_justified(found) } {
        any touch in touches {
          cost_of_touching(written, touch.read, spared) >= cost_of_touching(written, chosen, spared)
        }
      }
    }
  }
}

// A spared table costs the most, and then a template that only reads.
spec fn cost_of_touching(written: [Template], read: Place, spared: [Text]) -> Int {
  if not read.is_in(written) { return 0 }
  steps = written[read.template].steps
  if steps[read.step].action is :read(pattern) and spared.has(pattern.table_name) { return 2 }
  has_write = any step in steps { step.action is :write(_, _, _) }
  if has_write { 0 } else { 1 }
}

// Whether the two are the same, except that some of the listed reads may have become touches.
spec fn only_touches(written: [Template], repaired: [Template], touches: [Touch]) -> Bool {
  repaired.size == written.size and every position, template in written {
    has_same_outline(template, repaired[position]) and every at, step in template.steps {
      identical(repaired[position].steps[at], step)
        or (is_touch_of(step, repaired[position].steps[at])
          and any touch in touches { touch.read.template == position and touch.read.step == at })
    }
  }
}

// Whether they have as many steps, and are the same in all but what those steps are.
spec fn has_same_outline(before: Template, after: Template) -> Bool {
  identical(Template { ..before, steps: [] }, Template { ..after, steps: [] })
    and before.steps.size == after.steps.size
}

spec fn is_touch_of(before: Step, after: Step) -> Bool {
  before.line == after.line
    and before.action is :read(read)
    and after.action is :touch(touched)
    and identical(read, touched)
}

// Whether the only difference is that this read or touch is now the one that `is_touched` says.
spec fn is_set(before: [Template], after: [Template], read: Place, is_touched: Bool) -> Bool {
  if not read.is_in(before) { return false }
  template = before[read.template]
  step = template.steps[read.step]
  pattern = step.action.reads() else return false
  action: Action = if is_touched { :touch(pattern) } else { :read(pattern) }
  steps = template.steps.with_item_at(read.step, Step { ..step, action })
  identical(after, before.with_item_at(read.template, Template { ..template, steps }))
}
