// Chooses the reads to turn into dummy writes. It begins by touching every read that's part of a
// dangerous cycle, and then takes back each touch that the others make needless.
import ./conflicts { Place }
import ./cycles { Cycle, Exposure }
import ./templates { Template }

// An added write, and the position in `cycles` of a cycle that calls for it.
pub data Touch { read: Place, cycle: Size }

// `cycles` are those of the templates as they were written, and `templates` are the repaired ones.
pub data Repair { cycles: List<Cycle>, touches: List<Touch>, templates: List<Template> }

pub fn repair(written: [Template]) -> Repair {
  found = cycles.find(written)
  var candidates = touches_for(found), repaired = copy written
  for touch in candidates { set_touched(edit repaired, touch.read, true) }

  // The first to be tried are the likeliest to go. A template that only reads can never lose a
  // conflict, which is worth keeping, and a read that's in many cycles breaks them all at once.
  candidates.sort_by(
    touch => (
      written[touch.read.template].steps.any(step => step.action is :write(_, _, _)),
      found.count(cycle => cycle.has_read(touch.read)),
    )
  )

  var exposure = Exposure.of(repaired), touches = List<Touch>()
  for touch in candidates {
    if not take_back(edit repaired, edit exposure, touch.read) { touches.push(touch) }
  }

  touches.sort_by(touch => (touch.read.template, touch.read.step))
  Repair { cycles: found, touches, templates: repaired }
}

// A touch for each read in these cycles, which names the first that it's in.
fn touches_for(found: [Cycle]) -> List<Touch> {
  var touches = List<Touch>()
  for position, cycle in found {
    for read in [cycle.first.from, cycle.second.from] {
      if not touches.any(touch => touch.read == read) {
        touches.push(Touch { read, cycle: position })
      }
    }
  }

  touches
}

// Makes a touch a plain read again, unless that would open a dangerous cycle. Taking one back never
// hides a link, so `exposure` only has to grow.
fn take_back(edit repaired: List<Template>, edit exposure: Exposure, read: Place) -> Bool {
  set_touched(edit repaired, read, false)
  var wider = copy exposure
  wider.add_links_of(repaired, read.template)
  if wider.has_two_in_a_row() {
    set_touched(edit repaired, read, true)
    return false
  }

  exposure = wider
  true
}

fn set_touched(edit templates: List<Template>, read: Place, is_touched: Bool) {
  edit action = templates[read.template].steps[read.step].action
  pattern = action.reads() else panic("an exposed link starts at a read")
  action = if is_touched { :touch(pattern) } else { :read(pattern) }
}
