// Why touching every read of every dangerous cycle leaves none, and why those that stay touched
// have to.
part of repairs

spec fn adds_touches(before: Template, after: Template) -> Bool {
  before.steps.size == after.steps.size and every at, step in before.steps {
    identical(after.steps[at], step) or is_touch_of(step, after.steps[at])
  }
}

spec fn all_add_touches(fewer: [Template], more: [Template]) -> Bool {
  fewer.size == more.size and every at, template in fewer { adds_touches(template, more[at]) }
}

proof fn touches_expose_nothing(
  reader: Template,
  writer: Template,
  new_reader: Template,
  new_writer: Template,
) {
  require adds_touches(reader, new_reader) and adds_touches(writer, new_writer)
  claim every read_at in 0..reader.steps.size {
    every write_at in 0..writer.steps.size {
      if conflicts.is_exposed(new_reader, read_at, new_writer, write_at) {
        conflicts.is_exposed(reader, read_at, writer, write_at)
      }
    }
  }
}

proof fn touching_all_is_safe(written: [Template], touched: [Template], touches: [Touch]) {
  require only_touches(written, touched, touches)
  require every touch in touches { is_touch(touched, touch.read) }

  require every read: Place {
    if cycles.starts_two_in_a_row(written, read) { lists(touches, read) }
  }

  claim is_safe(touched)

  prove every a in 0..written.size {
    every b in 0..written.size {
      every c in 0..written.size {
        not (exposes(touched[a], touched[b]) and exposes(touched[b], touched[c]))
      }
    }
  } by {
    touches_expose_nothing(written[a], written[b], touched[a], touched[b])
    touches_expose_nothing(written[b], written[c], touched[b], touched[c])
    prove every step in 0..written[a].steps.size {
      not (conflicts.read_exposes(touched[a], step, touched[b]) and exposes(touched[b], touched[c]))
    } by {
      // Such a read would have been in a dangerous cycle to begin with, and so it's now a touch.
      if conflicts.read_exposes(touched[a], step, touched[b]) and exposes(touched[b], touched[c]) {
        prove cycles.starts_two_in_a_row(written, Place { template: a, step })
      }
    }
  }
}

// Why taking back a touch only calls for a new look at the steps that it may have covered.
proof fn no_other_link_is_new(
  before: [Template],
  after: [Template],
  read: Place,
  anchors: [Term],
  exposure: Exposure,
) {
  require is_set(before, after, read, false) and exposure.is_complete(before)
  require every template in before {
    read.step_in(before).action.reads() is some(pattern)
      and conflicts.are_anchors(anchors, pattern, template)
  }

  require every at in 0..before[read.template].steps.size {
    place = Place { ..read, step: at }
    not conflicts.may_cover(anchors, place.step_in(before).action)
      or exposure.has_links_at(after, place)
  }

  claim exposure.is_complete(after)

  prove every a in 0..after.size {
    every b in 0..after.size {
      every read_at in 0..after[a].steps.size {
        every write_at in 0..after[b].steps.size {
          if conflicts.is_exposed(after[a], read_at, after[b], write_at) {
            exposure.outgoing[a] is not none and exposure.incoming[b] is not none
          }
        }
      }
    }
  } by {
    if not (a == read.template and conflicts.may_cover(anchors, before[a].steps[read_at].action))
        and not (b == read.template
          and conflicts.may_cover(anchors, before[b].steps[write_at].action)) {
      conflicts.link_stays_covered(
        before[a],
        after[a],
        read_at,
        before[b],
        after[b],
        write_at,
        anchors,
      )
    }
  }
}

proof fn links_stay_exposed(more: [Template], fewer: [Template], exposure: Exposure) {
  require all_add_touches(fewer, more) and exposure.is_accurate(more)
  claim exposure.is_accurate(fewer)

  prove every link: conflicts.Link {
    if link.kind is :exposed and link.is_in(more) { link.is_in(fewer) }
  } by {
    if link.kind is :exposed and link.is_in(more) {
      (a, b) = (link.from.template, link.to.template)
      touches_expose_nothing(fewer[a], fewer[b], more[a], more[b])
    }
  }
}

proof fn more_touches_are_safe(fewer: [Template], more: [Template]) {
  require all_add_touches(fewer, more) and is_safe(fewer)
  claim is_safe(more)

  prove every a in 0..more.size {
    every b in 0..more.size {
      if exposes(more[a], more[b]) { exposes(fewer[a], fewer[b]) }
    }
  } by {
    touches_expose_nothing(fewer[a], fewer[b], more[a], more[b])
  }
}

proof fn unsafe_without_is_needed(templates: [Template], without: [Template], touch: Place) {
  require is_set(templates, without, touch, false) and not is_safe(without)
  claim is_needed(templates, touch)

  prove every fewer: List<Template> {
    if all_add_touches(fewer, templates) and is_safe(fewer) { is_touch(fewer, touch) }
  } by {
    if all_add_touches(fewer, templates) and is_safe(fewer) and not is_touch(fewer, touch) {
      more_touches_are_safe(fewer, without)
    }
  }
}

proof fn needed_stays_needed(more: [Template], fewer: [Template]) {
  require all_add_touches(fewer, more)
  claim every touch: Place {
    if is_needed(more, touch) { is_needed(fewer, touch) }
  }
}

// Whether each touch is still there, unless it's among the first `tried`.
spec fn has_untried(repaired: [Template], order: [Touch], tried: Int) -> Bool {
  every touch in order {
    is_touch(repaired, touch.read)
      or any at, earlier in order { at < tried and earlier.read == touch.read }
  }
}

// Whether every safe choice among these touches has the one at `last`, or an earlier one.
spec fn needs_one_up_to(written: [Template], order: [Touch], last: Int) -> Bool {
  every other: List<Template> {
    if is_safe(other) and only_touches(written, other, order) {
      any at, touch in order { at <= last and is_touch(other, touch.read) }
    }
  }
}

// A touch that's needed while all the later ones are there can't be replaced by any of them.
proof fn later_touches_wont_do(
  written: [Template],
  repaired: [Template],
  order: [Touch],
  at: Size,
) {
  require at < order.size and is_needed(repaired, order[at].read)
  require only_touches(written, repaired, order) and has_untried(repaired, order, at)
  claim needs_one_up_to(written, order, at)

  prove every other: List<Template> {
    if only_touches(written, other, order)
        and every tried in 0..at { not is_touch(other, order[tried].read) } {
      all_add_touches(other, repaired)
    }
  }
}

spec fn is_costliest_first(written: [Template], order: [Touch], spared: [Text]) -> Bool {
  every later in 0..order.size {
    every earlier in 0..=later {
      cost_of_touching(written, order[earlier].read, spared)
        >= cost_of_touching(written, order[later].read, spared)
    }
  }
}

proof fn earlier_touches_are_no_cheaper(
  written: [Template],
  found: [Cycle],
  order: [Touch],
  spared: [Text],
) {
  require every touch in order { is_read(written, touch.read) }
  require is_costliest_first(written, order, spared)
  require every cycle in found {
    lists(order, cycle.first.from) and lists(order, cycle.second.from)
  }

  claim every at, touch in order {
    if needs_one_up_to(written, order, at) {
      has_no_cheaper_choice(written, found, touch.read, spared)
    }
  }

  prove every other: List<Template> {
    every touches: List<Touch> {
      if only_touches(written, other, touches)
          and every touch in touches { touch.is_justified(found) } {
        only_touches(written, other, order)
      }
    }
  }
}
