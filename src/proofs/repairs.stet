// Why touching every read of every dangerous cycle leaves none.
part of repairs

spec fn adds_touches(before: Template, after: Template) -> Bool {
  before.steps.size == after.steps.size and every at, step in before.steps {
    identical(after.steps[at], step) or is_touch_of(step, after.steps[at])
  }
}

proof fn touches_expose_nothing(
  reader: Template,
  writer: Template,
  new_reader: Template,
  new_writer: Template,
) {
  require adds_touches(reader, new_reader) and adds_touches(writer, new_writer)
  claim every read_at in 0..reader.steps.size {
    every write_at in 0..writer.steps.size {
      if conflicts.is_exposed(new_reader, read_at, new_writer, write_at) {
        conflicts.is_exposed(reader, read_at, writer, write_at)
      }
    }
  }
}

proof fn touching_all_is_safe(written: [Template], touched: [Template], touches: [Touch]) {
  require only_touches(written, touched, touches)
  require every touch in touches {
    touch.read.is_in(touched) and action_at(touched, touch.read) is :touch(_)
  }

  require every read: Place {
    if cycles.starts_two_in_a_row(written, read) { lists(touches, read) }
  }

  claim is_safe(touched)

  prove every a in 0..written.size {
    every b in 0..written.size {
      every c in 0..written.size {
        not (exposes(touched[a], touched[b]) and exposes(touched[b], touched[c]))
      }
    }
  } by {
    touches_expose_nothing(written[a], written[b], touched[a], touched[b])
    touches_expose_nothing(written[b], written[c], touched[b], touched[c])
    prove every step in 0..written[a].steps.size {
      not (conflicts.read_exposes(touched[a], step, touched[b]) and exposes(touched[b], touched[c]))
    } by {
      // Such a read would have been in a dangerous cycle to begin with, and so it's now a touch.
      if conflicts.read_exposes(touched[a], step, touched[b]) and exposes(touched[b], touched[c]) {
        prove cycles.starts_two_in_a_row(written, Place { template: a, step })
      }
    }
  }
}

// Why taking back a touch only calls for a new look at the steps that it may have covered.
proof fn no_other_link_is_new(
  before: [Template],
  after: [Template],
  read: Place,
  anchors: [Term],
  exposure: Exposure,
) {
  require is_set(before, after, read, false) and exposure.is_complete(before)
  require every template in before {
    action_at(before, read).reads() is some(pattern)
      and conflicts.are_anchors(anchors, pattern, template)
  }

  require every at in 0..before[read.template].steps.size {
    place = Place { ..read, step: at }
    not conflicts.may_cover(anchors, action_at(before, place))
      or exposure.has_links_at(after, place)
  }

  claim exposure.is_complete(after)

  prove every a in 0..after.size {
    every b in 0..after.size {
      every read_at in 0..after[a].steps.size {
        every write_at in 0..after[b].steps.size {
          if conflicts.is_exposed(after[a], read_at, after[b], write_at) {
            exposure.outgoing[a] is not none and exposure.incoming[b] is not none
          }
        }
      }
    }
  } by {
    if not (a == read.template and conflicts.may_cover(anchors, before[a].steps[read_at].action))
        and not (b == read.template
          and conflicts.may_cover(anchors, before[b].steps[write_at].action)) {
      conflicts.link_stays_covered(
        before[a],
        after[a],
        read_at,
        before[b],
        after[b],
        write_at,
        anchors,
      )
    }
  }
}
