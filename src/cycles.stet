// Dangerous cycles: those with two exposed links in a row. Every anomaly of snapshot isolation
// follows one.
import ./conflicts { Link, Place, exposes }
import ./templates { Template }

// `first` and `second` are exposed, and `way_back` leads from the end of the second to the start of
// the first.
pub data Cycle { first: Link, second: Link, way_back: List<Link> }

pub fn Cycle.links(self) -> List<Link> { [@first, @second] + @way_back }

// Touching either of these reads breaks the cycle.
pub fn Cycle.has_read(self, read: Place) -> Bool { @first.from == read or @second.from == read }

// Whether its links are all in the graph and join up, and the first two are exposed.
pub spec fn Cycle.is_dangerous(self, templates: [Template]) -> Bool {
  is_exposed_link(templates, @first, @first.from.template, @second.from.template)
    and is_exposed_link(templates, @second, @second.from.template, @second.to.template)
    and is_path(templates, @way_back, @second.to.template, @first.from.template)
}

spec fn is_exposed_link(templates: [Template], link: Link, start: Int, end: Int) -> Bool {
  link.is_in(templates)
    and link.kind is :exposed
    and link.from.template == start
    and link.to.template == end
}

spec fn is_path(templates: [Template], links: [Link], start: Int, end: Int) -> Bool {
  link = links.first() else return start == end
  link.is_in(templates)
    and link.from.template == start
    and is_path(templates, links[1..], link.to.template, end)
}

// No template has an exposed link both into it and out of it, so no cycle is dangerous.
pub spec fn is_safe(templates: [Template]) -> Bool {
  every first in templates {
    every middle in templates {
      every last in templates { not (exposes(first, middle) and exposes(middle, last)) }
    }
  }
}

// Whether a read has an exposed link that leads on to another.
pub spec fn starts_two_in_a_row(templates: [Template], read: Place) -> Bool {
  read.is_in(templates) and any middle in templates {
    conflicts.read_exposes(templates[read.template], read.step, middle)
      and any last in templates { exposes(middle, last) }
  }
}

// For each template, one exposed link that leads into it and one that leads out, if it has any.
pub data Exposure { incoming: List<Link?>, outgoing: List<Link?> }

spec fn Exposure.has_seen(self, templates: [Template], reader: Int, writer: Int) -> Bool {
  if not (0 <= reader < min(templates.size, @outgoing.size)) { return false }
  if not (0 <= writer < min(templates.size, @incoming.size)) { return false }
  not exposes(templates[reader], templates[writer])
    or (@outgoing[reader] is not none and @incoming[writer] is not none)
}

// It misses no exposed link.
pub spec fn Exposure.is_complete(self, templates: [Template]) -> Bool {
  @incoming.size == templates.size
    and @outgoing.size == templates.size
    and every reader in 0..templates.size {
      every writer in 0..templates.size { @has_seen(templates, reader, writer) }
    }
}

// Each link that it holds is real, and is filed under the right template.
pub spec fn Exposure.is_accurate(self, templates: [Template]) -> Bool {
  (every at, entry in @incoming {
    if entry is some(link) { is_exposed_link(templates, link, link.from.template, at) }
  })
    and every at, entry in @outgoing {
      if entry is some(link) { is_exposed_link(templates, link, at, link.to.template) }
    }
}

pub fn Exposure.of(templates: [Template]) -> Exposure {
  claim result.is_complete(templates) and result.is_accurate(templates)

  nothing = List<Link?>.filled(templates.size, none)
  var exposure = Exposure { incoming: nothing, outgoing: nothing }
  for reader in 0..templates.size {
    for writer in 0..templates.size { exposure.add_between(templates, reader, writer) }
  }

  exposure
}

// Adds the links to and from one step.
pub fn Exposure.add_links_at(edit self, templates: [Template], place: Place) {
  proved require place.is_in(templates)
  require @incoming.size == templates.size and @outgoing.size == templates.size
  claim @has_grown_from(old self) and @has_links_at(templates, place)
  claim if (old self).is_accurate(templates) { @is_accurate(templates) }

  for other in 0..templates.size {
    if not @has_both_ends(place.template, other)
        and exposed_from(templates, place, other) is some(link) {
      @add(link)
    }

    if not @has_both_ends(other, place.template)
        and exposed_to(templates, other, place) is some(link) {
      @add(link)
    }
  }
}

pub spec fn Exposure.has_links_at(self, templates: [Template], place: Place) -> Bool {
  place.is_in(templates) and every other, template in templates {
    every step in 0..template.steps.size {
      (not conflicts.is_exposed(templates[place.template], place.step, template, step)
          or @has_both_ends(place.template, other))
        and (not conflicts.is_exposed(template, step, templates[place.template], place.step)
          or @has_both_ends(other, place.template))
    }
  }
}

pub fn Exposure.has_two_in_a_row(self) -> Bool {
  claim if result {
    any at, link in @incoming {
      link is not none and at < @outgoing.size and @outgoing[at] is not none
    }
  }

  claim if not result {
    every at, link in @incoming {
      link is none or (at < @outgoing.size and @outgoing[at] is none)
    }
  }

  for position, link in @incoming {
    if link is not none and @outgoing[position] is not none { return true }
  }

  false
}

spec fn Exposure.has_grown_from(self, before: Exposure) -> Bool {
  @incoming.size == before.incoming.size
    and @outgoing.size == before.outgoing.size
    and (every at, link in before.incoming { link is none or @incoming[at] is not none })
    and every at, link in before.outgoing { link is none or @outgoing[at] is not none }
}

fn Exposure.add_between(edit self, templates: [Template], reader: Size, writer: Size) {
  require reader < templates.size and writer < templates.size
  require @incoming.size == templates.size and @outgoing.size == templates.size
  claim @has_grown_from(old self) and @has_seen(templates, reader, writer)
  claim if (old self).is_accurate(templates) { @is_accurate(templates) }

  if @has_both_ends(reader, writer) { return }
  if exposed_between(templates, reader, writer) is some(link) { @add(link) }
}

// Whether a link from the one to the other would add nothing.
fn Exposure.has_both_ends(self, reader: Size, writer: Size) -> Bool {
  @outgoing.get(reader) is some(some(_)) and @incoming.get(writer) is some(some(_))
}

inline fn Exposure.add(edit self, link: Link) {
  if @outgoing[link.from.template] is none { @outgoing[link.from.template] = link }
  if @incoming[link.to.template] is none { @incoming[link.to.template] = link }
}

fn exposed_between(templates: [Template], reader: Size, writer: Size) -> Link? {
  require reader < templates.size and writer < templates.size
  claim (result is not none) == exposes(templates[reader], templates[writer])
  claim if result is some(link) { is_exposed_link(templates, link, reader, writer) }

  for step in 0..templates[reader].steps.size {
    if exposed_from(templates, Place { template: reader, step }, writer) is some(link) {
      return link
    }
  }

  none
}

fn exposed_from(templates: [Template], read: Place, writer: Size) -> Link? {
  proved require read.is_in(templates) and writer < templates.size
  claim (result is not none)
    == conflicts.read_exposes(templates[read.template], read.step, templates[writer])
  claim if result is some(link) {
    link.from == read and is_exposed_link(templates, link, read.template, writer)
  }

  for step in 0..templates[writer].steps.size {
    if conflicts.is_exposed(templates[read.template], read.step, templates[writer], step) {
      return Link { kind: :exposed, from: read, to: Place { template: writer, step } }
    }
  }

  none
}

fn exposed_to(templates: [Template], reader: Size, write: Place) -> Link? {
  proved require reader < templates.size and write.is_in(templates)
  claim (result is not none) == any step in 0..templates[reader].steps.size {
    conflicts.is_exposed(templates[reader], step, templates[write.template], write.step)
  }

  claim if result is some(link) { is_exposed_link(templates, link, reader, write.template) }

  for step in 0..templates[reader].steps.size {
    if conflicts.is_exposed(templates[reader], step, templates[write.template], write.step) {
      return Link { kind: :exposed, from: Place { template: reader, step }, to: write }
    }
  }

  none
}

// There can be far too many dangerous cycles to list, so this returns just enough of them to have
// every read that's part of any.
pub fn find(templates: [Template]) -> List<Cycle> {
  claim every cycle in result { cycle.is_dangerous(templates) }
  claim every read: Place {
    if starts_two_in_a_row(templates, read) { result.any(cycle => cycle.has_read(read)) }
  }

  exposure = Exposure.of(templates)
  var found = List<Cycle>()
  for position, template in templates {
    for step in 0..template.steps.size {
      invariant every read: Place {
        if (read.template < position or (read.template == position and read.step < step))
            and starts_two_in_a_row(templates, read) {
          found.any(cycle => cycle.has_read(read))
        }
      }

      read = Place { template: position, step }
      if found.any(cycle => cycle.has_read(read)) { continue }
      if cycle_through(templates, exposure, read) is some(cycle) { found.push(cycle) }
    }
  }

  found
}

// Prefers a cycle of just two links, which is the easiest to understand.
fn cycle_through(templates: [Template], exposure: Exposure, read: Place) -> Cycle? {
  proved require read.is_in(templates)
  proved require exposure.is_complete(templates) and exposure.is_accurate(templates)
  claim if result is some(cycle) { cycle.is_dangerous(templates) and cycle.has_read(read) }
  claim if starts_two_in_a_row(templates, read) { result is not none }

  var longer: Cycle? = none
  for writer in 0..templates.size {
    invariant longer is not none or every middle in 0..writer {
      if conflicts.read_exposes(templates[read.template], read.step, templates[middle]) {
        exposure.outgoing[middle] is none
      }
    }

    link = exposed_from(templates, read, writer) else continue
    if exposed_between(templates, writer, read.template) is some(back) {
      return Cycle { first: link, second: back, way_back: [] }
    }

    if longer is not none { continue }
    if exposure.outgoing[writer] is some(next) {
      longer = closed(templates, link, next)
    } else if exposure.incoming[read.template] is some(previous) {
      longer = closed(templates, previous, link)
    }
  }

  longer
}

// There's always a way back. Where one template can read a record before another overwrites it, a
// later run of it can read the new value.
fn closed(templates: [Template], first: Link, second: Link) -> Cycle {
  proved require is_exposed_link(templates, first, first.from.template, second.from.template)
  proved require is_exposed_link(templates, second, second.from.template, second.to.template)
  claim result.is_dangerous(templates) and result.first == first and result.second == second

  // Two touches don't put their runs in any order, so they'd explain nothing.
  ways_back = conflicts.links(templates, second.to.template, first.from.template)
  if ways_back.first_where(link => link.kind is not :contends) is some(direct) {
    return Cycle { first, second, way_back: [direct] }
  }

  // Each of the two links has one that goes the other way.
  proof {
    conflicts.exposed_link_feeds_back(templates, first)
    conflicts.exposed_link_feeds_back(templates, second)
  }

  Cycle { first, second, way_back: [reversed(second), reversed(first)] }
}

fn reversed(link: Link) -> Link { Link { kind: :feeds, from: link.to, to: link.from } }

pub proof fn danger_is_unsafe(templates: [Template], cycle: Cycle) {
  require cycle.is_dangerous(templates)
  claim not is_safe(templates)
}

pub proof fn two_in_a_row_is_unsafe(templates: [Template], exposure: Exposure) {
  require exposure.is_accurate(templates) and exposure.has_two_in_a_row()
  claim not is_safe(templates)
}
