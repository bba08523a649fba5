// Dangerous cycles: those with two exposed links in a row. Every anomaly of snapshot isolation
// follows one.
import ./conflicts { Link, Place }
import ./templates { Template }

// `first` and `second` are exposed, and `way_back` leads from the end of the second to the start of
// the first.
pub data Cycle { first: Link, second: Link, way_back: List<Link> }

pub fn Cycle.links(self) -> List<Link> { [@first, @second] + @way_back }

// Touching either of these reads breaks the cycle.
pub fn Cycle.has_read(self, read: Place) -> Bool { @first.from == read or @second.from == read }

// For each template, one exposed link that leads into it and one that leads out, if it has any.
pub data Exposure { incoming: List<Link?>, outgoing: List<Link?> }

pub fn Exposure.of(templates: [Template]) -> Exposure {
  nothing = List<Link?>.filled(templates.size, none)
  var exposure = Exposure { incoming: nothing, outgoing: nothing }
  for reader in 0..templates.size {
    for writer in 0..templates.size { exposure.add_between(templates, reader, writer) }
  }

  exposure
}

// Adds the links to and from a template that has changed.
pub fn Exposure.add_links_of(edit self, templates: [Template], changed: Size) {
  for other in 0..templates.size {
    @add_between(templates, changed, other)
    @add_between(templates, other, changed)
  }
}

pub fn Exposure.has_two_in_a_row(self) -> Bool {
  for position, link in @incoming {
    if link is not none and @outgoing[position] is not none { return true }
  }

  false
}

fn Exposure.add_between(edit self, templates: [Template], reader: Size, writer: Size) {
  if @outgoing[reader] is not none and @incoming[writer] is not none { return }
  link = exposed_between(templates, reader, writer) else return
  if @outgoing[reader] is none { @outgoing[reader] = link }
  if @incoming[writer] is none { @incoming[writer] = link }
}

fn exposed_between(templates: [Template], reader: Size, writer: Size) -> Link? {
  for step in 0..templates[reader].steps.size {
    if exposed_from(templates, Place { template: reader, step }, writer) is some(link) {
      return link
    }
  }

  none
}

fn exposed_from(templates: [Template], read: Place, writer: Size) -> Link? {
  for step in 0..templates[writer].steps.size {
    if conflicts.is_exposed(templates[read.template], read.step, templates[writer], step) {
      return Link { kind: :exposed, from: read, to: Place { template: writer, step } }
    }
  }

  none
}

// There can be far too many dangerous cycles to list, so this returns just enough of them to have
// every read that's part of any.
pub fn find(templates: [Template]) -> List<Cycle> {
  exposure = Exposure.of(templates)
  var found = List<Cycle>()
  for position, template in templates {
    for step in 0..template.steps.size {
      read = Place { template: position, step }
      if found.any(cycle => cycle.has_read(read)) { continue }
      if cycle_through(templates, exposure, read) is some(cycle) { found.push(cycle) }
    }
  }

  found
}

// Prefers a cycle of just two links, which is the easiest to understand.
fn cycle_through(templates: [Template], exposure: Exposure, read: Place) -> Cycle? {
  var longer: Cycle? = none
  for writer in 0..templates.size {
    link = exposed_from(templates, read, writer) else continue
    if exposed_between(templates, writer, read.template) is some(back) {
      return Cycle { first: link, second: back, way_back: [] }
    }

    if longer is not none { continue }
    if exposure.outgoing[writer] is some(next) {
      longer = closed(templates, link, next)
    } else if exposure.incoming[read.template] is some(previous) {
      longer = closed(templates, previous, link)
    }
  }

  longer
}

// There's always a way back. Where one template can read a record before another overwrites it, a
// later run of it can read the new value.
fn closed(templates: [Template], first: Link, second: Link) -> Cycle {
  if conflicts.links(templates, second.to.template, first.from.template).first() is some(direct) {
    return Cycle { first, second, way_back: [direct] }
  }

  Cycle { first, second, way_back: [reversed(second), reversed(first)] }
}

fn reversed(link: Link) -> Link { Link { kind: :feeds, from: link.to, to: link.from } }
