// Puts the analysis of a set of templates into words.
import unicode
import ./conflicts { Kind, Link, Place }
import ./cycles { Cycle }
import ./repairs { Repair, Touch }
import ./templates { Pattern, Template }

// A row for each kind of link between each two templates, with the tables that cause it.
pub fn conflict_graph(templates: [Template]) -> Text {
  var rows = List<List<Text>>()
  for start, from in templates {
    for end, to in templates {
      links = conflicts.links(templates, start, end)
      for kind in Kind.all {
        tables = Set.of(links
          .filter(link => link.kind == kind)
          .map(link => { pattern_at(templates, link.from).table_name }))

        if tables.is_empty() { continue }
        rows.push(["  {from.name}", "-> {to.name}", kind.label, tables.keys().join(", ")])
      }
    }
  }

  if rows.is_empty() { return "No two runs can conflict.\n" }
  "Possible conflicts:\n" + unicode.format_table(rows, [])
}

pub fn dangerous_cycles(templates: [Template], found: [Cycle]) -> Text {
  if found.is_empty() { return "No dangerous cycles.\n" }
  var text = "Dangerous cycles:\n"
  for index, cycle in found {
    text.add("  {cycle_name(index)}: {route(templates, cycle)}\n")
    for link in cycle.links() { text.add("    {explain(templates, link)}\n") }
  }

  text
}

pub fn added_writes(repair: Repair) -> Text {
  if repair.touches.is_empty() { return "Nothing needs repair.\n" }
  var text = "Repairs:\n"
  for touch in repair.touches {
    name = repair.templates[touch.read.template].name
    record = record_at(repair.templates, touch.read)
    text.add("  {name} touches {record}, to break {reason_for(repair, touch)}\n")
  }

  text
}

// A warning for each touch that was added in a spared table.
pub fn spared_touches(repair: Repair, spared: [Text]) -> List<Text> {
  repair.touches.filter_map(touch => {
    if not repairs.is_spared(repair.templates, touch.read, spared) { return none }
    name = repair.templates[touch.read.template].name
    record = record_at(repair.templates, touch.read)
    "{name} touches {record} despite --spare, since touching the dangerous reads of unspared "
      + "tables won't do. Touching some other read by hand might."
  })
}

// The text that the templates were read from, with each chosen `read` turned into a `touch` below a
// comment that names its cycle. Every other byte is kept.
pub fn repaired_source(source: Str, repair: Repair) -> Text {
  var lines = source.split('\n').map(line => "{line}")
  for touch in repair.touches {
    edit line = lines[touch.read.step_in(repair.templates).line - 1]
    (indent, some(rest)) = line.cut_text("read") else panic("a read begins with its keyword")
    cycle = reason_for(repair, touch)
    line_end = if rest.ends_with("\r") { "\r\n" } else { "\n" }
    line = "{indent}# Was a read. This breaks the cycle {cycle}{line_end}{indent}touch{rest}"
  }

  lines.join("\n")
}

fn reason_for(repair: Repair, touch: Touch) -> Text {
  "{cycle_name(touch.cycle)}: {route(repair.templates, repair.cycles[touch.cycle])}"
}

fn cycle_name(index: Int) -> Text { "C{index + 1}" }

fn route(templates: [Template], cycle: Cycle) -> Text {
  stops = cycle.links().map(link => " -> {templates[link.to.template].name}")
  templates[cycle.first.from.template].name + stops.join("")
}

fn explain(templates: [Template], link: Link) -> Text {
  (first_verb, second_verb) = match link.kind {
    :exposed | :covered => ("reads", "overwrites")
    :feeds => ("writes", "reads")
    :collides => ("writes", "overwrites")
    :contends => ("touches", "touches")
  }

  second = templates[link.to.template].name
  who = if link.from.template == link.to.template { "another {second}" } else { second }
  "{templates[link.from.template].name} {first_verb} {record_at(templates, link.from)}, "
    + "which {who} {second_verb} (line {link.to.step_in(templates).line})"
}

fn record_at(templates: [Template], place: Place) -> Text {
  record = templates[place.template].describe(pattern_at(templates, place))
  "{record} (line {place.step_in(templates).line})"
}

fn pattern_at(templates: [Template], place: Place) -> Pattern {
  place.step_in(templates).action.pattern() else panic("a link only joins reads and writes")
}
