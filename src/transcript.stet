// Puts a run of sessions into words.
import ./records
import ./schedules { Call, Schedule }
import ./serial { Verdict }
import ./sessions { Commit, Happening, Outcome }
import ./templates { Template }
import ./transactions { Effect }

pub fn describe(
  templates: [Template],
  schedule: Schedule,
  outcome: Outcome,
  verdict: Verdict,
) -> Text {
  var text = "Sessions:\n"
  width = schedule.calls.map(call => call.label.size).max() else 0
  for entry in outcome.trace {
    call = schedule.calls[entry.call]
    words = happening_text(entry.happening, call, templates[call.template])
    text.add("  {call.label.pad_end(width)}  {words}\n")
  }

  text.add(if outcome.changes.is_empty() { "No records changed.\n" } else { "Changed records:\n" })
  for change in outcome.changes { text.add("  {change}\n") }
  text.add(verdict_text(verdict, outcome.commits.map(commit => schedule.calls[commit.call].label)))
  text
}

fn happening_text(happening: Happening, call: Call, template: Template) -> Text {
  match happening {
    :began => "begin {template.name}({records.listed(call.arguments)})"
    :did(effect) => effect_text(effect, template)
    :committed => "committed"
    :stopped(stop) => "rolled back: {stop}"
    :lost(clash) => "rolled back: another session wrote {clash} first"
    :aborted => "rolled back: it wasn't asked to commit"
  }
}

fn effect_text(effect: Effect, template: Template) -> Text {
  match effect {
    :read(key, value) => "read {key} = {value}"
    :touched(key, value) => "touch {key} = {value}"
    :read_total(total, span, value) => "read {total.name} {span} = {value}"
    :touched_total(total, span, value) => "touch {total.name} {span} = {value}"
    :wrote(key, value) => "write {key} = {value}"
    :skipped_write(key) => "skip the write to {key}"
    :set(variable, value) => "let {template.variable_names[variable]} = {value}"
    :met_requirement => "requirement met"
    :showed(values) => "show {records.listed(values)}"
  }
}

// There's a label for each commit.
fn verdict_text(verdict: Verdict, labels: [Text]) -> Text {
  match verdict {
    :order([]) => "Nothing committed.\n"
    :order(order) => "Same as one at a time: {order.map(position => labels[position]).join(", ")}\n"
    :cycle(cycle) => {
      lines = cycle.map(link => {
        "  {labels[link.earlier]} {link.reason.earlier_verb} {link.key} "
          + "before {labels[link.later]} {link.reason.later_verb} it\n"
      })

      "No one-at-a-time order fits these reads and writes:\n" + lines.join("")
    }
  }
}
