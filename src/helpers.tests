import ./templates { Template }

pub const bank: Str = embed "../examples/bank.templates"

// The text of templates named t0, t1 and so on, whose parameters are a and b. In each body, "; "
// separates the steps.
pub fn source_of(bodies: [Str]) -> Text {
  var source = ""
  for number, body in bodies {
    source.add("template t{number}(a, b)\n{body.replace("; ", "\n")}\nend\n")
  }

  source
}

pub fn templates_of(bodies: [Str]) -> List<Template> { templates.parse(source_of(bodies)) }
