type Content = blank | comment | statement | statement_and_comment

// All that Unicode counts as ending a line, and the mixtures that converting a file can leave.
table Ending | text: Str  | is_accepted: Bool {
  lf         | "\n"       | true
  cr_lf      | "\r\n"     | true
  cr_cr_lf   | "\r\r\n"   | true
  lf_cr      | "\n\r"     | true
  cr         | "\r"       | false
  tab_down   | "\u{b}"    | false
  form_feed  | "\u{c}"    | false
  next_line  | "\u{85}"   | false
  separator  | "\u{2028}" | false
  paragraph  | "\u{2029}" | false
}

// Each statement is just its position.
fn check_lines(lines: [(Content, Ending)]) {
  var text = "", written = List<Int>(), found = List<Int>()
  for at, (content, ending) in lines {
    if content is :statement | :statement_and_comment {
      text.add("{at} ")
      written.push(at)
    }

    if content is :comment | :statement_and_comment { text.add("# a note") }
    text.add(ending.text)
  }

  each_line(text, (edit input, _) => {
    found.push(eat_number(edit input) else fail input.error("expected a number"))
  }) catch _ {
    expect lines.any(((_, ending)) => not ending.is_accepted)
    return
  }

  expect found == written
}

test "however its lines end, a file has every statement read or is refused" (
  lines: List<(Content, Ending)>,
) {
  check_lines(lines)
}

test "after any two lines, a statement is read or its file is refused" {
  first = (each(Content.all), each(Ending.all))
  second = (each(Content.all), each(Ending.all))
  check_lines([first, second, (:statement, :lf)])
}
