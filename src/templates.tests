fn mistake_in(text: Str) -> Text {
  _ = parse(text) catch e { return "{e.line}:{e.column}: {e.message}" }
  "no mistake"
}

fn mistake_in_step(step: Str) -> Text { mistake_in("template t(a)\n{step}\nend") }

test "each kind of step is read, and variables are numbered in order" {
  [template] = parse("""
    # A comment
    template move(from, to)
      read x = stock[from, "bolts"]
      touch y = stock[to]
      let z = 1

      require x > 0  # There has to be one.
      write stock[z] = y when true
      show x, y
    end
    """)
    else panic("there's one template")

  expect template.name == "move" and template.parameter_count == 2
  expect template.variable_names == ["from", "to", "x", "y", "z"]
  expect template.steps.map(step => step.line) == [3, 4, 5, 7, 8, 9]
  expect template.steps[0].action is :read(pattern)
    and template.describe(pattern) == `stock[from, "bolts"]`
  expect template.steps[1].action == :touch(Pattern { table_name: "stock", terms: [:variable(1)] })
  expect template.steps[3].action is :require(:chain(:term(:variable(2)), _))
  expect template.steps[4].action == :write(
    Pattern { table_name: "stock", terms: [:variable(4)] },
    :term(:variable(3)),
    :term(:literal(:flag(true))),
  )
}

test "a variable is set once, and before it's used" {
  expect mistake_in_step("let a = 1") == "2:5: a already has a value"
  expect mistake_in_step("read b = t[b]") == "2:12: b hasn't been given a value"
  expect mistake_in_step("let none = 1") == "2:5: none can't be a name"
  expect mistake_in("template t(a, a)\nend") == "1:15: a already has a value"
  expect mistake_in("template t(a)\nend\ntemplate u()\nshow a\nend")
    == "4:6: a hasn't been given a value"
}

// The pattern that this step reads.
fn read_in(step: Str) -> Pattern {
  parse("template t(count)\n{step}\nend")[0].steps[0].action.reads() else panic("it's a read")
}

test "a total is one of four words, and a key with stars in any positions" {
  (verb, total) = (each("read", "touch"), each(Total.all))
  expect read_in("{verb} n = {total.name} x[*, count,*]")
    == Pattern { table_name: "x", terms: [:star, :variable(0), :star], total }
}

test "the four words can still be names" {
  expect read_in("read sum = count [count]")
    == Pattern { table_name: "count", terms: [:variable(0)] }
  expect read_in("read min = max max[*]")
    == Pattern { table_name: "max", terms: [:star], total: :max }
  expect read_in("read n = counter[]").total is none
}

test "a total needs a star, and no other key can have one" {
  expect mistake_in_step("read n = sum x[a]") == "2:14: a total's key needs a * in it"
  expect mistake_in_step("touch n = min x[]") == "2:15: a total's key needs a * in it"
  expect mistake_in_step("read n = x[a, *]") == "2:15: only a total's key can have a * in it"
  expect mistake_in_step("touch n = sum[*]") == "2:15: only a total's key can have a * in it"
  expect mistake_in_step("write x[*] = 1") == "2:9: only a total's key can have a * in it"
  expect mistake_in_step("write sum x[*] = 1") == "2:11: expected `[`"
  expect mistake_in_step("read n = mean x[*]") == "2:15: expected `[`"
  expect mistake_in_step("read n = sum x[**]") == "2:17: expected a comma or ]"
  expect mistake_in_step("let n = *") == "2:9: expected a name or a value"
}

test "other mistakes are explained" {
  expect mistake_in_step("erase t[a]")
    == "2:1: expected read, touch, write, let, require, show or end"
  expect mistake_in_step("write t[a + 1] = 0") == "2:11: expected a comma or ]"
  expect mistake_in("end") == "1:1: expected `template`"
  expect mistake_in("\ntemplate t()") == "2:1: t has no end"
  expect mistake_in("template t()\nend\ntemplate t()\nend")
    == "3:10: there's already a template named t"
  expect parse("") == []
}

test "damaged text is read or refused, without a panic" (position: u16, new_byte: u8?) {
  var text = copy "template t(a)\nread b = u[a, \"é\"]\ntouch c = sum u[*, b]\nwrite u[b] = -(b ?? 1) when not a\nend".bytes
  at = Int(position) % text.size
  if new_byte is some(byte) { text[at] = byte } else { text.truncate(at) }
  _ = mistake_in(text.utf8_lossy())
}
