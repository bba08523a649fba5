// The value of an expression in which `seven` is 7 and `gone` is none, or else what went wrong.
fn answer(text: Str) -> Text {
  var input = scan.new(text)
  expression = parse(edit input, Map.of_pairs([("seven", 0), ("gone", 1)])) catch e {
    return e.message
  }

  expect input.is_at_end()
  value = expression.evaluate([:number(7), :absent]) catch e { return e.message }
  "{value}"
}

test "arithmetic has the usual precedence, and runs from left to right" {
  expect answer("1 + 2 * seven") == "15"
  expect answer("(1 + 2) * seven") == "21"
  expect answer("10 -3 - 2") == "5"
  expect answer("-seven / 2") == "-3"
  expect answer("-seven % 2") == "-1"
  expect answer("gone ?? 0 + 1") == "1"
  expect answer("seven ?? 0 + 1") == "8"
}

test "each comparison is right on both sides of a tie" {
  truths = [
    ("<", "true false false"),
    ("<=", "true true false"),
    ("==", "false true false"),
    ("!=", "true false true"),
    (">=", "false true true"),
    (">", "false false true"),
  ]

  for (symbol, expected) in truths {
    expect [6, 7, 8].map(left => answer("{left} {symbol} seven")).join(" ") == expected
  }
}

test "conditions only evaluate what they need" {
  expect answer("gone == none or gone > 0") == "true"
  expect answer("gone != none and gone > 0") == "false"
  expect answer("true or false and false") == "true"
  expect answer("not seven == 1 and true") == "true"
  expect answer(`if seven > 9 then 1 / 0 else "small"`) == `"small"`
  expect answer("if true then 1 else 1 / 0") == "1"
}

test "a wrong kind of value, or a number that doesn't fit, is a fault" {
  expect answer("gone + 1") == "expected a number, but got none"
  expect answer("true and 1") == "expected true or false, but got 1"
  expect answer("1 % 0") == "can't divide by 0"
  expect answer("9223372036854775807 + 1") == "9223372036854775808 doesn't fit in 64 bits"
  expect answer("-9223372036854775808 / -1") == "9223372036854775808 doesn't fit in 64 bits"
}

test "mistakes are explained" {
  expect answer("eight") == "eight hasn't been given a value"
  expect answer("1 +") == "expected a name or a value"
  expect answer("1 < 2 < 3") == "join two comparisons with `and`"
  expect answer("if true then 1") == "expected `else`"
}

test "a long expression works, and a very deep one is refused" {
  expect answer("1 + ".repeat(50_000) + "0") == "50000"
  expect answer("(".repeat(100) + "1" + ")".repeat(100)) == "1"
  expect answer(each("(", "- ", "not ", "if ").repeat(5000))
    == "this expression is nested too deeply"
}
