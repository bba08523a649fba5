// The README's examples, run as they're shown.
import server/scenarios { CommandResult, run_command }
import ../main { Setup, with_store }

const readme: Str = embed "../../README.md"
const example_files = embed "../../examples/"

const examples = Setup {
  records: "",
  files: example_files.map(((name, contents)) => ("examples/{name}", contents.utf8_lossy())),
}

// The indented blocks below a heading, without their indents or blank lines.
fn blocks_in(heading: Str) -> List<Text> {
  (_, some(rest)) = readme.cut_text("## {heading}\n") else panic("the README has this heading")
  var blocks: List<Text> = [""]
  for line in rest.cut_text("\n## ").0.lines() {
    if line.strip_prefix("    ") is some(shown) {
      blocks[blocks.size - 1].add("{shown}\n")
    } else if not line.is_blank() {
      blocks.push("")
    }
  }

  blocks.filter(block => not block.is_empty())
}

// Runs a block of commands, and returns what each one prints.
fn outputs_of(commands: Text, exit_code: Int = 0) -> List<Text> {
  commands.lines().map(line => {
    ran = run_command(line.trim_prefix("out/unskew "))
    expect ran == CommandResult { exit_code, stdout: ran.stdout }
    ran.stdout
  })
}

fn check_quoted(quoted: Text, printed: Text) {
  for line in quoted.lines() { expect printed.lines().has(line) }
}

test "the README's first example prints what it says, from check to dump" with scenarios {
  [_build, checking, repairs, comparing, steps, running, ending, dumping, saved] = blocks_in(
    "Try it"
  ) else {
    panic("it has the build, and four blocks of commands with their outputs")
  }

  with_store(examples, () => {
    expect outputs_of(checking, exit_code: 1)[0].ends_with(repairs)
    check_quoted(steps, outputs_of(comparing)[1])
    expect outputs_of(running)[0].ends_with(ending)
    expect outputs_of(dumping) == [saved]
  })
}

test "the README's example of totals prints what it says" with scenarios {
  [_template, commands, steps] = blocks_in("Totals") else {
    panic("it has a template, the commands and their output")
  }

  expect steps.lines().size > 10
  with_store(examples, () => check_quoted(steps, outputs_of(commands)[1]))
}

test "the README's example of sparing prints what it says" with scenarios {
  [commands, usual, sparing] = blocks_in("Sparing a table") else {
    panic("it has the commands and two outputs")
  }

  with_store(examples, () => {
    outputs = outputs_of(commands)
    expect outputs.size == 3
    for at, quoted in [usual, sparing] {
      (_, some(printed)) =
        outputs[at + 1].cut_text("== With the repairs ==") else panic("it's a comparison")
      check_quoted(quoted, printed)
    }
  })
}
