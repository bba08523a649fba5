// `check` and `repair`.
import server/scenarios { CommandResult, run_command, write_file }
import ../main { bank, failure, with_store }

const swaps = """
  template left(k)
    read v = x[k]
    write y[k] = v
  end
  template right(k)
    read v = y[k]  # as it was
    write x[k] = v
  end

  """

test "check shows the graph and each dangerous cycle, and exits with 1" with scenarios {
  with_store(bank, () => {
    write_file("swaps", swaps)
    stdout = """
      Possible conflicts:
        left   -> left   write-write          y
        left   -> right  read-write, exposed  x
        left   -> right  write-read           y
        right  -> left   read-write, exposed  y
        right  -> left   write-read           x
        right  -> right  write-write          x

      Dangerous cycles:
        C1: left -> right -> left
          left reads x[k] (line 2), which right overwrites (line 7)
          right reads y[k] (line 6), which left overwrites (line 3)

      Repairs:
        right touches y[k] (line 6), to break C1: left -> right -> left

      """
    expect run_command("check swaps") == CommandResult { exit_code: 1, stdout }
  })
}

test "check exits with 0 if the templates are safe, and with 2 for a mistake" with scenarios {
  with_store(bank, () => {
    write_file("safe", "template look(k)\nread v = x[k]\nend\n")
    expect run_command("check safe") == CommandResult {
      stdout: "No two runs can conflict.\n\nNo dangerous cycles.\n\nNothing needs repair.\n",
    }

    expect run_command("check accounts") == failure(2, "accounts:1:1: expected `template`")
  })
}

test "check shows that two runs which only touch a record can conflict" with scenarios {
  with_store(bank, () => {
    write_file("hold", "template hold(k)\ntouch v = x[k]\nend\n")
    write_file("holds", "p begin hold(1)\nq run hold(1)\np commit\n")
    expect run_command("run db hold holds").stdout.contains("another session wrote x[1] first")
    expect run_command("check hold").stdout
      .starts_with("Possible conflicts:\n  hold  -> hold  touch-touch  x\n\nNo dangerous cycles.")
  })
}

const two_cycles = """
  template move(a, b)
    read v = x[a]
    write x[b] = v
  end
  template look(k)
    read v = y[k]
    read w = z[k]
  end
  template copy(k)
    read v = z[k]
    write y[k] = v
  end
  template set(k)
    write z[k] = 1
  end

  """

test "each added write is printed with its own cycle" with scenarios {
  with_store(bank, () => {
    write_file("two", two_cycles)
    (_, some(cycles)) = run_command("check two").stdout.cut_text("Dangerous cycles:\n") else {
      panic("there are cycles")
    }

    expect cycles == """
        C1: move -> move -> move
          move reads x[a] (line 2), which another move overwrites (line 3)
          move reads x[a] (line 2), which another move overwrites (line 3)
        C2: look -> copy -> set -> look
          look reads y[k] (line 6), which copy overwrites (line 11)
          copy reads z[k] (line 10), which set overwrites (line 14)
          set writes z[k] (line 14), which look reads (line 7)

      Repairs:
        move touches x[a] (line 2), to break C1: move -> move -> move
        copy touches z[k] (line 10), to break C2: look -> copy -> set -> look

      """

    note = "# Was a read. This breaks the cycle"
    expect run_command("repair two").stdout
      == two_cycles
        .replace("read v = x[a]", "{note} C1: move -> move -> move\n  touch v = x[a]")
        .replace("read v = z[k]", "{note} C2: look -> copy -> set -> look\n  touch v = z[k]")
  })
}

test "repair changes only the chosen reads, and nothing the second time" with scenarios {
  with_store(bank, () => {
    repaired = swaps.replace(
      "  read v = y[k]",
      "  # Was a read. This breaks the cycle C1: left -> right -> left\n  touch v = y[k]",
    )

    line_end = each("\n", "\r\n")
    stdout = repaired.replace("\n", line_end)
    write_file("swaps", swaps.replace("\n", line_end))
    expect run_command("repair swaps") == CommandResult { stdout }
    write_file("repaired", stdout)
    expect run_command("repair repaired") == CommandResult { stdout }
    expect run_command("check repaired").exit_code == 0
  })
}
