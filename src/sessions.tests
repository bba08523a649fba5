import ./helpers { records_of, templates_of }

// t0 adds b to x[a] unless that would take it below 0, and t1 shows x[a] and x[b].
const bodies = [
  "read v = x[a]; require v + b >= 0; write x[a] = v + b",
  "read v = x[a]; read w = x[b]; show v, w",
]

fn played(text: Str, retries: Bool = false) -> Outcome {
  set = templates_of(bodies)
  schedule = schedules.parse(text.replace("; ", "\n"), set)
  play(records_of("x[1] = 10; x[2] = 20"), set, schedule, retries)
}

fn Outcome.summary(self) -> Text {
  "commits {@commits.map(commit => commit.call)}: {@changes.map(change => "{change}").join("; ")}"
}

test "no update is lost: the first to commit wins, whoever began or wrote first" {
  outcome = played("p begin t0(1, 1); p step; p step; p step; q run t0(1, 5); p commit")
  expect outcome.summary() == "commits [1]: x[1] = 15"
  expect outcome.trace.last()?.happening is some(:lost(key)) and "{key}" == "x[1]"
}

test "a retry starts from a new snapshot, and may then be stopped" {
  expect played("p begin t0(1, 1); q run t0(1, 5); p commit", retries: true).summary()
    == "commits [1, 0]: x[1] = 16"
  expect played("p begin t0(1, -9); q run t0(1, -5); p commit", retries: true).summary()
    == "commits [1]: x[1] = 5"
}

test "sessions that write different records both commit" {
  expect played("p begin t0(1, 1); q begin t0(2, 1); q commit; p commit").summary()
    == "commits [1, 0]: x[1] = 11; x[2] = 21"
}

test "a reader sees neither uncommitted writes nor later commits" {
  outcome = played(
    "p begin t0(1, 1); p step; p step; p step; r begin t1(1, 2); r step; p commit; "
      + "q run t0(2, 1); r commit"
  )

  expect outcome.commits[2].transaction.shown == [[:number(10), :number(20)]]
}

test "a session that's aborted, stopped or left open changes nothing and stops nobody" {
  loser = each(
    "p begin t0(1, 1); p step; p step; p step; p step; p abort",
    "p begin t0(1, -11); p step; p step; p step; p commit",
    "p begin t0(1, 1); p step; p step; p step",
  )

  expect played("q begin t0(1, 5); {loser}; q commit").summary() == "commits [0]: x[1] = 15"
}
