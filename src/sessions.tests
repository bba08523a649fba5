import ./helpers { records_of, templates_of }

// t0 adds b to x[a] unless that would take it below 0, and t1 shows x[a] and x[b].
const bodies = [
  "read v = x[a]; require v + b >= 0; write x[a] = v + b",
  "read v = x[a]; read w = x[b]; show v, w",
]

fn played(text: Str, retries: Bool = false, scripts: [Str] = bodies) -> Outcome {
  set = templates_of(scripts)
  schedule = schedules.parse(text.replace("; ", "\n"), set)
  play(records_of("x[1] = 10; x[2] = 20"), set, schedule, retries)
}

fn Outcome.summary(self) -> Text {
  "commits {@commits.map(commit => commit.call)}: {@changes.map(change => "{change}").join("; ")}"
}

test "no update is lost: the first to commit wins, whoever began or wrote first" {
  outcome = played("p begin t0(1, 1); p step; p step; p step; q run t0(1, 5); p commit")
  expect outcome.summary() == "commits [1]: x[1] = 15"
  expect outcome.trace.last()?.happening is some(:lost(key)) and "{key}" == "x[1]"
}

test "a retry starts from a new snapshot, and may then be stopped" {
  expect played("p begin t0(1, 1); q run t0(1, 5); p commit", retries: true).summary()
    == "commits [1, 0]: x[1] = 16"
  expect played("p begin t0(1, -9); q run t0(1, -5); p commit", retries: true).summary()
    == "commits [1]: x[1] = 5"
}

test "sessions that write different records both commit" {
  expect played("p begin t0(1, 1); q begin t0(2, 1); q commit; p commit").summary()
    == "commits [1, 0]: x[1] = 11; x[2] = 21"
}

test "a reader sees neither uncommitted writes nor later commits" {
  outcome = played(
    "p begin t0(1, 1); p step; p step; p step; r begin t1(1, 2); r step; p commit; "
      + "q run t0(2, 1); r commit"
  )

  expect outcome.commits[2].transaction.shown == [[:number(10), :number(20)]]
}

test "a session that's aborted, stopped or left open changes nothing and stops nobody" {
  loser = each(
    "p begin t0(1, 1); p step; p step; p step; p step; p abort",
    "p begin t0(1, -11); p step; p step; p step; p commit",
    "p begin t0(1, 1); p step; p step; p step",
  )

  expect played("q begin t0(1, 5); {loser}; q commit").summary() == "commits [0]: x[1] = 15"
}

// What the second of two overlapping sessions to commit is told that it lost on, or "nothing".
fn lost_on(winner: Str, loser: Str) -> Text {
  outcome = played("q begin t1(1, 2); p run t0(1, 2); q commit", scripts: [winner, loser])
  if outcome.trace.last()?.happening is some(:lost(clash)) { "{clash}" } else { "nothing" }
}

test "a touched total clashes with whatever shares a key with it, whichever commits first" {
  (other, key) = each(
    ("write y[1, 5] = 1", "y[1, 5]"),
    ("write y[1, 5] = none", "y[1, 5]"),
    ("touch v = y[1, 5]", "y[1, 5]"),
    ("touch v = max y[1, *]", "y[1, *]"),
    ("touch v = sum y[*, 5]", "y[*, 5]"),
    ("touch v = min y[*, *]", "y[*, *]"),
  )

  expect lost_on("touch n = count y[a, *]", other) == key
  expect lost_on(other, "touch n = count y[a, *]") == "y[1, *]"
  expect lost_on("read n = count y[a, *]", other) == "nothing"
  expect lost_on(other, "read n = count y[a, *]") == "nothing"
}

test "a touched total clashes with nothing else" {
  other = each(
    "write y[2, 1] = 1",
    "write y[1] = 1",
    "write y[1, 1, 1] = 1",
    "write x[1, 1] = 1",
    "write y[1, 1] = 1 when false",
    "read v = y[1, 1]",
    "touch v = sum y[b, *]",
    "touch v = sum y[*]",
    "touch v = sum x[*, *]",
  )

  expect lost_on("touch n = count y[a, *]", other) == "nothing"
  expect lost_on(other, "touch n = count y[a, *]") == "nothing"
}

test "the loser is told its earliest write or touch that clashed" {
  winner = "write y[1, 5] = 1; write x[1] = 1"
  expect lost_on(winner, "write z[] = 1; touch n = sum y[a, *]; write x[1] = 2") == "y[1, *]"
  expect lost_on(winner, "write x[1] = 2; touch n = sum y[a, *]; write x[1] = 3") == "x[1]"
  expect lost_on(winner, "touch n = sum y[b, *]; write x[1] = 2; touch m = sum y[a, *]") == "x[1]"
  expect lost_on(winner, "touch n = sum y[*, 5]; touch m = sum y[a, *]") == "y[*, 5]"
}
