import ./helpers { records_of, templates_of }
import ./schedules

const bodies = [
  "read v = x[a]; write x[b] = v",
  "read v = x[a]; read w = x[b]; show v, w",
  "write x[a] = b",
  "read n = count x[*]; write x[a] = b; show n",
  "read n = sum x[*]; show n",
  "read v = x[a]; write x[b] = none",
]

const start = "x[1] = 10; x[2] = 20; x[3] = 30"

fn schedule_of(text: Str) -> Schedule {
  schedules.parse(text.replace("; ", "\n"), templates_of(bodies))
}

fn verdict_on(text: Str) -> Text {
  (base, set, schedule) = (records_of(start), templates_of(bodies), schedule_of(text))
  outcome = sessions.play(base, set, schedule)
  labels = outcome.commits.map(commit => schedule.calls[commit.call].label)
  match judge(base, set, schedule, outcome) {
    :order(order) => order.map(position => labels[position]).join(" ")
    :cycle(cycle) => cycle.map(it => "{labels[it.earlier]} {it.reason.name} {it.key}").join("; ")
  }
}

fn is_replayed(text: Str, order: [Size]) -> Bool {
  (base, set, schedule) = (records_of(start), templates_of(bodies), schedule_of(text))
  replays(base, set, schedule, sessions.play(base, set, schedule), order)
}

test "the order is that of the commits, unless a read was overwritten" {
  expect verdict_on("") == ""
  expect verdict_on("p run t2(1, 5); q run t2(2, 5); r run t1(1, 2)") == "p q r"
  expect verdict_on("p begin t0(1, 2); q run t2(1, 5); p commit") == "p q"
}

test "write skew is a cycle" {
  expect verdict_on("p begin t0(1, 2); q run t0(2, 1); p commit")
    == "q missed_write x[2]; p missed_write x[1]"
}

test "a reader can turn two harmless writers into a cycle" {
  expect verdict_on("p begin t0(1, 2); q run t2(1, 5); r run t1(1, 2); p commit")
    == "q saw_write x[1]; r missed_write x[2]; p missed_write x[1]"
}

test "a total comes before each write that it missed, and after each that it saw" {
  expect verdict_on("p begin t4(0, 0); q run t2(4, 5); r run t2(5, 5); p commit") == "p q r"
  expect verdict_on("q run t2(4, 5); p begin t4(0, 0); r run t2(5, 5); p commit") == "q p r"
  expect verdict_on("p run t3(4, 5); q run t3(5, 5); r run t3(4, 6)") == "p q r"
}

test "a cycle through a total names the record that was made, changed or removed" {
  expect verdict_on("p begin t3(4, 1); q run t3(5, 1); p commit")
    == "q missed_write x[4]; p missed_write x[5]"
  expect verdict_on("p begin t3(1, 1); q run t5(1, 2); p commit")
    == "q missed_write x[1]; p missed_write x[2]"
  expect verdict_on(
    "p begin t0(1, 2); q run t2(1, 5); s run t2(7, 5); r run t4(0, 0); t run t2(8, 5); p commit"
  ) == "q saw_write x[1]; r missed_write x[2]; p missed_write x[1]"
}

// Running r, p, q and s would show the same and leave the same, but it swaps two writes of x[3].
test "each record's writes keep their order, even if nobody sees them" {
  set = templates_of([bodies[0], bodies[2], "write x[a] = 0; write x[b] = 0"])
  text = "p begin t0(1, 2)\nq run t2(1, 3)\nr run t0(2, 3)\np commit\ns run t1(3, 7)"
  (base, schedule) = (records_of(start), schedules.parse(text, set))
  outcome = sessions.play(base, set, schedule)
  expect judge(base, set, schedule, outcome) is :cycle(_)
  expect replays(base, set, schedule, outcome, [1, 2, 0, 3])
}

test "the replay rejects other records, other output, and a call that's left out or repeated" {
  expect is_replayed("p run t2(1, 5); q run t2(1, 6)", [0, 1])
  expect not is_replayed("p run t2(1, 5); q run t2(1, 6)", [1, 0])
  expect not is_replayed("p run t2(1, 5); q run t1(1, 2)", [1, 0])
  expect not is_replayed("p run t2(1, 5); q run t2(1, 6)", [1])
  expect not is_replayed("p run t2(1, 5); q run t2(1, 6)", [1, 1])
}
