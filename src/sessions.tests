import random
import ./helpers { in_words, key_with, records_of, span_of, templates_of }
import ./totals { Total }

// t0 adds b to x[a] unless that would take it below 0, and t1 shows x[a] and x[b].
const bodies = [
  "read v = x[a]; require v + b >= 0; write x[a] = v + b",
  "read v = x[a]; read w = x[b]; show v, w",
]

fn played(text: Str, retries: Bool = false, scripts: [Str] = bodies) -> Outcome {
  set = templates_of(scripts)
  schedule = schedules.parse(text.replace("; ", "\n"), set)
  play(records_of("x[1] = 10; x[2] = 20"), set, schedule, retries)
}

fn Outcome.summary(self) -> Text {
  "commits {@commits.map(commit => commit.call)}: {@changes.map(change => "{change}").join("; ")}"
}

test "no update is lost: the first to commit wins, whoever began or wrote first" {
  outcome = played("p begin t0(1, 1); p step; p step; p step; q run t0(1, 5); p commit")
  expect outcome.summary() == "commits [1]: x[1] = 15"
  expect outcome.trace.last()?.happening is some(:lost(key)) and "{key}" == "x[1]"
}

test "a retry starts from a new snapshot, and may then be stopped" {
  expect played("p begin t0(1, 1); q run t0(1, 5); p commit", retries: true).summary()
    == "commits [1, 0]: x[1] = 16"
  expect played("p begin t0(1, -9); q run t0(1, -5); p commit", retries: true).summary()
    == "commits [1]: x[1] = 5"
}

test "sessions that write different records both commit" {
  expect played("p begin t0(1, 1); q begin t0(2, 1); q commit; p commit").summary()
    == "commits [1, 0]: x[1] = 11; x[2] = 21"
}

test "a reader sees neither uncommitted writes nor later commits" {
  outcome = played(
    "p begin t0(1, 1); p step; p step; p step; r begin t1(1, 2); r step; p commit; "
      + "q run t0(2, 1); r commit"
  )

  expect outcome.commits[2].transaction.shown == [[:number(10), :number(20)]]
}

test "a session that's aborted, stopped or left open changes nothing and stops nobody" {
  loser = each(
    "p begin t0(1, 1); p step; p step; p step; p step; p abort",
    "p begin t0(1, -11); p step; p step; p step; p commit",
    "p begin t0(1, 1); p step; p step; p step",
  )

  expect played("q begin t0(1, 5); {loser}; q commit").summary() == "commits [0]: x[1] = 15"
}

// What the second of two overlapping sessions to commit is told that it lost on, or "nothing".
fn lost_on(winner: Str, loser: Str) -> Text {
  outcome = played("q begin t1(1, 2); p run t0(1, 2); q commit", scripts: [winner, loser])
  if outcome.trace.last()?.happening is some(:lost(clash)) { "{clash}" } else { "nothing" }
}

test "a touched total clashes with whatever shares a key with it, whichever commits first" {
  (other, key) = each(
    ("write y[1, 5] = 1", "y[1, 5]"),
    ("write y[1, 5] = none", "y[1, 5]"),
    ("touch v = y[1, 5]", "y[1, 5]"),
    ("touch v = max y[1, *]", "y[1, *]"),
    ("touch v = sum y[*, 5]", "y[*, 5]"),
    ("touch v = min y[*, *]", "y[*, *]"),
  )

  expect lost_on("touch n = count y[a, *]", other) == key
  expect lost_on(other, "touch n = count y[a, *]") == "y[1, *]"
  expect lost_on("read n = count y[a, *]", other) == "nothing"
  expect lost_on(other, "read n = count y[a, *]") == "nothing"
}

test "a touched total doesn't clash with what shares no key with it" {
  other = each(
    "write y[2, 1] = 1",
    "write y[1] = 1",
    "write y[1, 1, 1] = 1",
    "write x[1, 1] = 1",
    "write y[1, 1] = 1 when false",
    "read v = y[1, 1]",
    "touch v = sum y[b, *]",
    "touch v = sum y[*]",
    "touch v = sum x[*, *]",
  )

  expect lost_on("touch n = count y[a, *]", other) == "nothing"
  expect lost_on(other, "touch n = count y[a, *]") == "nothing"
}

test "the loser is told its earliest write or touch that clashed" {
  winner = "write y[1, 5] = 1; write x[1] = 1"
  expect lost_on(winner, "write z[] = 1; touch n = sum y[a, *]; write x[1] = 2") == "y[1, *]"
  expect lost_on(winner, "write x[1] = 2; touch n = sum y[a, *]; write x[1] = 3") == "x[1]"
  expect lost_on(winner, "touch n = sum y[b, *]; write x[1] = 2; touch m = sum y[a, *]") == "x[1]"
  expect lost_on(winner, "touch n = sum y[*, 5]; touch m = sum y[a, *]") == "y[*, 5]"
}

// Few numbers, so that they tie. About `odd` in a hundred aren't numbers, or can overflow a sum.
fn random_value(edit rng: random.Rng, odd: Int) -> Value {
  if rng.below(10) == 0 { return :absent }
  if rng.below(100) >= odd { return :number(rng.below(30) - 15) }
  match rng.below(3) {
    0 => :number(Int.max_value())
    1 => :number(Int.min_value())
    else => :text("text {rng.below(1000)}")
  }
}

// Each of these may write two records in row 0 or 1 of t, and then takes one total.
const totalings: List<(Total, Text)> =
  Total.all.flat_map(total => ["0, *", "*, *"].map(parts => (total, "{parts}")))

fn totaling_templates() -> List<Template> {
  var source = ""
  for number, (total, parts) in totalings {
    source.add("template t{number}(writes, row, a, v, b, w)\nwrite t[row, a] = v when writes > 0\n")
    source.add("write t[0, b] = w when writes > 1\nread n = {total.name} t[{parts}]\nend\n")
  }

  templates.parse(source)
}

// Up to eight calls are open at once, and they end in any order.
fn random_totalings(edit rng: random.Rng, columns: Size, odd: Int) -> Text {
  var text = "", is_open = [false; 8]
  for _ in 0..600 {
    session = rng.below(8)
    if is_open[session] {
      text.add("s{session} commit\n")
    } else {
      cells = List.filled_by(2, _ => "{rng.below(columns)}, {random_value(edit rng, odd)}")
      arguments = "{rng.below(3)}, {rng.below(2)}, {cells.join(", ")}"
      text.add("s{session} begin t{rng.below(totalings.size)}({arguments})\n")
    }

    is_open[session] = not is_open[session]
  }

  text
}

// The model gives each session a copy of all the records, and looks at each of them for each total.
test "a total is what reading every fitting record gives, however many there are" (seed: u64) {
  var rng = random.new(seed), committed = Records()
  (columns, odd) = (1 + rng.below(80), [0, 2, 10, 90][rng.below(4)])
  for cell in 0..2 * columns {
    value = random_value(edit rng, odd)
    records.apply(edit committed, Change { key: key_with([cell % 2, cell / 2]), value })
  }

  set = totaling_templates()
  schedule = schedules.parse(random_totalings(edit rng, columns, odd), set)
  var seen = Map<Size, Records>(), written = Map<Size, List<Change>>()
  for entry in play(Frozen.of(committed), set, schedule, retries: rng.below(2) == 0).trace {
    (total, parts) = totalings[schedule.calls[entry.call].template]
    match entry.happening {
      :began => {
        seen[entry.call] = committed
        written[entry.call] = []
      }
      :did(:wrote(key, value)) => {
        records.apply(edit seen[entry.call], Change { key, value })
        written[entry.call].push(Change { key, value })
      }
      :did(:read_total(_, _, value)) => expect "{value}" == total_of(seen[entry.call], total, parts)
      :stopped(stop) =>
        expect stop is :fault(_, said) and said == total_of(seen[entry.call], total, parts)
      :committed => records.apply_all(edit committed, written[entry.call])
      else => {}
    }
  }
}

fn total_of(all: Records, total: Total, parts: Str) -> Text {
  span = span_of(parts.replace(",", ""))
  in_words(() => total.of(all.filter((key, _) => span.fits(key))))
}
