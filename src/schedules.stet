// How sessions overlap, and the text that describes it:
//
//   ann begin withdraw("ann", 100)
//   bob run deposit("ann", 5)
//   ann commit
import scan { Scanner }
import ./records { Value }
import ./syntax
import ./templates { Template }

// One transaction. `label` is its session's name, with a number if it isn't that session's first.
pub data Call { label: Text, template: Size, arguments: List<Value> }

// `commit` first takes whatever steps are left.
pub type Move = begin | step | commit | abort

pub data Event { call: Size, move: Move }

// Each call's events are a `begin`, any number of steps, and then a `commit` or an `abort`.
pub data Schedule { calls: List<Call> = [], events: List<Event> = [] }

type Session { calls_made: Int = 0, open_call: Size? = none }

pub fn parse(text: Str, templates: [Template]) -> Schedule {
  var schedule = Schedule {}, sessions = Map<Text, Session>()
  syntax.each_line(text, (edit input, _) => {
    name = syntax.name(edit input, "a session's name")
    edit session = sessions.get_or_insert(name, Session {})
    start = syntax.token_start(edit input)
    for move in parse_moves(edit input) {
      if move is :begin {
        if session.open_call is not none { fail input.error_at(start, "{name} has already begun") }
        session.calls_made += 1
        session.open_call = schedule.calls.size
        label = if session.calls_made == 1 { name } else { "{name}.{session.calls_made}" }
        schedule.calls.push(parse_call(edit input, label, templates))
      }

      call = session.open_call else fail input.error_at(start, "{name} hasn't begun")
      schedule.events.push(Event { call, move })
      if move is :commit | :abort { session.open_call = none }
    }
  })

  for _, session in sessions {
    if session.open_call is some(call) { schedule.events.push(Event { call, move: :abort }) }
  }

  schedule
}

fn parse_moves(edit input: Scanner) -> List<Move> {
  start = syntax.token_start(edit input)
  expected = "begin, step, commit, abort or run"
  word = syntax.name(edit input, expected)
  if word == "run" { return [:begin, :commit] }
  [Move.from_name(word) else fail input.error_at(start, "expected {expected}")]
}

fn parse_call(edit input: Scanner, label: Str, templates: [Template]) -> Call {
  start = syntax.token_start(edit input)
  name = syntax.name(edit input, "a template's name")
  template = templates.find_where(each => each.name == name)
    else fail input.error_at(start, "there's no template named {name}")

  input.expect_token("(")
  arguments = syntax.items(edit input, ")", records.parse_value)
  needed = templates[template].parameter_count
  if arguments.size != needed {
    fail input.error_at(start, "{name} takes {needed.with_noun("argument", "arguments")}")
  }

  Call { label, template, arguments }
}
