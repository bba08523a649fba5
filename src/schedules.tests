import ./helpers { templates_of }

// The events, or else the mistake.
fn described(text: Str) -> Text {
  schedule = parse(text.replace("; ", "\n"), templates_of([""])) catch e {
    return "{e.line}:{e.column}: {e.message}"
  }

  schedule.events.map(event => "{schedule.calls[event.call].label} {event.move.name}").join("; ")
}

test "a session can make one call after another, and one that's left open is aborted" {
  expect described("p begin t0(1, 2); q run t0(1, 2); p step; p commit; q begin t0(3, 4)")
    == "p begin; q begin; q commit; p step; p commit; q.2 begin; q.2 abort"
}

test "mistakes are explained" {
  expect described("p begin t0(1, 2); p run t0(1, 2)") == "2:3: p has already begun"
  expect described("p run t0(1, 2); p commit") == "2:3: p hasn't begun"
  expect described("p run t9()") == "1:7: there's no template named t9"
  expect described("p run t0(1)") == "1:7: t0 takes 2 arguments"
  expect described("p stop") == "1:3: expected begin, step, commit, abort or run"
}
