import ./helpers { templates_of }

// The templates that each cycle passes through.
fn routes(bodies: [Str]) -> List<Text> {
  find(templates_of(bodies))
    .map(cycle => { cycle.links().map(link => "t{link.from.template}").join(" ") })
}

test "write skew is a cycle of two links, even between two runs of one template" {
  expect routes(["read v = x[a]; write y[a] = v", "read v = y[a]; write x[a] = v"]) == ["t0 t1"]
  expect routes(["read v = x[a]; write x[b] = v"]) == ["t0 t0"]
}

test "a template that only reads can close a cycle" {
  bodies = ["read v = x[a]; read w = y[a]", "read v = y[a]; write x[a] = v", "write y[a] = 1"]
  expect routes(bodies) == ["t0 t1 t2"]
  expect routes(bodies[1..]) == []
}

test "a cycle may come back through a second run of the template in the middle" {
  expect routes(["read v = x[a]; read w = x[b]", "read v = y[a]; write x[a] = v", "write y[a] = 1"])
    == ["t0 t1 t2 t1", "t0 t1 t2 t1"]
}

test "a cycle doesn't come back through two touches" {
  bodies = [
    "read v = x[a]; touch w = z[b]",
    "read v = y[a]; write x[a] = v",
    "write y[a] = 1; touch w = z[b]",
  ]

  expect routes(bodies) == ["t0 t1 t2 t1"]
}

test "exposed links that aren't in a row are harmless" {
  expect routes([]) == []
  expect routes(["read v = x[a]; write x[a] = v + 1", "read v = x[a]; read w = x[b]"]) == []
  expect routes(["read v = x[a]; write z[a] = v", "write x[a] = 1; write z[b] = 1"]) == []
}
