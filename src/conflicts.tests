import ./expressions { Expression }
import ./helpers { templates_of }
import ./real_keys
import ./templates { Step }
import ./totals

// The kind of link from the first step of one body to the first step of the other.
fn first_link(start: Str, end: Str) -> Kind? {
  kind_of_link(
    templates_of([start, end]),
    Place { template: 0, step: 0 },
    Place { template: 1, step: 0 },
  )
}

test "steps conflict if one writes a record that the other may use" {
  expect first_link("read v = x[a]", "write x[b] = 1") == :exposed
  expect first_link("write x[b] = 1", "read v = x[1]") == :feeds
  expect first_link("write x[1] = 1", "write x[1] = 1") == :collides
  expect first_link("read v = x[a]", "read v = x[a]") is none
  expect first_link("read v = x[a]", "touch v = x[a]") is none
}

test "other tables, other lengths of key and other constants are other records" {
  expect first_link("read v = x[a]", "write y[a] = 1") is none
  expect first_link("read v = x[a]", "write x[a, b] = 1") is none
  expect first_link("read v = x[a, 1]", "write x[a, 2] = 1") is none
  expect first_link("read v = x[1]", `write x["1"] = 1`) is none
}

test "a variable that's repeated in a key can't be two different constants" {
  expect first_link("read v = x[a, a]", "write x[1, 2] = 1") is none
  expect first_link("write x[1, 2] = 1", "read v = x[a, a]") is none
  expect first_link("read v = x[a, a, 1]", "write x[2, b, b] = 1") is none
  expect first_link("read v = x[a, a, 1]", "write x[1, b, b] = 1") == :exposed
  expect first_link("read v = x[a, 1]", "write x[2, a] = 1") == :exposed
}

test "a key with none in it is no record's, so it has no links" {
  expect first_link("read v = x[a]", "write x[none] = 1 when b") is none
  expect first_link("read v = x[none]", "write x[none] = 1") is none
}

test "a read is covered by a sure write or touch of the same record" {
  expect first_link("read v = x[a]; write x[a] = 1", "write x[b] = 1") == :covered
  expect first_link("read v = x[a]; write x[a] = 1", "write x[b] = 1 when b") == :covered
  expect first_link("touch v = x[a]", "write x[b] = 1") == :covered
}

test "a write that may not happen, or may go elsewhere, covers nothing" {
  expect first_link("read v = x[a]; write x[a] = 1 when v", "write x[b] = 1") == :exposed
  expect first_link("read v = x[a]; write x[b] = 1", "write x[b] = 1") == :exposed
  expect first_link("read v = x[a, b]; write x[b, a] = 1", "write x[a, b] = 1") == :exposed
}

test "a read is covered by another record that both are sure to write" {
  expect first_link("read v = x[a]; write y[a] = 1", "write x[b] = 1; write y[b] = 1") == :covered
  expect first_link("read v = x[a]; write y[7] = 1", "write x[b] = 1; touch w = y[7]") == :covered
  expect first_link("read v = x[a, b]; write y[b] = 1", "write x[b, a] = 1; write y[a] = 1")
    == :covered
  expect first_link("read v = x[a]; write y[a] = 1", "write x[b] = 1; write y[b] = 1 when a")
    == :exposed
}

test "a read is covered by what follows from the two keys being equal" {
  expect first_link("read v = x[a, 1]; write y[a] = 1", "write x[b, b] = 1; write y[1] = 1")
    == :covered
  expect first_link("read v = x[a, 1]; write y[a] = 1", "write x[b, b] = 1; write y[2] = 1")
    == :exposed
  expect first_link("read v = x[1, b]; write y[b] = 1", "write x[a, 1] = 1; write y[a] = 1")
    == :covered
}

test "a variable of one run has nothing to do with its namesake in another" {
  expect first_link("read v = x[a]; write y[b] = 1", "write x[a] = 1; write y[b] = 1") == :exposed
}

test "a total is a read of every key that fits, and its stars needn't be equal" {
  expect first_link("read n = count x[a, *]; write x[a, b] = 1", "write x[a, b] = 1") == :exposed
  expect first_link("write x[1, 2] = none", "read n = sum x[*, *]") == :feeds
  expect first_link("read n = sum x[1, *]", "write x[2, a] = 1") is none
  expect first_link("read n = sum x[*]", "write x[a, b] = 1") is none
  expect first_link("touch n = sum x[1, *]", "touch n = min x[*, 2]") == :contends
}

test "a touched total covers a link if it's sure to share a key with the other's writes" {
  expect first_link("touch n = count x[a, *]", "write x[a, b] = 1") == :covered
  expect first_link("read v = x[a, b]; touch n = max x[a, *]", "write x[a, b] = 1") == :covered
  expect first_link("read v = x[a, b]; touch n = max x[b, *]", "write x[a, b] = 1") == :exposed
  expect first_link("read v = x[a]; write y[a, b] = 1", "write x[b] = 1; touch n = sum y[b, *]")
    == :covered
  expect first_link("read v = x[a]; write y[a, b] = 1", "write x[b] = 1; read n = sum y[b, *]")
    == :exposed
  expect first_link("read v = x[1]; touch n = sum y[a, *]", "write x[1] = 1; touch n = sum y[*, b]")
    == :covered
}

test "all the links between two templates are listed" {
  both = templates_of(["read v = x[a]; write y[a] = v", "read v = y[a]; write x[a] = v"])
  expect links(both, 0, 1).map(link => (link.from.step, link.kind, link.to.step))
    == [(0, Kind.exposed, 1), (1, Kind.feeds, 0)]
  expect links(both, 0, 0).map(link => link.kind) == [Kind.collides]
}

const terms: List<Term> = [
  :variable(0),
  :variable(1),
  :literal(:number(0)),
  :literal(:number(1)),
  :literal(:absent),
]

// Every pattern of this size in one table.
fn all_patterns(size: Int, choices: [Term] = terms) -> List<Pattern> {
  if size == 0 { return [Pattern { table_name: "x", terms: [] }] }
  all_patterns(size - 1, choices).flat_map(start => choices.map(term => {
    total = if term is :star { totals.Total.count } else { start.total }
    Pattern { ..start, terms: start.terms + [term], total }
  }))
}

test "two patterns may match just if some real key fits both" {
  patterns = all_patterns(each(0..=3), terms + [:star])
  for a in patterns {
    for b in patterns { expect may_match(a, b) == real_keys.can_share(a, b) }
  }
}

fn template_with(actions: [Action]) -> Template {
  steps = actions.map(action => Step { line: 0, action })
  Template {
    name: "t",
    parameter_count: 2,
    variable_names: ["a", "b"],
    steps,
    shapes: actions.filter_map(action => action.shape()),
  }
}

fn write_to(pattern: Pattern, is_sure: Bool = true) -> Action {
  value = Expression.term(:variable(0))
  :write(pattern, value, if is_sure { none } else { value })
}

// Each template's second step may cover the link between their first steps.
test "a link is exposed just if real keys let both runs commit" {
  pairs = all_patterns(2)
  (read, is_sure) = (each(pairs), each(true, false))
  for written in pairs {
    for ours in all_patterns(1) + pairs {
      for theirs in all_patterns(1) {
        reader = template_with([:read(read), write_to(ours)])
        writer = template_with([write_to(written, is_sure), :touch(theirs)])
        expect is_exposed(reader, 0, writer, 0) == real_keys.can_miss(reader, 0, writer, 0)
      }
    }
  }
}

test "a link among totals is exposed just if real keys let both runs commit" {
  plain: List<Term> = [:variable(0), :variable(1), :literal(:number(0))]
  starred = all_patterns(2, plain + [:star])
  (read, is_sure) = (each(starred), each(true, false))
  for written in all_patterns(2, plain) {
    for ours in starred {
      for theirs in starred {
        reader = template_with([:read(read), :touch(ours)])
        writer = template_with([write_to(written, is_sure), :touch(theirs)])
        expect is_exposed(reader, 0, writer, 0) == real_keys.can_miss(reader, 0, writer, 0)
      }
    }
  }
}
