import file_details
import io
import random
import ./expressions { Fault }
import ./records { Key, Records, Value }
import ./spans { Part, Shapes, Span }
import ./templates { Template }
import ./totals { Total }

pub const bank: Str = embed "../examples/bank.templates"

// The text of templates named t0, t1 and so on, whose parameters are a and b. In each body, "; "
// separates the steps.
pub fn source_of(bodies: [Str]) -> Text {
  var source = ""
  for number, body in bodies {
    source.add("template t{number}(a, b)\n{body.replace("; ", "\n")}\nend\n")
  }

  source
}

pub fn templates_of(bodies: [Str]) -> List<Template> { templates.parse(source_of(bodies)) }

// Generated templates use two tables and a few keys, so that they often conflict. `latest` is the
// value of the most recent read, so some keys depend on the data. Reading a key with stars takes a
// total, and a write has `b` in their place.
pub type TableName = x | y

pub table KeyText | text: Str {
  a               | "a"
  b               | "b"
  one             | "1"
  latest          | "latest"
  pair            | "a, b"
  fixed_pair      | "b, 1"
  twice           | "a, a"
  twice_latest    | "latest, latest"
  swapped         | "b, a"
  constants       | "0, 1"
  same_constants  | "1, 1"
  all             | "*"
  row             | "a, *"
  latest_row      | "latest, *"
  column          | "*, b"
  fixed_column    | "*, 1"
  all_pairs       | "*, *"
}

pub type Verb = read | also_read | touch | write | write_if_even | remove_if_even | require_odd
pub data StepSketch { verb: Verb, table_name: TableName, key: KeyText }
pub type Sketch = List<StepSketch> where it.size <= 5
pub type Sketches = List<Sketch> where it.size <= 4

// A set draws its keys from one of these. With all of them at once, it would seldom conflict.
pub const key_families: List<List<KeyText>> = [
  [:a, :b, :one, :latest, :pair, :fixed_pair],
  [:pair, :fixed_pair, :twice, :twice_latest, :swapped, :constants, :same_constants],
  [
    :a,
    :latest,
    :all,
    :pair,
    :swapped,
    :twice,
    :row,
    :latest_row,
    :column,
    :fixed_column,
    :all_pairs,
  ],
]

pub fn random_sketches(edit rng: random.Rng, most: Int, keys: [KeyText]) -> List<Sketch> {
  List.filled_by(1 + rng.below(most), _ => random_sketch(edit rng, keys))
}

fn random_sketch(edit rng: random.Rng, keys: [KeyText]) -> Sketch {
  steps = List.filled_by(1 + rng.below(5), _ => StepSketch {
    verb: Verb.all[rng.below(Verb.all.size)],
    table_name: TableName.all[rng.below(TableName.all.size)],
    key: keys[rng.below(keys.size)],
  })

  steps
}

// Each template shows all that it reads, and what it writes depends on that, so a stale read is
// almost always noticed.
pub fn sketched_source(sketches: [Sketch]) -> Text {
  bodies = sketches.map(sketch => {
    var steps: List<Text> = ["let sum0 = a + 2 * b"], reads = 0
    for step in sketch {
      latest = if reads == 0 { "b" } else { "key{reads}" }
      key = "{step.table_name.name}[{step.key.text.replace("latest", latest)}]"
      total = Total.all[(reads + sketch.size) % Total.all.size]
      source = if key.has('*') { "{total.name} {key}" } else { key }
      record = key.replace("*", "b")
      sum = "sum{reads}"
      match step.verb {
        :read | :also_read | :touch => {
          reads += 1
          steps.push("{if step.verb is :touch { "touch" } else { "read" }} v{reads} = {source}")
          steps.push("let sum{reads} = ({sum} * 31 + v{reads} ?? 5) % 1009")
          steps.push("let key{reads} = v{reads} ?? 0 % 2; show v{reads}")
        }
        :write => steps.push("write {record} = {sum} + 1")
        :write_if_even => steps.push("write {record} = {sum} + 2 when {sum} % 2 == 0")
        :remove_if_even => steps.push("write {record} = none when {sum} % 2 == 0")
        :require_odd => steps.push("require {sum} % 2 == 1")
      }
    }

    steps.join("; ")
  })

  source_of(bodies.map(body => body[..]))
}

pub fn records_of(text: Str) -> Frozen<Records> {
  var found = Records()
  for change in records.parse_changes(text.replace("; ", "\n")) {
    records.apply(edit found, change)
  }

  Frozen.of(found)
}

// The key with these parts in the table t.
pub fn key_with(parts: [Int]) -> Key {
  Key { table_name: "t", parts: parts.map(part => Value.number(part)) }
}

// A span of the table t, from its numbers and stars with spaces between them, as in "1 *".
pub fn span_of(parts: Str) -> Span {
  Span {
    table_name: "t",
    parts: parts.words()
      .map(word => if word.to_int() is some(n) { Part.exactly(:number(n)) } else { :star }),
  }
}

pub fn shapes_of(all: [Span]) -> Shapes { Shapes.of(all.map(span => span.shape())) }

// The value that a total gives, or else the message of its fault.
pub fn in_words(take_total: fn() -> Value fails Fault) -> Text {
  value = take_total() catch fault { return fault.message }
  "{value}"
}

// As `rm -r to; cp -al from to` does.
pub fn copy_by_links(from: Path, to: Path) {
  io.remove_tree(to)
  io.make_folders(to)
  for name in io.list_names(from) { file_details.make_hard_link("{from}/{name}", "{to}/{name}") }
  io.sync(to)
}
