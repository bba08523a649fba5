// Finds a one-at-a-time order for the transactions that committed, from what they really read and
// wrote. It takes nothing from the analysis of the templates, so it's a check on that.
import graph { Graph }
import ./records { Key, Records }
import ./schedules { Event, Schedule }
import ./sessions { Commit, Outcome }
import ./snapshots { Time }
import ./spans { Shapes, Span }
import ./templates { Template }

pub table Reason | earlier_verb: Str | later_verb: Str {
  missed_write   | "read"            | "overwrote"
  saw_write      | "wrote"           | "read"
  replaced_write | "wrote"           | "overwrote"
}

// One commit has to come before another. Both are positions in the outcome's `commits`.
pub data Dependency { earlier: Size, later: Size, reason: Reason, key: Key }

pub type Verdict = order(List<Size>) | cycle(List<Dependency>)

// An order is only returned once the calls have been run again in it, one at a time, with the same
// results. Pass the templates as they were written, so that this checks the repairs too.
pub fn judge(
  base: Frozen<Records>,
  written: [Template],
  schedule: Schedule,
  outcome: Outcome,
) -> Verdict {
  claim if result is :order(order) { replays(base, written, schedule, outcome, order) }

  count = outcome.commits.size
  found = dependencies(outcome.commits)
  needs = Graph.from_edges(found.node_count, found.named.keys() + found.unnamed) else {
    panic("there are fewer than 2^30 commits and dependencies")
  }

  sorted = needs.reverse_toposort() catch cycle {
    return :cycle(explain(needs, cycle, found, count))
  }

  order = sorted.map(node => Size(node)).filter(node => node < count)
  if not replays(base, written, schedule, outcome, order) {
    panic("an order that respects every dependency gives the same results")
  }

  :order(order)
}

// Whether running the committed calls one at a time in this order commits them all, shows the same
// values and leaves the same records.
pub fn replays(
  base: Frozen<Records>,
  written: [Template],
  schedule: Schedule,
  outcome: Outcome,
  order: [Size],
) -> Bool {
  if order.sorted() != List.filled_by(outcome.commits.size, position => Size(position)) {
    return false
  }

  var events = List<Event>()
  for position in order {
    call = outcome.commits[position].call
    events.extend([Event { call, move: :begin }, Event { call, move: :commit }])
  }

  alone = sessions.play(base, written, Schedule { calls: schedule.calls, events })
  alone.changes == outcome.changes
    and alone.commits.map(commit => commit.transaction.shown)
      == order.map(position => outcome.commits[position].transaction.shown)
}

// The nodes of this graph are the commits, and then some junctions, which `add_junctions` explains.
// Each edge is `(later, earlier)`, and any way from one commit to the next has just one that's in
// `named`.
type Dependencies {
  node_count: Size,
  named: Map<(Int, Int), Dependency> = Map(),
  unnamed: List<(Int, Int)> = [],
  // The commits that put each record, in order. A touch adds no version, so nothing depends on it.
  writers: Map<Key, List<Size>> = Map(),
}

fn dependencies(commits: [Commit]) -> Dependencies {
  var found = Dependencies { node_count: commits.size }
  for position, commit in commits {
    for key, write in commit.transaction.writes {
      if write is :touch { continue }
      edit so_far = found.writers.get_or_insert(key, [])
      previous = so_far.last()
      so_far.push(position)
      if previous is some(writer) { found.add(writer, position, :replaced_write, key) }
    }
  }

  puts = puts_by_span(commits)
  first_junctions = Map.of_pairs(puts.map((span, within) => (span, found.add_junctions(within))))
  for position, commit in commits {
    snapshot = commit.transaction.snapshot
    for key in commit.transaction.reads { found.add_read(position, snapshot, key) }
    for span in commit.transaction.read_spans {
      found.add_total(position, snapshot, puts[span], first_junctions[span])
    }
  }

  found
}

fn Dependencies.add(edit self, earlier: Size, later: Size, reason: Reason, key: Key) {
  @named[(later, earlier)] = Dependency { earlier, later, reason, key }
}

// Only the nearest writers of a record are needed, since the others follow from those.
fn Dependencies.add_read(edit self, reader: Size, snapshot: Time, key: Key) {
  all = @writers.get(key) else return
  visible = all.partition_point(writer => writer < snapshot)
  (seen, missed) = (all.get(visible - 1), all.get(visible))
  if seen is some(writer) { @add(writer, reader, :saw_write, key) }
  if missed is some(writer) and writer != reader { @add(reader, writer, :missed_write, key) }
}

type Put { writer: Size, key: Key }

// For the span of each total, the writes that fit it, in order.
fn puts_by_span(commits: [Commit]) -> Map<Span, List<Put>> {
  var puts = Map<Span, List<Put>>(), shapes = Shapes()
  for commit in commits {
    for span in commit.transaction.read_spans {
      puts[span] = []
      shapes.add(span.table_name, span.stars())
    }
  }

  for writer, commit in commits {
    for key, write in commit.transaction.writes {
      if write is :touch { continue }
      for span in shapes.around(key) {
        if edit puts.get(span) is some(within) { within.push(Put { writer, key }) }
      }
    }
  }

  puts
}

// An edge between each total of a span and each write in it could fill the memory. So each write
// gets two junctions: one that comes before it and all later ones, and one that comes after it and
// all earlier ones. Returns the first.
fn Dependencies.add_junctions(edit self, puts: [Put]) -> Size {
  first = @node_count
  @node_count += 2 * puts.size
  for at, put in puts {
    (before, after) = (first + 2 * at, first + 2 * at + 1)
    @add(before, put.writer, :missed_write, put.key)
    @add(put.writer, after, :saw_write, put.key)
    if at > 0 { @unnamed.extend([(before, before - 2), (after, after - 2)]) }
  }

  first
}

// A total reads each key of these writes. Its own are already in order with the record's others.
fn Dependencies.add_total(
  edit self,
  reader: Size,
  snapshot: Time,
  puts: [Put],
  first_junction: Size,
) {
  seen = puts.partition_point(put => put.writer < snapshot)
  later = puts.partition_point(put => put.writer <= reader)
  if seen > 0 { @unnamed.push((reader, first_junction + 2 * seen - 1)) }
  if later < puts.size { @unnamed.push((first_junction + 2 * later, reader)) }
  for put in puts[seen..later] {
    if put.writer != reader { @add_read(reader, snapshot, put.key) }
  }
}

// The cycle that a sort runs into may be long, so this takes the shortest way from its first commit
// to its last.
fn explain(
  needs: Graph,
  cycle: graph.Cycle,
  found: Dependencies,
  commit_count: Size,
) -> List<Dependency> {
  nodes = cycle.nodes.map(node => Int(node))
  first = nodes.find_where(node => node < commit_count) else panic("junctions make no cycle")
  last = nodes.find_last_where(node => node < commit_count) else panic("it has a first commit")
  way = needs.shortest_path(nodes[first], node => node == nodes[last]) else panic("it's a path")
  path = way + nodes[last + 1..] + nodes[..=first]

  stops = path.filter(node => node < commit_count)
  links = List
    .filled_by(path.size - 1, at => (path[at], path[at + 1]))
    .filter_map(edge => found.named.get(edge))
  List
    .filled_by(links.size, at => Dependency {
      ..links[at],
      later: stops[at],
      earlier: stops[at + 1],
    })
    .reversed()
}
