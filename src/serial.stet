// Finds a one-at-a-time order for the transactions that committed, from what they really read and
// wrote. It takes nothing from the analysis of the templates, so it's a check on that.
import graph { Graph }
import ./records { Key, Records }
import ./schedules { Event, Schedule }
import ./sessions { Commit, Outcome }
import ./snapshots { Time, Writes }
import ./spans { Shapes, Span }
import ./templates { Template }

pub table Reason | earlier_verb: Str | later_verb: Str {
  missed_write   | "read"            | "overwrote"
  saw_write      | "wrote"           | "read"
  replaced_write | "wrote"           | "overwrote"
}

// One commit has to come before another. Both are positions in the outcome's `commits`.
pub data Dependency { earlier: Size, later: Size, reason: Reason, key: Key }

pub type Verdict = order(List<Size>) | cycle(List<Dependency>)

// An order is only returned once the calls have been run again in it, one at a time, with the same
// results. Pass the templates as they were written, so that this checks the repairs too.
pub fn judge(
  base: Frozen<Records>,
  written: [Template],
  schedule: Schedule,
  outcome: Outcome,
) -> Verdict {
  claim if result is :order(order) { replays(base, written, schedule, outcome, order) }

  found = dependencies(outcome.commits)
  needs = Graph.from_edges(found.node_count, found.edges) else {
    panic("there are fewer than 2^30 commits and dependencies")
  }

  sorted = needs.reverse_toposort() catch cycle {
    return :cycle(explain(needs, cycle, found, outcome.commits))
  }

  order = sorted.map(node => Size(node)).filter(node => node < outcome.commits.size)
  if not replays(base, written, schedule, outcome, order) {
    panic("an order that respects every dependency gives the same results")
  }

  :order(order)
}

// Whether running the committed calls one at a time in this order commits them all, shows the same
// values and leaves the same records.
pub fn replays(
  base: Frozen<Records>,
  written: [Template],
  schedule: Schedule,
  outcome: Outcome,
  order: [Size],
) -> Bool {
  if order.sorted() != List.filled_by(outcome.commits.size, position => Size(position)) {
    return false
  }

  var events = List<Event>()
  for position in order {
    call = outcome.commits[position].call
    events.extend([Event { call, move: :begin }, Event { call, move: :commit }])
  }

  alone = sessions.play(base, written, Schedule { calls: schedule.calls, events })
  alone.changes == outcome.changes
    and alone.commits.map(commit => commit.transaction.shown)
      == order.map(position => outcome.commits[position].transaction.shown)
}

// The nodes of this graph are the commits, and then the junctions that `add_junctions` explains.
// Each edge is `(later, earlier)`. Those from totals aren't `named` until they're in a cycle.
type Dependencies {
  node_count: Size,
  edges: List<(Int, Int)> = [],
  named: Map<(Int, Int), Dependency> = Map(),
}

// Only the nearest writers of a record are needed, since the others follow from those. A touch adds
// no version, so nothing depends on it.
fn dependencies(commits: [Commit]) -> Dependencies {
  var found = Dependencies { node_count: commits.size }, writers = Map<Key, List<Size>>()
  for position, commit in commits {
    for key, write in commit.transaction.writes {
      if write is :touch { continue }
      edit so_far = writers.get_or_insert(key, [])
      if so_far.last() is some(previous) { found.add(previous, position, :replaced_write, key) }
      so_far.push(position)
    }
  }

  span_writers = writers_by_span(commits)
  junctions = Map.of_pairs(span_writers.map((span, all) => (span, found.add_junctions(all))))
  for position, commit in commits {
    for key in commit.transaction.reads {
      all = writers.get(key) else continue
      visible = all.partition_point(writer => writer < commit.transaction.snapshot)
      if all.get(visible - 1) is some(seen) { found.add(seen, position, :saw_write, key) }
      if all.get(visible) is some(missed) and missed != position {
        found.add(position, missed, :missed_write, key)
      }
    }

    for span in commit.transaction.read_spans {
      found.add_total(position, commit.transaction.snapshot, span_writers[span], junctions[span])
    }
  }

  found
}

fn Dependencies.add(edit self, earlier: Size, later: Size, reason: Reason, key: Key) {
  @edges.push((later, earlier))
  @named[(later, earlier)] = Dependency { earlier, later, reason, key }
}

// For the span of each total, the commits that put a record in it, in order.
fn writers_by_span(commits: [Commit]) -> Map<Span, List<Size>> {
  var writers = Map<Span, List<Size>>()
  for commit in commits {
    for span in commit.transaction.read_spans { writers[span] = [] }
  }

  shapes = Shapes.of(writers.map((span, _) => span.shape()))
  for position, commit in commits {
    for key, write in commit.transaction.writes {
      if write is :touch { continue }
      for span in shapes.around(key) {
        edit so_far = writers.get(span) else continue
        if so_far.last() != position { so_far.push(position) }
      }
    }
  }

  writers
}

// An edge between each total of a span and each of its writers could fill the memory. So each
// writer gets two junctions: one that comes before it and all later ones, and one that comes after
// it and all earlier ones. Returns the first junction.
fn Dependencies.add_junctions(edit self, writers: [Size]) -> Size {
  first = @node_count
  @node_count += 2 * writers.size
  for at, writer in writers {
    (before, after) = (first + 2 * at, first + 2 * at + 1)
    @edges.extend([(writer, before), (after, writer)])
    if at > 0 { @edges.extend([(before, before - 2), (after, after - 2)]) }
  }

  first
}

// A total comes after the writers in its snapshot, and before the rest. It may be one of them
// itself, so it only uses a junction for those that committed after it did.
fn Dependencies.add_total(
  edit self,
  reader: Size,
  snapshot: Time,
  writers: [Size],
  first_junction: Size,
) {
  seen = writers.partition_point(writer => writer < snapshot)
  later = writers.partition_point(writer => writer <= reader)
  if seen > 0 { @edges.push((reader, first_junction + 2 * seen - 1)) }
  if later < writers.size { @edges.push((first_junction + 2 * later, reader)) }
  for writer in writers[seen..later] {
    if writer != reader { @edges.push((writer, reader)) }
  }
}

// The cycle that a sort runs into may be long, so this takes the shortest between its two ends.
fn explain(
  needs: Graph,
  cycle: graph.Cycle,
  found: Dependencies,
  commits: [Commit],
) -> List<Dependency> {
  stops = cycle.nodes.filter(node => node < commits.size)
  last = stops[stops.size - 1]
  way = needs.shortest_path(stops[0], node => node == last) else panic("the cycle is a path")
  path = way.filter(node => node < commits.size)
  links = List.filled_by(path.size, at => {
    (later, earlier) = (path[at], path[(at + 1) % path.size])
    found.named.get((later, earlier)) else through_total(commits, earlier, later)
  })

  links.reversed()
}

// Names a record that one of these two put, and that fits a total of the other's.
fn through_total(commits: [Commit], earlier: Size, later: Size) -> Dependency {
  (first, second) = (commits[earlier].transaction, commits[later].transaction)
  if earlier < second.snapshot and put_in(first.writes, second.read_spans) is some(key) {
    return Dependency { earlier, later, reason: :saw_write, key }
  }

  key = put_in(second.writes, first.read_spans) else panic("an edge has a reason")
  Dependency { earlier, later, reason: :missed_write, key }
}

fn put_in(writes: Writes, read_spans: [Span]) -> Key? {
  for key, write in writes {
    if write is :put(_) and read_spans.any(span => span.fits(key)) { return key }
  }

  none
}
