// Finds a one-at-a-time order for the transactions that committed, from what they really read and
// wrote. It takes nothing from the analysis of the templates, so it's a check on that.
import graph { Graph }
import ./records { Key, Records }
import ./schedules { Event, Schedule }
import ./sessions { Commit, Outcome }
import ./templates { Template }

pub table Reason | earlier_verb: Str | later_verb: Str {
  missed_write   | "read"            | "overwrote"
  saw_write      | "wrote"           | "read"
  replaced_write | "wrote"           | "overwrote"
}

// One commit has to come before another. Both are positions in the outcome's `commits`.
pub data Dependency { earlier: Size, later: Size, reason: Reason, key: Key }

pub type Verdict = order(List<Size>) | cycle(List<Dependency>)

// An order is only returned once the calls have been run again in it, one at a time, with the same
// results. Pass the templates as they were written, so that this checks the repairs too.
pub fn judge(
  base: Frozen<Records>,
  written: [Template],
  schedule: Schedule,
  outcome: Outcome,
) -> Verdict {
  claim if result is :order(order) { replays(base, written, schedule, outcome, order) }

  found = dependencies(outcome.commits)
  needs = Graph.from_edges(outcome.commits.size, found.keys()) else {
    panic("there are fewer than 2^30 commits and dependencies")
  }

  sorted = needs.reverse_toposort() catch cycle { return :cycle(explain(needs, cycle, found)) }
  order = sorted.map(position => Size(position))
  if not replays(base, written, schedule, outcome, order) {
    panic("an order that respects every dependency gives the same results")
  }

  :order(order)
}

// Whether running the committed calls one at a time in this order commits them all, shows the same
// values and leaves the same records.
pub fn replays(
  base: Frozen<Records>,
  written: [Template],
  schedule: Schedule,
  outcome: Outcome,
  order: [Size],
) -> Bool {
  if order.sorted() != List.filled_by(outcome.commits.size, position => Size(position)) {
    return false
  }

  var events = List<Event>()
  for position in order {
    call = outcome.commits[position].call
    events.extend([Event { call, move: :begin }, Event { call, move: :commit }])
  }

  alone = sessions.play(base, written, Schedule { calls: schedule.calls, events })
  alone.changes == outcome.changes
    and alone.commits.map(commit => commit.transaction.shown)
      == order.map(position => outcome.commits[position].transaction.shown)
}

// The key is `(later, earlier)`.
type Dependencies = Map<(Int, Int), Dependency>

// Only the nearest writers of a record are needed, since the others follow from those. A touch adds
// no version, so nothing depends on it.
fn dependencies(commits: [Commit]) -> Dependencies {
  var found = Dependencies(), writers = Map<Key, List<Size>>()
  for position, commit in commits {
    for key, write in commit.transaction.writes {
      if write is :touch { continue }
      edit so_far = writers.get_or_insert(key, [])
      if so_far.last() is some(previous) {
        add(edit found, previous, position, :replaced_write, key)
      }

      so_far.push(position)
    }
  }

  for position, commit in commits {
    for key in commit.transaction.reads {
      all = writers.get(key) else continue
      visible = all.partition_point(writer => writer < commit.transaction.snapshot)
      if all.get(visible - 1) is some(seen) { add(edit found, seen, position, :saw_write, key) }
      if all.get(visible) is some(missed) and missed != position {
        add(edit found, position, missed, :missed_write, key)
      }
    }
  }

  found
}

fn add(edit found: Dependencies, earlier: Size, later: Size, reason: Reason, key: Key) {
  found[(later, earlier)] = Dependency { earlier, later, reason, key }
}

// The cycle that a sort runs into may be long, so this takes the shortest between its two ends.
fn explain(needs: Graph, cycle: graph.Cycle, found: Dependencies) -> List<Dependency> {
  last = cycle.nodes[cycle.nodes.size - 1]
  path = needs.shortest_path(cycle.nodes[0], node => node == last) else panic("the cycle is a path")
  List.filled_by(path.size, at => found[(path[at], path[(at + 1) % path.size])]).reversed()
}
