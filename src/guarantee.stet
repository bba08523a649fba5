// Why templates with no dangerous cycle always match a one-at-a-time order. The order puts a
// transaction at the moment that it began if its template has an exposed link out, and otherwise at
// the moment that it committed. A reader then comes before any overlapping writer that it missed,
// because that writer has an exposed link in, and so can't have one out.
//
// Nothing here runs. The order that's printed comes from the serial module.
import ./conflicts { exposes }
import ./cycles
import ./records { Key, Value }
import ./schedules { Call }
import ./sessions { Commit }
import ./templates { Pattern, Template }

// In the order that `comes_before` gives, each read follows just those writes of its record that
// were in its snapshot, and the writes of each record keep the order of their commits.
pub spec fn fit_one_order(commits: [Commit], templates: [Template], calls: [Call]) -> Bool {
  every writer in 0..commits.size {
    every other in 0..commits.size {
      every key: Key {
        if other != writer and commits[writer].transaction.puts(key) {
          keeps_order(commits, templates, calls, writer, other, key)
        }
      }
    }
  }
}

spec fn keeps_order(
  commits: [Commit],
  templates: [Template],
  calls: [Call],
  writer: Int,
  other: Int,
  key: Key,
) -> Bool {
  if not (0 <= other < commits.size) { return false }
  transaction = commits[other].transaction
  is_first = comes_before(commits, templates, calls, writer, other)
  (not transaction.has_read(key) or is_first == (writer < transaction.snapshot))
    and (not transaction.puts(key) or is_first == (writer < other))
}

spec fn comes_before(
  commits: [Commit],
  templates: [Template],
  calls: [Call],
  a: Int,
  b: Int,
) -> Bool {
  (moment(commits, templates, calls, a), a) < (moment(commits, templates, calls, b), b)
}

// Commits are at the even moments, and the snapshots between them are at the odd ones.
spec fn moment(commits: [Commit], templates: [Template], calls: [Call], position: Int) -> Int {
  commit = commits.get(position) else return 0
  call = calls.get(commit.call) else return 0
  template = templates.get(call.template) else return 0
  is_early = any writer in templates { exposes(template, writer) }
  if is_early { 2 * commit.transaction.snapshot + 1 } else { 2 * (position + 1) }
}

pub proof fn safe_runs_fit_one_order(commits: [Commit], templates: [Template], calls: [Call]) {
  require cycles.is_safe(templates)
  require sessions.are_whole_runs(commits, templates, calls) and sessions.are_isolated(commits)
  claim fit_one_order(commits, templates, calls)

  prove every writer in 0..commits.size {
    every other in 0..commits.size {
      every key: Key {
        if other != writer and commits[writer].transaction.puts(key) {
          keeps_order(commits, templates, calls, writer, other, key)
        }
      }
    }
  } by {
    ours = commits[other].transaction
    theirs = commits[writer].transaction
    if ours.has_read(key) and ours.snapshot <= writer and theirs.snapshot <= other {
      reader_template = templates[calls[commits[other].call].template]
      writer_template = templates[calls[commits[writer].call].template]
      conflicts.missed_write_is_exposed(reader_template, ours, writer_template, theirs, key)
    }
  }
}
