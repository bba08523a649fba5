// Joins the parts: repairs the templates, plays the sessions and judges what they committed.
import ./cycles
import ./findings
import ./guarantee
import ./records { Change, Records }
import ./repairs
import ./schedules { Schedule }
import ./serial
import ./sessions { Outcome }
import ./templates { Template }
import ./transcript

pub data Job { written: List<Template>, schedule: Schedule, spared: List<Text> }

// What a job would save, and what to say about it.
pub data Trial {
  changes: List<Change>,
  is_serializable: Bool,
  text: Text,
  warnings: List<Text> = [],
}

pub fn Job.without_repairs(self, base: Frozen<Records>, retries: Bool) -> Trial {
  claim result.changes == sessions.play(base, @written, @schedule, retries).changes

  @judge(base, sessions.play(base, @written, @schedule, retries))
}

pub fn Job.with_repairs(self, base: Frozen<Records>, retries: Bool) -> Trial {
  spec outcome =
    sessions.play(base, repairs.repair(@written, @spared).templates, @schedule, retries)
  claim result.changes == outcome.changes

  // This holds because it's checked on every run.
  claim serial.judge(base, @written, @schedule, outcome) is :order(_)

  repair = repairs.repair(@written, @spared)
  var trial = @judge(base, play_safely(base, repair.templates, @schedule, retries))

  // Only a bug could cause this, and it mustn't reach the records.
  if not trial.is_serializable {
    panic("repaired templates always match a one-at-a-time order")
  }

  trial.text.insert(0, findings.added_writes(repair))
  trial.warnings = findings.spared_touches(repair, @spared)
  trial
}

fn play_safely(
  base: Frozen<Records>,
  safe: [Template],
  schedule: Schedule,
  retries: Bool,
) -> Outcome {
  proved require cycles.is_safe(safe)
  claim guarantee.fit_one_order(result.commits, safe, schedule.calls)

  outcome = sessions.play(base, safe, schedule, retries)
  proof guarantee.safe_runs_fit_one_order(outcome.commits, safe, schedule.calls)
  outcome
}

fn Job.judge(self, base: Frozen<Records>, outcome: Outcome) -> Trial {
  verdict = serial.judge(base, @written, @schedule, outcome)
  text = transcript.describe(@written, @schedule, outcome, verdict)
  Trial { changes: outcome.changes, is_serializable: verdict is :order(_), text }
}
