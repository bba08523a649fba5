// Joins the parts: repairs the templates, plays the sessions and judges what they committed.
import ./findings
import ./records { Change, Records }
import ./repairs
import ./schedules { Schedule }
import ./serial
import ./sessions
import ./templates { Template }
import ./transcript

pub data Job { written: List<Template>, schedule: Schedule }

// What a job would save, and what to say about it.
pub data Trial { changes: List<Change>, is_serializable: Bool, text: Text }

pub fn Job.without_repairs(self, base: Frozen<Records>, retries: Bool) -> Trial {
  @play(@written, base, retries)
}

pub fn Job.with_repairs(self, base: Frozen<Records>, retries: Bool) -> Trial {
  repair = repairs.repair(@written)
  var trial = @play(repair.templates, base, retries)

  // Only a bug could cause this, and it mustn't reach the records.
  if not trial.is_serializable {
    panic("repaired templates always match a one-at-a-time order")
  }

  trial.text.insert(0, findings.added_writes(repair))
  trial
}

fn Job.play(self, played: [Template], base: Frozen<Records>, retries: Bool) -> Trial {
  outcome = sessions.play(base, played, @schedule, retries)
  verdict = serial.judge(base, @written, @schedule, outcome)
  text = transcript.describe(played, @schedule, outcome, verdict)
  Trial { changes: outcome.changes, is_serializable: verdict is :order(_), text }
}
