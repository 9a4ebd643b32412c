// Judging a color's referred batches again, by its latest tolerance.
import error
import json { Json }
import server/saved_state { Tx }
import ./state { State, Verdict }
import ./tolerance { Reason, Tolerance }

pub data Decided { id: Text, label: Text }

pub data Rejudged {
  tolerance_version: Int,
  passed: List<Decided> = [],
  failed: List<Decided> = [],
  referred: Int = 0,
}

pub Rejudged is Json

// Returns none if this referred batch has to stay as it is.
pub fn decision(state: State, limits: Tolerance, id: Str) -> Reason? {
  reason = limits.judge(state.batch(id).difference)
  if reason.outcome is :referred or state.is_in_open_study(id) { none } else { reason }
}

pub fn rejudge(edit state: State, tx: Tx, color_id: Str) -> Rejudged {
  _ = error.found(state.colors.get(color_id))
  (version, limits) = state.latest_tolerance(color_id)

  var done = Rejudged { tolerance_version: version }
  for id in state.referred_ids(color_id) {
    reason = decision(state, limits, id) else {
      done.referred += 1
      continue
    }

    var batch = state.batch(id)
    decided = Decided { id, label: batch.sample.label }
    if reason.outcome is :passed { done.passed.push(decided) } else { done.failed.push(decided) }
    batch.earlier.push(batch.verdict)
    batch.verdict = Verdict { version, reason, at: tx.now }
    state.batches.put(id, batch)
  }

  done
}
