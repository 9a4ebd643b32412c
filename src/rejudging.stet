// Judging a color's referred batches again, by its latest tolerance.
import error
import json { Json }
import server/saved_state { Tx }
import ./state { State, Verdict }
import ./tolerance { Reason, Tolerance }

pub data Decided { id: Text, label: Text }

pub data Rejudged {
  tolerance_version: Int,
  passed: List<Decided> = [],
  failed: List<Decided> = [],
  referred: Int = 0,
}

pub Rejudged is Json

// Returns none if this referred batch has to stay as it is.
pub fn decision(state: State, limits: Tolerance, id: Str) -> Reason? {
  reason = limits.judge(state.batch(id).difference)
  if reason.outcome is :referred or state.is_in_open_study(id) { none } else { reason }
}

pub fn rejudge(edit state: State, tx: Tx, color_id: Str) -> Rejudged {
  // Every batch that's due a verdict gets it, and no other batch changes.
  claim if succeeds {
    (old state).versions.row((color_id, (old state).latest_version(color_id))) is some(latest)
      and result.tolerance_version == (old state).latest_version(color_id)
      and every id: Text {
        if is_due(old state, color_id, latest.tolerance, id) {
          has_new_verdict(state, old state, result.tolerance_version, latest.tolerance, id)
        } else {
          identical(state.batches.row(id), (old state).batches.row(id))
        }
      }
  }

  _ = error.found(state.colors.get(color_id))
  (version, limits) = state.latest_tolerance(color_id)

  var done = Rejudged { tolerance_version: version }
  ids = state.referred_ids(color_id)
  for at, id in ids {
    invariant every other: Text {
      if ids[..at].has(other) and is_due(old state, color_id, limits, other) {
        has_new_verdict(state, old state, version, limits, other)
      } else {
        identical(state.batches.row(other), (old state).batches.row(other))
      }
    }

    reason = decision(state, limits, id) else {
      done.referred += 1
      continue
    }

    var batch = state.batch(id)
    decided = Decided { id, label: batch.sample.label }
    if reason.outcome is :passed { done.passed.push(decided) } else { done.failed.push(decided) }
    batch.earlier.push(batch.verdict)
    batch.verdict = Verdict { version, reason, at: tx.now }
    state.batches.put(id, batch)
  }

  done
}

spec fn is_due(state: State, color_id: Str, limits: Tolerance, id: Str) -> Bool {
  state.batches.row(id) is some(batch)
    and batch.color == color_id
    and batch.verdict.reason.outcome is :referred
    and limits.judge(batch.difference).outcome is not :referred
    and not any study_id: Text {
      state.studies.row(study_id) is some(study) and study.is_showing(id)
    }
}

spec fn has_new_verdict(
  state: State,
  was: State,
  version: Int,
  limits: Tolerance,
  id: Str,
) -> Bool {
  was.batches.row(id) is some(previous)
    and state.batches.row(id) is some(batch)
    and batch.color == previous.color
    and batch.sample == previous.sample
    and batch.difference == previous.difference
    and batch.earlier == previous.earlier + [previous.verdict]
    and batch.verdict.version == version
    and batch.verdict.reason == limits.judge(previous.difference)
}
