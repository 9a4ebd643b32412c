// Judging a color's referred batches again, by its latest tolerance.
import error
import json { Json }
import server/saved_state { Tx }
import ./state { State, Verdict }
import ./tolerance { Outcome, Reason, Tolerance }
import ./verdicts { give_verdict, has_new_verdict }

pub data Decided { id: Text, label: Text }

pub data Rejudged {
  tolerance_version: Int,
  passed: List<Decided>,
  failed: List<Decided>,
  referred: Int,
}

pub Rejudged is Json

pub data Decision { id: Text, label: Text, reason: Reason }

// What judging again by these limits would decide, with the oldest batch first.
pub fn decisions(state: State, color_id: Str, limits: Tolerance) -> List<Decision> {
  claim has_each_batch_once(result)
  claim every id: Text {
    is_due(state, color_id, limits, id) == any each in result { each.id == id }
  }

  claim every each in result {
    state.batches.row(each.id) is some(batch) and each.reason == limits.judge(batch.difference)
  }

  var due = List<Decision>()
  ids = state.referred_ids(color_id)
  for at, id in ids {
    invariant every other: Text {
      (ids[..at].has(other) and is_due(state, color_id, limits, other))
        == any each in due { each.id == other }
    }

    batch = state.batch(id)
    reason = limits.judge(batch.difference)
    if reason.outcome is :referred or state.is_in_open_study(id) { continue }
    due.push(Decision { id, label: batch.sample.label, reason })
  }

  due
}

spec fn has_each_batch_once(due: [Decision]) -> Bool {
  every at, each in due {
    every earlier in 0..at { due[earlier].id != each.id }
  }
}

pub fn rejudge(edit state: State, tx: Tx, color_id: Str) -> Rejudged {
  // Every batch that's due a verdict gets it, and no other batch changes.
  claim if succeeds {
    (old state).versions.row((color_id, (old state).latest_version(color_id))) is some(latest)
      and result.tolerance_version == (old state).latest_version(color_id)
      and every id: Text {
        if (old state).batches.row(id) is some(batch)
            and is_due(old state, color_id, latest.tolerance, id) {
          has_new_verdict(state, old state, id, Verdict {
            version: result.tolerance_version,
            reason: latest.tolerance.judge(batch.difference),
            at: tx.now,
          })
        } else {
          identical(state.batches.row(id), (old state).batches.row(id))
        }
      }
  }

  _ = error.found(state.colors.get(color_id))
  (version, limits) = state.latest_tolerance(color_id)

  due = decisions(state, color_id, limits)
  referred = state.referred_ids(color_id).size - due.size
  save(edit state, due, version, tx.now)
  Rejudged {
    tolerance_version: version,
    passed: with_outcome(due, :passed),
    failed: with_outcome(due, :failed),
    referred,
  }
}

fn with_outcome(due: [Decision], outcome: Outcome) -> List<Decided> {
  due
    .filter(each => each.reason.outcome == outcome)
    .map(each => Decided { id: each.id, label: each.label })
}

fn save(edit state: State, due: [Decision], version: Int, now: Moment) {
  proved require has_each_batch_once(due)

  claim every each in due {
    has_new_verdict(state, old state, each.id, Verdict { version, reason: each.reason, at: now })
  }

  claim every id: Text {
    identical(state.batches.row(id), (old state).batches.row(id))
      or any each in due { each.id == id }
  }

  for each in due {
    give_verdict(edit state, each.id, Verdict { version, reason: each.reason, at: now })
  }
}

spec fn is_due(state: State, color_id: Str, limits: Tolerance, id: Str) -> Bool {
  state.batches.row(id) is some(batch)
    and batch.color == color_id
    and batch.verdict.reason.outcome is :referred
    and limits.judge(batch.difference).outcome is not :referred
    and not state.has_open_study_of(id)
}
