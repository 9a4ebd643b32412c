// Giving a referred batch another verdict, from a panel or from judging again.
import ./state { State, Verdict }

// The batch keeps the verdict that it had, among its earlier ones.
pub fn give_verdict(edit state: State, batch_id: Str, verdict: Verdict) {
  var batch = state.batch(batch_id)
  batch.earlier.push(batch.verdict)
  batch.verdict = verdict
  state.batches.put(batch_id, batch)
}

pub spec fn has_new_verdict(state: State, was: State, id: Str, verdict: Verdict) -> Bool {
  was.batches.row(id) is some(previous)
    and state.batches.row(id) is some(batch)
    and batch.color == previous.color
    and batch.sample == previous.sample
    and batch.difference == previous.difference
    and batch.earlier == previous.earlier + [previous.verdict]
    and batch.verdict == verdict
}
