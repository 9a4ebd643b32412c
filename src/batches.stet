// The lab's routes for judging production batches.
import error
import format { Flat }
import json { Json }
import server/http { Created, Reply, Request, Response, Staff }
import server/verbs { Verbs }
import ./cielab { Difference, difference, Direction, Reading }
import ./paging { Paging }
import ./rejudging
import ./state { Batch, database, State, Verdict }
import ./study { Sample }
import ./tolerance { Outcome, Reason }

pub fn add_routes(edit router: http.Router<Text>) {
  router.write("POST /colors/:id/batches", submit)
  router.write("POST /colors/:id/rejudge", rejudge)
  router.read("GET /colors/:id/batches", list)
  router.read("GET /batches/:id", show)
}

data VerdictView {
  outcome: Outcome,
  reason: Reason,
  directions: List<Direction>,
  tolerance_version: Int,
  at: Moment,
}

data BatchView is Json {
  id: Text,
  color: Text,
  label: Text,
  measured: Reading,
  difference: Difference,
  verdict: VerdictView,
  earlier_verdicts: List<VerdictView>,
}

fn view(state: State, id: Str, batch: Batch) -> BatchView {
  BatchView {
    id,
    color: batch.color,
    label: batch.sample.label,
    measured: batch.sample.measured,
    difference: batch.difference,
    verdict: verdict_view(state, batch, batch.verdict),
    earlier_verdicts: batch.earlier.map(verdict => verdict_view(state, batch, verdict)),
  }
}

fn verdict_view(state: State, batch: Batch, verdict: Verdict) -> VerdictView {
  version = state.versions.get((batch.color, verdict.version))
    else panic("a verdict's version is never removed")

  VerdictView {
    outcome: verdict.reason.outcome,
    reason: verdict.reason,
    directions: version.tolerance.directions_behind(verdict.reason, batch.difference),
    tolerance_version: verdict.version,
    at: verdict.at,
  }
}

fn submit(caller: Staff<Text>, request: Request, id: Str, sample: Sample) -> Response {
  database.write(request, caller, (state, tx) => {
    color = error.found(state.colors.get(id))
    (number, limits) = state.latest_tolerance(id)
    off = difference(color.standard, sample.measured)
    verdict = Verdict { version: number, reason: limits.judge(off), at: tx.now }
    batch = Batch { color: id, sample, difference: off, verdict }
    batch_id = tx.new_id()
    state.batches.insert(batch_id, batch)
    Created(view(state, batch_id, batch)).respond()
  })
}

fn rejudge(caller: Staff<Text>, request: Request, id: Str) -> Response {
  database.write(request, caller, (state, tx) => {
    http.json_of(200, rejudging.rejudge(edit state, tx, id))
  })
}

// The paging's `from` and `limit` come beside `outcome` in the query.
data Wanted is http.Query { outcome: Outcome?, paging: Flat<Paging> }
data BatchList is Json { batches: List<BatchView>, next: Text? }

fn list(_: Staff<Text>, request: Request, id: Str, wanted: Wanted) -> BatchList {
  database.read(request, state => {
    _ = error.found(state.colors.get(id))
    rows = if wanted.outcome is some(outcome) {
      state.batches.all_with_key(it => it.outcome, (id, outcome.name))
    } else {
      state.batches.all_with_key(it => it.color, id)
    }

    paging = wanted.paging.value
    page = rows.page(paging.from, paging.limit, (batch_id, batch) => view(state, batch_id, batch))
    BatchList { batches: page.items, next: page.next }
  })
}

fn show(_: Staff<Text>, request: Request, id: Str) -> BatchView {
  database.read(request, state => view(state, id, error.found(state.batches.get(id))))
}
