// Proves that a panelist's replies and refusals don't depend on what's on the cards. Nothing calls
// this code.
import error
import server/http { SignedIn }
import server/saved_state { Tx }
import ./judging { SheetList, SheetView }
import ./paging { Paging }
import ./panel { Answer }
import ./state { State }
import ./study { Study }

// Every route of sheets.stet that only reads. Add a case for each new one.
pub type Get = sheets(paging: Paging) | sheet(id: Text)

type Outcome = listed(SheetList) | shown(SheetView) | saved | refused(error.Error)

fn outcome_of(state: State, caller: SignedIn<Text>, get: Get) -> Outcome {
  match get {
    :sheets(paging) => :listed(judging.sheets(state, caller, paging))
    :sheet(id) => :shown(judging.sheet(state, caller, id) catch e { return :refused(e) })
  }
}

// Swaps in other colors, tolerances and batches, and any other study for this one. All that stays
// is whether it's open.
fn swap_lab_data(edit state: State, other: State, study_id: Str, other_study: Study) {
  state.colors = copy other.colors
  state.versions = copy other.versions
  state.batches = copy other.batches
  study = state.studies.get(study_id) else return
  if (study.status is :open) == (other_study.status is :open) {
    state.studies.put(study_id, other_study)
  }
}

pub fn cards_change_no_sheet(
  edit state: State,
  caller: SignedIn<Text>,
  get: Get,
  other: State,
  study_id: Str,
  other_study: Study,
) -> ProofOnly<Bool> fails nothing {
  claim result

  before = outcome_of(state, caller, get)
  swap_lab_data(edit state, other, study_id, other_study)
  after = outcome_of(state, caller, get)
  proof_only(identical(before, after))
}

fn outcome_of_answer(edit state: State, tx: Tx, id: Str, code: Str, given: Answer) -> Outcome {
  judging.answer(edit state, tx, id, code, given) catch e { return :refused(e) }
  :saved
}

// It also compares what's saved, or an answer could carry a secret to where its judge can read it.
pub fn cards_change_no_answer(
  edit state: State,
  tx: Tx,
  id: Str,
  code: Str,
  given: Answer,
  other: State,
  study_id: Str,
  other_study: Study,
) -> ProofOnly<Bool> fails nothing {
  claim result

  var swapped = copy state

  // allow(lost-edit): the copy is only there to be compared.
  swap_lab_data(edit swapped, other, study_id, other_study)
  before = outcome_of_answer(edit state, tx, id, code, given)
  after = outcome_of_answer(edit swapped, tx, id, code, given)
  proof_only(
    identical(before, after) and identical(state.answers.contents(), swapped.answers.contents())
  )
}
