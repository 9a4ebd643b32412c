// Proves that a panelist's replies and refusals don't depend on what's on the cards, and that
// nobody's depend on which answer another judge gave, other than through a closing's screening and
// tallies. Nothing calls this code.
import error
import server/http { SignedIn }
import server/private_rows { Private }
import server/saved_state { Tx }
import ./ballot_box
import ./closing
import ./judging { SheetList, SheetView }
import ./paging { Paging }
import ./panel { Answer, Standing }
import ./planning { Plan }
import ./rejudging { Rejudged }
import ./state { State }
import ./study { Study }
import ./study_view { StudyView }

// Every route of sheets.stet that only reads. Add a case for each new one.
pub type Get = sheets(paging: Paging) | sheet(id: Text)

type Outcome =
  | listed(SheetList)
  | shown(SheetView)
  | viewed(StudyView)
  | planned(Plan)
  | rejudged(Rejudged)
  | saved
  | refused(error.Error)

fn outcome_of(state: State, caller: SignedIn<Text>, get: Get) -> Outcome {
  match get {
    :sheets(paging) => :listed(judging.sheets(state, caller, paging))
    :sheet(id) => :shown(judging.sheet(state, caller, id) catch e { return :refused(e) })
  }
}

// Swaps in other colors, tolerances and batches, and any other study for this one. All that stays
// is whether it's open.
fn swap_lab_data(edit state: State, other: State, study_id: Str, other_study: Study) {
  state.colors = copy other.colors
  state.versions = copy other.versions
  state.batches = copy other.batches
  study = state.studies.get(study_id) else return
  if (study.status is :open) == (other_study.status is :open) {
    state.studies.put(study_id, other_study)
  }
}

pub fn cards_change_no_sheet(
  edit state: State,
  caller: SignedIn<Text>,
  get: Get,
  other: State,
  study_id: Str,
  other_study: Study,
) -> ProofOnly<Bool> fails nothing {
  claim result

  before = outcome_of(state, caller, get)
  swap_lab_data(edit state, other, study_id, other_study)
  after = outcome_of(state, caller, get)
  proof_only(identical(before, after))
}

fn outcome_of_answer(edit state: State, tx: Tx, id: Str, code: Str, given: Answer) -> Outcome {
  judging.answer(edit state, tx, id, code, given) catch e { return :refused(e) }
  :saved
}

// It also compares what's saved, or an answer could carry a secret to where its judge can read it.
pub fn cards_change_no_answer(
  edit state: State,
  tx: Tx,
  id: Str,
  code: Str,
  given: Answer,
  other: State,
  study_id: Str,
  other_study: Study,
) -> ProofOnly<Bool> fails nothing {
  claim result

  var swapped = copy state

  // allow(lost-edit): the copy is only there to be compared.
  swap_lab_data(edit swapped, other, study_id, other_study)
  before = outcome_of_answer(edit state, tx, id, code, given)
  after = outcome_of_answer(edit swapped, tx, id, code, given)
  proof_only(
    identical(before, after) and identical(state.answers.contents(), swapped.answers.contents())
  )
}

// A study, a judge and a code.
pub type AnswerKey = (Text, Text, Text)

// Replaces a saved answer, unless it's the viewer's own.
fn swap_answer(edit state: State, viewer: Str, key: AnswerKey, other: Answer) {
  if key.1 != viewer and state.answers.has(key) { state.answers.put(key, Private(key.1, other)) }
}

pub fn anothers_answer_changes_no_sheet(
  edit state: State,
  caller: SignedIn<Text>,
  get: Get,
  key: AnswerKey,
  other: Answer,
) -> ProofOnly<Bool> fails nothing {
  claim result

  before = outcome_of(state, caller, get)
  swap_answer(edit state, caller.id, key, other)
  after = outcome_of(state, caller, get)
  proof_only(identical(before, after))
}

pub fn anothers_answer_changes_no_refusal(
  edit state: State,
  tx: Tx,
  id: Str,
  code: Str,
  given: Answer,
  key: AnswerKey,
  other: Answer,
) -> ProofOnly<Bool> fails nothing {
  claim result

  var swapped = copy state

  // allow(lost-edit): the copy is only there to be compared.
  swap_answer(edit swapped, tx.user_id, key, other)
  before = outcome_of_answer(edit state, tx, id, code, given)
  after = outcome_of_answer(edit swapped, tx, id, code, given)
  proof_only(identical(before, after))
}

fn outcome_for_lab(state: State, id: Str) -> Outcome {
  :viewed(study_view.of(state, id) catch e { return :refused(e) })
}

// The lab only learns of answers from the standings and tallies that a closing saves.
pub fn an_answer_changes_no_study_view(
  edit state: State,
  id: Str,
  key: AnswerKey,
  other: Answer,
) -> ProofOnly<Bool> fails nothing {
  claim result

  if not state.answers.has(key) { return proof_only(true) }
  before = outcome_for_lab(state, id)
  state.answers.put(key, Private(key.1, other))
  after = outcome_for_lab(state, id)
  proof_only(identical(before, after))
}

// Closing an open study is only refused for who's kept and who's unfinished, and always in the same
// words. `State.has_counted_fairly` says that a closing which goes through had neither reason.
pub fn a_refused_closing_shows_no_vote(edit state: State, tx: Tx, id: Str) -> ProofOnly<Bool>
    fails nothing {
  claim result

  before = copy state
  too_early = error.conflict("more judges have to finish first", code: "too_few_finished")
  closing.close(edit state, tx, id) catch e {
    return proof_only(
      identical(state, before)
        and if before.studies.row(id) is some(study) and study.status is :open {
          e == too_early and needs_more_judges(ballot_box.count(before, id, study).standings)
        }
    )
  }

  proof_only(true)
}

spec fn needs_more_judges(standings: [Standing]) -> Bool {
  standings.count(standing => standing is not :unfinished) < 3
    or (standings.count(standing => standing is :kept) < 3
      and standings.count(standing => standing is :kept | :unfinished) >= 3)
}

fn outcome_of_planning(state: State, color_id: Str) -> Outcome {
  :planned(planning.plan(state, color_id) catch e { return :refused(e) })
}

// These two swap in any answers at all, so not even how many have come in can matter.
pub fn answers_change_no_plan(edit state: State, color_id: Str, other: State) -> ProofOnly<Bool>
    fails nothing {
  claim result

  before = outcome_of_planning(state, color_id)
  state.answers = copy other.answers
  after = outcome_of_planning(state, color_id)
  proof_only(identical(before, after))
}

fn outcome_of_rejudging(edit state: State, tx: Tx, color_id: Str) -> Outcome {
  :rejudged(rejudging.rejudge(edit state, tx, color_id) catch e { return :refused(e) })
}

pub fn answers_change_no_rejudging(
  edit state: State,
  tx: Tx,
  color_id: Str,
  other: State,
) -> ProofOnly<Bool> fails nothing {
  claim result

  var swapped = copy state

  // allow(lost-edit): the copy is only there to be compared.
  swapped.answers = copy other.answers
  before = outcome_of_rejudging(edit state, tx, color_id)
  after = outcome_of_rejudging(edit swapped, tx, color_id)
  proof_only(
    identical(before, after) and every id: Text { state.batches.row(id) == swapped.batches.row(id) }
  )
}
