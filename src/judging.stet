// All that a panelist can see and do. They're shown codes and their own answers, and nothing about
// the cards.
import error
import json { Json }
import server/http { SignedIn }
import server/saved_state { Tx }
import ./ballot_box
import ./paging { Paging }
import ./panel { Answer }
import ./state { State }

pub data SheetSummary { id: Text, is_open: Bool, pairs: Int, answered: Int }
pub data SheetList { sheets: List<SheetSummary>, next: Text? }
pub SheetList is Json

pub fn sheets(state: State, caller: SignedIn<Text>, paging: Paging) -> SheetList {
  rows = state.sheets.all().under(caller.id).reversed()
  page = rows.page(paging.from, paging.limit, ((_, id), row) => (id, row.codes.size))

  // The proof of blindness can't follow these reads in the page's own closure.
  summaries = page.items.map(((id, pairs)) => SheetSummary {
    id,
    is_open: state.is_open(id),
    pairs,
    answered: state.answered(id, caller.id),
  })

  SheetList { sheets: summaries, next: page.next }
}

pub data PairView { code: Text, answer: Answer? }
pub PairView is Json { writes_null = true }

pub data SheetView { id: Text, is_open: Bool, pairs: List<PairView> }
pub SheetView is Json

pub fn sheet(state: State, caller: SignedIn<Text>, id: Str) -> SheetView {
  pairs = error.found(state.sheets.get((caller.id, id))).codes.map(code => {
    stored = state.answers.get((id, caller.id, code)) else return PairView { code, answer: none }
    PairView { code, answer: ballot_box.own_answer(stored, caller) }
  })

  SheetView { id, is_open: state.is_open(id), pairs }
}

pub fn answer(edit state: State, tx: Tx, id: Str, code: Str, given: Answer) {
  // What will be counted is what the judge sent.
  claim if succeeds { ballot_box.said(state, id, tx.user_id, code) == some(given) }

  // No judge is kept from answering a card of theirs.
  claim if has_yet_to_answer(old state, tx.user_id, id, code) { succeeds }

  if not state.is_on_sheet(tx.user_id, id, code) { fail error.not_found() }
  _ = state.open_study(id)
  if not ballot_box.cast(edit state, tx, id, code, given) {
    fail error.conflict("an answer can't be changed", code: "already_answered")
  }
}

spec fn has_yet_to_answer(state: State, judge_id: Str, study_id: Str, code: Str) -> Bool {
  state.sheets.row((judge_id, study_id)) is some(sheet)
    and sheet.codes.has(code)
    and state.studies.row(study_id) is some(study)
    and study.status is :open
    and state.answers.row((study_id, judge_id, code)) is none
}
