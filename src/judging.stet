// All that a panelist can see and do. They're shown codes and their own answers, and nothing about
// the cards.
import error
import json { Json }
import server/http { SignedIn }
import server/saved_state { Tx }
import ./ballot_box
import ./paging { Paging }
import ./panel { Answer }
import ./state { State }

pub data SheetSummary { id: Text, is_open: Bool, pairs: Int, answered: Int }
pub data SheetList { sheets: List<SheetSummary>, next: Text? }
pub SheetList is Json

pub fn sheets(state: State, caller: SignedIn<Text>, paging: Paging) -> SheetList {
  rows = state.sheets.all().under(caller.id).reversed()
  page = rows.page(paging.from, paging.limit, ((_, id), row) => (id, row.codes.size))

  // The proof of blindness can't follow these reads in the page's own closure.
  summaries = page.items.map(((id, pairs)) => SheetSummary {
    id,
    is_open: state.is_open(id),
    pairs,
    answered: state.answered(id, caller.id),
  })

  SheetList { sheets: summaries, next: page.next }
}

pub data PairView { code: Text, answer: Answer? }
pub PairView is Json { writes_null = true }

pub data SheetView { id: Text, is_open: Bool, pairs: List<PairView> }
pub SheetView is Json

pub fn sheet(state: State, caller: SignedIn<Text>, id: Str) -> SheetView {
  pairs = error.found(state.sheets.get((caller.id, id))).codes.map(code => {
    stored = state.answers.get((id, caller.id, code)) else return PairView { code, answer: none }
    PairView { code, answer: ballot_box.own_answer(stored, caller) }
  })

  SheetView { id, is_open: state.is_open(id), pairs }
}

pub fn answer(edit state: State, tx: Tx, id: Str, code: Str, given: Answer) {
  if not state.is_on_sheet(tx.user_id, id, code) { fail error.not_found() }
  _ = state.open_study(id)
  if not ballot_box.cast(edit state, tx, id, code, given) {
    fail error.conflict("an answer can't be changed", code: "already_answered")
  }
}
