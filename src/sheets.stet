// A panelist's routes. They show codes and the caller's own answers, and nothing about the cards.
import error
import json { Json }
import server/http { Request, Response, SignedIn }
import server/verbs { Verbs }
import ./ballot_box
import ./paging { Paging }
import ./panel { Answer }
import ./state { database }

pub fn add_routes(edit router: http.Router<Text>) {
  router.read("GET /sheets", list)
  router.read("GET /sheets/:id", show)
  router.write("PUT /sheets/:id/pairs/:code", answer)
}

data SheetSummary is Json { id: Text, is_open: Bool, pairs: Int, answered: Int }
data SheetList is Json { sheets: List<SheetSummary>, next: Text? }

fn list(caller: SignedIn<Text>, request: Request, paging: Paging) -> SheetList {
  database.read(request, state => {
    rows = state.sheets.all().under(caller.id).reversed()
    page = rows.page(paging.from, paging.limit, ((_, id), sheet) => SheetSummary {
      id,
      is_open: state.is_open(id),
      pairs: sheet.codes.size,
      answered: state.answered(id, caller.id),
    })

    SheetList { sheets: page.items, next: page.next }
  })
}

data PairView { code: Text, answer: Answer? }
PairView is Json { writes_null = true }

data SheetView is Json { id: Text, is_open: Bool, pairs: List<PairView> }

fn show(caller: SignedIn<Text>, request: Request, id: Str) -> SheetView {
  database.read(request, state => {
    sheet = error.found(state.sheets.get((caller.id, id)))
    pairs = sheet.codes.map(code => {
      stored = state.answers.get((id, caller.id, code)) else return PairView { code, answer: none }
      PairView { code, answer: ballot_box.own_answer(stored, caller) }
    })

    SheetView { id, is_open: state.is_open(id), pairs }
  })
}

data NewAnswer is Json { answer: Answer }

fn answer(
  caller: SignedIn<Text>,
  request: Request,
  id: Str,
  code: Str,
  new: NewAnswer,
) -> Response {
  database.write(request, caller, (state, tx) => {
    if not state.is_on_sheet(tx.user_id, id, code) { fail error.not_found() }
    _ = state.open_study(id)
    if not ballot_box.cast(edit state, tx, id, code, new.answer) {
      fail error.conflict("an answer can't be changed", code: "already_answered")
    }

    http.empty(204)
  })
}
