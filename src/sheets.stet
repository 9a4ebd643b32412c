// A panelist's routes. Each only passes its inputs to judging.stet, which is what secrecy.stet
// proves things about, so put any new logic there.
import json { Json }
import server/http { Request, Response, SignedIn }
import server/verbs { Verbs }
import ./judging { SheetList, SheetView }
import ./paging { Paging }
import ./panel { Answer }
import ./state { database }

pub fn add_routes(edit router: http.Router<Text>) {
  router.read("GET /sheets", list)
  router.read("GET /sheets/:id", show)
  router.write("PUT /sheets/:id/pairs/:code", answer)
}

fn list(caller: SignedIn<Text>, request: Request, paging: Paging) -> SheetList {
  database.read(request, state => judging.sheets(state, caller, paging))
}

fn show(caller: SignedIn<Text>, request: Request, id: Str) -> SheetView {
  database.read(request, state => judging.sheet(state, caller, id))
}

data NewAnswer is Json { answer: Answer }

fn answer(
  caller: SignedIn<Text>,
  request: Request,
  id: Str,
  code: Str,
  new: NewAnswer,
) -> Response {
  database.write(request, caller, (state, tx) => {
    judging.answer(edit state, tx, id, code, new.answer)
    http.empty(204)
  })
}
