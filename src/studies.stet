// The lab's routes for running a study.
import error
import json { Json }
import server/http { Created, Reply, Request, Response, Staff }
import server/verbs { Verbs }
import ./closing
import ./opening { NewStudy }
import ./paging { Paging }
import ./planning { Plan }
import ./seating
import ./state { database }
import ./study_view { StudyView }

pub fn add_routes(edit router: http.Router<Text>) {
  router.read("GET /colors/:id/plan", show_plan)
  router.write("POST /colors/:id/studies", open)
  router.read("GET /colors/:id/studies", list)
  router.read("GET /studies/:id", show)
  router.write("POST /studies/:id/panel", add_judge)
  router.write("POST /studies/:id/close", close)
  router.write("POST /studies/:id/cancel", cancel)
}

fn show_plan(_: Staff<Text>, request: Request, id: Str) -> Plan {
  database.read(request, state => planning.plan(state, id))
}

fn open(caller: Staff<Text>, request: Request, id: Str, new: NewStudy) -> Response {
  database.write(request, caller, (state, tx) => {
    study_id = opening.open(edit state, edit tx, id, new)
    Created(study_view.of(state, study_id)).respond()
  })
}

data StudySummary is Json { id: Text, status: Text }
data StudyList is Json { studies: List<StudySummary>, next: Text? }

fn list(_: Staff<Text>, request: Request, id: Str, paging: Paging) -> StudyList {
  database.read(request, state => {
    _ = error.found(state.colors.get(id))
    rows = state.studies.all_with_key(it => it.color, id)
    page = rows.page(paging.from, paging.limit, (study_id, study) => {
      StudySummary { id: study_id, status: study.status.word() }
    })

    StudyList { studies: page.items, next: page.next }
  })
}

fn show(_: Staff<Text>, request: Request, id: Str) -> StudyView {
  database.read(request, state => study_view.of(state, id))
}

data NewJudge is Json { name: Text }

fn add_judge(caller: Staff<Text>, request: Request, id: Str, new: NewJudge) -> Response {
  database.write(request, caller, (state, tx) => {
    seating.seat_late(edit state, tx, id, new.name)
    http.json_of(200, study_view.of(state, id))
  })
}

fn close(caller: Staff<Text>, request: Request, id: Str) -> Response {
  database.write(request, caller, (state, tx) => {
    closing.close(edit state, tx, id)
    http.json_of(200, study_view.of(state, id))
  })
}

fn cancel(caller: Staff<Text>, request: Request, id: Str) -> Response {
  database.write(request, caller, (state, _) => {
    var study = state.open_study(id)
    study.status = :canceled
    state.studies.put(id, study)
    http.json_of(200, study_view.of(state, id))
  })
}
