// The lab's routes for running a study.
import error
import json { Json }
import server/http { Created, Reply, Request, Response, Staff }
import server/saved_state { Tx }
import server/verbs { Verbs }
import ./closing
import ./paging { Paging }
import ./panel { quorum }
import ./planning { Plan }
import ./roles { Role }
import ./state { database, is_referred, State }
import ./study { Entry, Judge, max_judges, max_trials, new_study, Sample, Study }
import ./study_view { StudyView }

pub fn add_routes(edit router: http.Router<Text>) {
  router.read("GET /colors/:id/plan", show_plan)
  router.write("POST /colors/:id/studies", open)
  router.read("GET /colors/:id/studies", list)
  router.read("GET /studies/:id", show)
  router.write("POST /studies/:id/panel", add_judge)
  router.write("POST /studies/:id/close", close)
  router.write("POST /studies/:id/cancel", cancel)
}

fn show_plan(_: Staff<Text>, request: Request, id: Str) -> Plan {
  database.read(request, state => planning.plan(state, id))
}

// Each closing fits all of a color's trials again, and other writers wait for it.
const max_trials_per_color = 10_000

data NewStudy is Json { trials: List<Sample> = [], batches: List<Text> = [], panel: List<Text> }

fn open(caller: Staff<Text>, request: Request, id: Str, new: NewStudy) -> Response {
  database.write(request, caller, (state, tx) => {
    color = error.found(state.colors.get(id))
    count = new.trials.size + new.batches.size
    error.check(1 <= count <= max_trials, "a study has 1 to {max_trials} trials and batches")
    error.check(
      new.trials.all(sample => sample.measured != color.standard),
      "a trial has to differ from the standard",
    )

    if state.findings(id).size + count > max_trials_per_color {
      fail error.conflict("a color has at most {max_trials_per_color} trials", code: "too_many")
    }

    entries = new.trials.map(sample => Entry { sample }) + referred(state, id, new.batches)
    study = new_study(id, entries, seat(tx, new.panel))
    study_id = tx.new_id()
    begin(edit state, study_id, study)
    Created(study_view.of(state, study_id)).respond()
  })
}

fn begin(edit state: State, study_id: Str, study: Study) {
  proved require study.has_each_batch_once() and state.has_referred_batches(study)

  claim if succeeds and (old state).has_one_open_study_each() { state.has_one_open_study_each() }
  claim if succeeds and (old state).views_only_referrals() { state.views_only_referrals() }

  // The study is new, and the only sheets that change are new ones for it.
  claim if succeeds {
    (old state).studies.row(study_id) is none and state.studies.row(study_id) == some(study)
  }

  claim every key: (Text, Text) {
    identical(state.sheets.row(key), (old state).sheets.row(key))
      or (key.1 == study_id and (old state).sheets.row(key) is none)
  }

  if state.studies.count_by(it => it.open_color, study.color) > 0 {
    fail error.conflict("this color already has an open study", code: "study_open")
  }

  for judge in study.panel { state.sheets.insert((judge.id, study_id), study.new_sheet()) }
  state.studies.insert(study_id, study)
}

fn referred(state: State, color_id: Str, batch_ids: [Text]) -> List<Entry> {
  claim if succeeds {
    result.size == batch_ids.size and every at, entry in result {
      entry.batch == some(batch_ids[at])
        and is_referred(state.batches.row(batch_ids[at]), color_id, entry.sample)
        and every earlier in 0..at { batch_ids[earlier] != batch_ids[at] }
    }
  }

  var entries = List<Entry>()
  for at, id in batch_ids {
    batch = state.batches.get(id) else fail error.bad_request("batches[{at}] wasn't found")
    error.check(batch.color == color_id, "batches[{at}] is of another color")
    error.check(not batch_ids[..at].has(id), "batches[{at}] is listed twice")
    if batch.verdict.reason.outcome is not :referred {
      fail error.conflict("batches[{at}] has already been decided", code: "not_referred")
    }

    entries.push(Entry { sample: batch.sample, batch: id })
  }

  entries
}

fn seat(tx: Tx, names: [Text]) -> List<Judge> {
  claim if succeeds { quorum <= result.size <= max_judges }
  claim if succeeds {
    every at, judge in result {
      every earlier in 0..at { result[earlier].id != judge.id }
    }
  }

  // Whoever is named is seated, and is a panelist.
  claim if succeeds {
    result.size == names.size and every at, judge in result {
      tx.members.by_name(names[at]) is some(named)
        and named.id == judge.id
        and named.role == Role.panelist.rank
    }
  }

  error.check(quorum <= names.size <= max_judges, "a panel has {quorum} to {max_judges} judges")

  var judges = List<Judge>()
  for at, name in names {
    member = tx.members.by_name(name) else fail error.bad_request("panel[{at}] hasn't joined")
    error.check(member.role == Role.panelist.rank, "panel[{at}] is in the lab, and sees the codes")
    error.check(not judges.any(judge => judge.id == member.id), "panel[{at}] is listed twice")
    judges.push(Judge { id: member.id, name: member.name })
  }

  judges
}

data StudySummary is Json { id: Text, status: Text }
data StudyList is Json { studies: List<StudySummary>, next: Text? }

fn list(_: Staff<Text>, request: Request, id: Str, paging: Paging) -> StudyList {
  database.read(request, state => {
    _ = error.found(state.colors.get(id))
    rows = state.studies.all_with_key(it => it.color, id)
    page = rows.page(paging.from, paging.limit, (study_id, study) => {
      StudySummary { id: study_id, status: study.status.word() }
    })

    StudyList { studies: page.items, next: page.next }
  })
}

fn show(_: Staff<Text>, request: Request, id: Str) -> StudyView {
  database.read(request, state => study_view.of(state, id))
}

data NewJudge is Json { name: Text }

fn add_judge(caller: Staff<Text>, request: Request, id: Str, new: NewJudge) -> Response {
  database.write(request, caller, (state, tx) => {
    seat_late(edit state, tx, id, new.name)
    http.json_of(200, study_view.of(state, id))
  })
}

fn seat_late(edit state: State, tx: Tx, study_id: Str, name: Str) {
  // Whoever is named comes last, and their sheet has the study's codes and no others.
  claim if succeeds {
    tx.members.by_name(name) is some(named)
      and (old state).studies.row(study_id) is some(was)
      and state.studies.row(study_id)
        == some(Study { ..was, panel: was.panel + [Judge { id: named.id, name: named.name }] })
      and state.sheets.row((named.id, study_id)) is some(sheet)
      and every code: Text { sheet.codes.has(code) == was.has_code(code) }
  }

  // Nothing else changes.
  claim identical(state, State { ..old state, studies: state.studies, sheets: state.sheets })
  claim state.studies.differs_only_at((old state).studies, study_id)
  claim if tx.members.by_name(name) is some(named) {
    state.sheets.differs_only_at((old state).sheets, (named.id, study_id))
  }

  // Nobody else is seated, and nobody else is refused.
  claim succeeds
    == (tx.members.by_name(name) is some(named)
      and named.role == Role.panelist.rank
      and ((old state).left_lab.row(named.id) is not some(left) or left <= study_id)
      and (old state).studies.row(study_id) is some(was)
      and was.status is :open
      and was.panel.size < 100
      and was.panel.all(judge => judge.id != named.id))

  var study = state.open_study(study_id)
  member = tx.members.by_name(name) else fail error.bad_request("nobody of that name has joined")
  error.check(member.role == Role.panelist.rank, "they're in the lab, and see the codes")
  error.check(
    not state.has_left_lab_since(member.id, study_id),
    "they were in the lab while this study was open, and could see the codes",
  )

  if study.has_judge(member.id) {
    fail error.conflict("they're already on the panel", code: "on_panel")
  }

  if study.panel.size >= max_judges {
    fail error.conflict("a panel has at most {max_judges} judges", code: "too_many")
  }

  state.sheets.insert((member.id, study_id), study.new_sheet())
  study.panel.push(Judge { id: member.id, name: member.name })
  state.studies.put(study_id, study)
}

fn close(caller: Staff<Text>, request: Request, id: Str) -> Response {
  database.write(request, caller, (state, tx) => {
    closing.close(edit state, tx, id)
    http.json_of(200, study_view.of(state, id))
  })
}

fn cancel(caller: Staff<Text>, request: Request, id: Str) -> Response {
  database.write(request, caller, (state, _) => {
    var study = state.open_study(id)
    study.status = :canceled
    state.studies.put(id, study)
    http.json_of(200, study_view.of(state, id))
  })
}
