// Who may judge a study: seating its panel as it opens, and adding a judge later.
import error
import server/saved_state { Tx }
import ./panel { quorum }
import ./roles { Role }
import ./state { State }
import ./study { Judge, max_judges, Study }

pub fn seat(tx: Tx, names: [Text]) -> List<Judge> {
  claim if succeeds { quorum <= result.size <= max_judges }
  claim if succeeds {
    every at, judge in result {
      every earlier in 0..at { result[earlier].id != judge.id }
    }
  }

  // Whoever is named is seated, and is a panelist.
  claim if succeeds {
    result.size == names.size and every at, judge in result {
      tx.members.by_name(names[at]) is some(named)
        and named.id == judge.id
        and named.role == Role.panelist.rank
    }
  }

  error.check(quorum <= names.size <= max_judges, "a panel has {quorum} to {max_judges} judges")

  var judges = List<Judge>()
  for at, name in names {
    member = tx.members.by_name(name) else fail error.bad_request("panel[{at}] hasn't joined")
    error.check(member.role == Role.panelist.rank, "panel[{at}] is in the lab, and sees the codes")
    error.check(not judges.any(judge => judge.id == member.id), "panel[{at}] is listed twice")
    judges.push(Judge { id: member.id, name: member.name })
  }

  judges
}

pub fn seat_late(edit state: State, tx: Tx, study_id: Str, name: Str) {
  // Whoever is named comes last, and their sheet has the study's codes and no others.
  claim if succeeds {
    tx.members.by_name(name) is some(named)
      and (old state).studies.row(study_id) is some(was)
      and state.studies.row(study_id)
        == some(Study { ..was, panel: was.panel + [Judge { id: named.id, name: named.name }] })
      and state.sheets.row((named.id, study_id)) is some(sheet)
      and every code: Text { sheet.codes.has(code) == was.has_code(code) }
  }

  // Nothing else changes.
  claim identical(state, State { ..old state, studies: state.studies, sheets: state.sheets })
  claim state.studies.differs_only_at((old state).studies, study_id)
  claim if tx.members.by_name(name) is some(named) {
    state.sheets.differs_only_at((old state).sheets, (named.id, study_id))
  }

  // Nobody else is seated, and nobody else is refused.
  claim succeeds
    == (tx.members.by_name(name) is some(named)
      and named.role == Role.panelist.rank
      and ((old state).left_lab.row(named.id) is not some(left) or left <= study_id)
      and (old state).studies.row(study_id) is some(was)
      and was.status is :open
      and was.panel.size < 100
      and was.panel.all(judge => judge.id != named.id))

  var study = state.open_study(study_id)
  member = tx.members.by_name(name) else fail error.bad_request("nobody of that name has joined")
  error.check(member.role == Role.panelist.rank, "they're in the lab, and see the codes")
  error.check(
    not state.has_left_lab_since(member.id, study_id),
    "they were in the lab while this study was open, and could see the codes",
  )

  if study.has_judge(member.id) {
    fail error.conflict("they're already on the panel", code: "on_panel")
  }

  if study.panel.size >= max_judges {
    fail error.conflict("a panel has at most {max_judges} judges", code: "too_many")
  }

  state.sheets.insert((member.id, study_id), study.new_sheet())
  study.panel.push(Judge { id: member.id, name: member.name })
  state.studies.put(study_id, study)
}
