// The store's rules about colors, and about a study's cards, panel and answers.
part of state

fn apply_study_rules(before: State, after: State, edit tx: Tx) {
  kept_colors_are_fixed = tx.keeps_rule(
    "only the lab adds a color, and its standard never changes",
    colors_are_fixed(before, after, tx),
  )
  proved require kept_colors_are_fixed

  kept_studies_grow_or_end = tx.keeps_rule(
    "only the lab opens a study, and all it can do then is add judges or end it",
    studies_grow_or_end(before, after, tx),
  )
  proved require kept_studies_grow_or_end

  kept_sheets_are_fixed = tx.keeps_rule(
    "a sheet is made as its judge is seated, and never changes",
    sheets_are_fixed(before, after),
  )
  proved require kept_sheets_are_fixed

  kept_answers_are_own = tx.keeps_rule(
    "a judge answers their own cards, once, in an open study",
    answers_are_own(before, after, tx),
  )
  proved require kept_answers_are_own
}

fn colors_are_fixed(before: State, after: State, tx: Tx) -> Bool {
  after.colors.all_changes(before.colors, (_, was, _) => is_by_lab(tx) and was is none)
}

fn studies_grow_or_end(before: State, after: State, tx: Tx) -> Bool {
  after.studies.all_changes(before.studies, (_, was, now) => {
    if not is_by_lab(tx) { return false }
    study = now else return false
    earlier = was else return after.colors.has(study.color)
    if study.status is not :open { return Study { ..study, status: :open } == earlier }
    Study { ..study, panel: study.panel.first_items(earlier.panel.size) } == earlier
  })
}

fn sheets_are_fixed(before: State, after: State) -> Bool {
  after.sheets.all_changes(before.sheets, ((judge_id, study_id), was, _) => {
    is_added = after.is_seated(judge_id, study_id) and not before.is_seated(judge_id, study_id)
    was is none and after.studies.has(study_id) and (not before.studies.has(study_id) or is_added)
  })
}

fn State.is_seated(self, judge_id: Str, study_id: Str) -> Bool {
  @studies.get(study_id) is some(study) and study.has_judge(judge_id)
}

fn answers_are_own(before: State, after: State, tx: Tx) -> Bool {
  after.answers.all_changes(before.answers, ((study_id, judge_id, code), was, now) => {
    // This reads the rows for itself, and not by the route's `is_on_sheet`.
    stored = now else return false
    sheet = before.sheets.get((judge_id, study_id)) else return false
    study = before.studies.get(study_id) else return false
    was is none
      and judge_id == tx.user_id
      and stored.owner == tx.user_id
      and sheet.codes.has(code)
      and study.status is :open
  })
}
