// The lab can see what's behind each code, so these rules keep it apart from every open panel.
part of state

fn apply_blindness_rules(before: State, after: State, edit tx: Tx) {
  tx.guard_rule("only a panelist is seated", judges_are_panelists(before, after, tx))
  tx.guard_rule(
    "a judge can't join the lab while their study is open",
    judges_stay_panelists(after, tx),
  )
  tx.guard_rule(
    "nobody is seated who left the lab after the study opened",
    judges_are_blind(before, after),
  )
  tx.guard_rule(
    "leaving the lab is never forgotten, or moved earlier",
    leavings_are_kept(before, after),
  )
}

fn judges_are_panelists(before: State, after: State, tx: Tx) -> Bool {
  after.sheets.all_changes(before.sheets, ((judge_id, _), _, _) => {
    tx.members.get(judge_id)?.role == some(Role.panelist.rank)
  })
}

fn judges_stay_panelists(after: State, tx: Tx) -> Bool {
  tx.members.new_roles().all(new => new.role == Role.panelist.rank or not after.is_judging(new.id))
}

fn judges_are_blind(before: State, after: State) -> Bool {
  after.sheets.all_changes(before.sheets, ((judge_id, study_id), _, _) => {
    // This reads the row for itself, and not by the route's `has_left_lab_since`.
    after.left_lab.get(judge_id) is not some(left) or left <= study_id
  })
}

fn leavings_are_kept(before: State, after: State) -> Bool {
  after.left_lab.all_changes(before.left_lab, (_, was, now) => {
    left = now else return false
    was is not some(earlier) or earlier <= left
  })
}
