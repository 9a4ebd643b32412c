// The store's rules about invitations and joining.
part of state

fn apply_account_rules(before: State, after: State, edit tx: Tx) {
  kept_head_invites =
    tx.keeps_rule("only the head makes or changes an invitation", head_invites(before, after, tx))
  proved require kept_head_invites

  tx.guard_rule("when a member joined never changes", joinings_are_fixed(before, after))
}

fn head_invites(before: State, after: State, tx: Tx) -> Bool {
  after.invitations.all_changes(before.invitations, (_, _, now) => {
    now is none or tx.role >= Role.head.rank
  })
}

fn joinings_are_fixed(before: State, after: State) -> Bool {
  after.joined.all_changes(before.joined, (_, was, _) => was is none)
}
