// Adding the head of the lab as the server starts, in place of any earlier one.
import server/members
import server/saved_state { Draft, Tx }
import ./role_changes { give_role }
import ./roles { Role }
import ./state { database, State }

// Adds the head that the settings name, unless that name is a member's or was used before.
pub fn add_head() {
  members.add_admin_from_env_with(
    "HEAD_NAME",
    "HEAD_PASSWORD",
    database,
    role: Role.head.rank,
    (Draft { state, tx }, head) => {
      state.joined.insert(head.id, tx.new_id())
      hand_over(edit state, edit tx, head.id)
    },
  )
}

// An earlier head may have kept codes for themselves, so the invitations go too.
fn hand_over(edit state: State, edit tx: Tx, head_id: Str) {
  claim before members.set_role(_, id, role, _, _) { id != head_id and role == Role.panelist.rank }
  claim if succeeds {
    every code_hash: [u8; 32] { state.invitations.row(code_hash) is none }
  }

  for member in tx.members.list().items {
    if member.role < Role.head.rank or member.id == head_id { continue }
    give_role(edit state, edit tx, member, :panelist, members.allowed_by_app())
  }

  state.invitations.clear()
}
