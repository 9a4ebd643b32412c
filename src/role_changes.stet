// Moving members into the lab, and out of it.
import error
import json { Json }
import server/http { Request, Response, Staff }
import server/members { Member, Permission }
import server/saved_state { Tx }
import server/verbs { Verbs }
import ./roles { Role }
import ./state { database, State }

pub fn add_routes(edit router: http.Router<Text>) {
  router.write("PUT /members/:name/role", set_role)
}

data NewRole is Json { role: Role }

fn set_role(caller: Staff<Text>, request: Request, name: Str, new: NewRole) -> Response {
  claim before members.set_role(_, _, _, _, _) { caller.role > Role.lab.rank }
  claim if succeeds { caller.role >= Role.head.rank }

  if caller.role < Role.head.rank { fail error.forbidden("only the head of the lab sets roles") }
  error.check(new.role is not :head, "the role must be panelist or lab")
  permission = members.as_staff(caller)
  database.write(request, caller, (state, tx) => {
    member = error.found(tx.members.by_name(name))

    // The lab can see what's behind each code.
    if new.role is :lab and state.is_judging(member.id) {
      fail error.conflict("they're on the panel of an open study", code: "on_panel")
    }

    give_role(edit state, edit tx, member, new.role, permission)
    http.empty(204)
  })
}

// Someone who leaves the lab takes with them what they've seen of the open studies.
pub fn give_role(
  edit state: State,
  edit tx: Tx,
  member: Member,
  role: Role,
  permission: Permission,
) {
  claim if succeeds and member.role > Role.panelist.rank and role is :panelist {
    any Tx.new_id(_) returned now { state.left_lab.row(member.id) == some(now) }
  }

  members.set_role(edit tx, member.id, role.rank, permission, database)
  if member.role != Role.panelist.rank and role is :panelist {
    state.left_lab.put(member.id, tx.new_id())
  }
}
