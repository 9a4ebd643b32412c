// The head's invitations. Each is a code that lets one name join.
import error
import json { Json }
import sha256
import server/auth
import server/http { Request, Response, Staff }
import server/members
import server/saved_state { Tx }
import server/verbs { Verbs }
import ./roles { Role }
import ./state { database, Invitation, State }

pub fn add_routes(edit router: http.Router<Text>) { router.write("POST /invitations", invite) }

const lifetime = 24h * 7

data Invitee is Json { name: Text }

fn invite(caller: Staff<Text>, request: Request, invitee: Invitee) -> Response {
  code = auth.new_token()
  response = database.write(request, caller, (state, tx) => {
    if tx.role < Role.head.rank { fail error.forbidden("only the head of the lab invites") }
    make_way(edit state, tx, invitee.name)
    state.invitations.insert(code.hash, Invitation { name: invitee.name, ends: tx.now + lifetime })
    http.json_of(201, invitee)
  })

  response.with_token("code", code)
}

// Removes the name's earlier invitation, and any that have run out. Fails as joining would, with
// 400 for a bad name or 409 for a member's.
fn make_way(edit state: State, tx: Tx, name: Str) {
  var trial = copy tx

  // allow(lost-edit): only adding the account shows if the name is allowed, and which are the same.
  invitee = members.add_account(edit trial, name, members.no_password(), database)
  for (code_hash, earlier) in state.invitations.all().to_list() {
    is_same_name = trial.members.any_by_name(earlier.name)?.id == some(invitee.id)
    if is_same_name or earlier.ends <= tx.now { state.invitations.remove(code_hash) }
  }
}

// The name that this code lets join.
pub fn name_for(state: State, code: Str, now: Moment) -> Text {
  claim succeeds == (state.invitations.row(sha256.sha256(code)) is some(live) and now < live.ends)
  claim if succeeds {
    state.invitations.row(sha256.sha256(code))?.name == some(result)
  }

  if state.invitations.get(sha256.sha256(code)) is some(invitation) and now < invitation.ends {
    return invitation.name
  }

  fail error.forbidden("the code is wrong, or has ended", code: "bad_code")
}

// Fails unless the code lets this name join now.
pub fn use_up(edit state: State, tx: Tx, code: Str, name: Str) {
  claim if succeeds {
    (old state).invitations.row(sha256.sha256(code)) is some(invitation)
      and invitation.name == name
      and tx.now < invitation.ends
      and state.invitations.row(sha256.sha256(code)) is none
  }

  if name_for(state, code, tx.now) != name { panic("a code is only ever for one name") }
  state.invitations.remove(sha256.sha256(code))
}
