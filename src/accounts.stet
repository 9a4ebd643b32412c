// Joining, and logging in and out.
import server/account
import server/http { Anyone, NoLimit, Request, Response, SignedIn }
import server/members
import server/saved_state { Draft }
import server/verbs { Verbs }
import ./invitations
import ./state { database }

pub fn add_routes(edit router: http.Router<Text>) {
  router.write("POST /logout", log_out)

  // These hash a password, so they get a longer time limit.
  router.with(members.slow, group => {
    group.write("POST /join", join)
    group.write("POST /login", log_in)
  })
}

// server/members limits the rate of these two itself.
fn join(_: Anyone<NoLimit>, request: Request) -> Response {
  claim if succeeds { invitations.use_up returned _ }

  code = account.text_in(request, "code")
  name = invitations.name_for(database.state(), code, Clock.now())
  login = members.Login(name, account.password_in(request))
  members.sign_up_and_log_in(request, login, database, (Draft { state, tx }, member) => {
    // The code may have been replaced while the password was hashed.
    invitations.use_up(edit state, tx, code, member.name)
    state.joined.insert(member.id, tx.new_id())

    // Nobody can be looked up by an email address until it's confirmed, which the head has done.
    if member.unconfirmed {
      members.confirm_address(edit tx, member.id, member.name, members.allowed_by_app(), database)
    }

    members.Member { ..member.to_member(), unconfirmed: false }.to_response()
  })
}

fn log_in(_: Anyone<NoLimit>, request: Request) -> Response {
  members.log_in_by_name(request, database)
}

fn log_out(caller: SignedIn<Text>, request: Request) -> Response {
  members.log_out(request, caller, database)
}
