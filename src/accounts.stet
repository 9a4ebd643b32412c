// Joining, logging in and out, passwords, and who is in the lab or heads it.
import error
import json { Json }
import unicode
import server/account
import server/http { Anyone, NoLimit, Request, Response, SignedIn, Staff }
import server/members { Member, Permission }
import server/saved_state { Draft, Tx }
import server/verbs { Verbs }
import ./invitations
import ./paging { Paging }
import ./roles { Role }
import ./state { database, State }

pub fn add_routes(edit router: http.Router<Text>) {
  router.write("POST /logout", log_out)
  router.read("GET /members", list)
  router.write("PUT /members/:name/role", set_role)

  // These hash a password, so they get a longer time limit.
  router.with(members.slow, group => {
    group.write("POST /join", join)
    group.write("POST /login", log_in)
    group.write("POST /password", change_password)
  })
}

// server/members limits the rate of these two itself.
fn join(_: Anyone<NoLimit>, request: Request) -> Response {
  claim if succeeds { invitations.use_up returned _ }

  code = account.text_in(request, "code")
  name = invitations.name_for(database.state(), code, Clock.now())
  login = members.Login(name, account.password_in(request))
  members.sign_up_and_log_in(request, login, database, (Draft { state, tx }, member) => {
    // The code may have been replaced while the password was hashed.
    invitations.use_up(edit state, tx, code, member.name)
    state.joined.insert(member.id, tx.new_id())

    // Nobody can be looked up by an email address until it's confirmed, which the head has done.
    if member.unconfirmed {
      members.confirm_address(edit tx, member.id, member.name, members.allowed_by_app(), database)
    }

    members.Member { ..member.to_member(), unconfirmed: false }.to_response()
  })
}

fn log_in(_: Anyone<NoLimit>, request: Request) -> Response {
  members.log_in_by_name(request, database)
}

fn log_out(caller: SignedIn<Text>, request: Request) -> Response {
  members.log_out(request, caller, database)
}

fn change_password(caller: SignedIn<Text>, request: Request) -> Response {
  old_password = account.password_in(request, "old_password")
  new_password = account.password_in(request, "new_password")
  members.new_password(request, caller, old_password, new_password, database, (_, member) => {
    if is_own_name(request, member.name) {
      fail error.bad_request("the password can't be your name", code: "bad_password")
    }

    member.to_response()
  })
}

// server/members only applies this rule of its own to joining, and doesn't export it. main.tests
// compares the two.
fn is_own_name(request: Request, name: Str) -> Bool {
  // A password can't be read as text if it has a NUL, and no name has one.
  password = account.text_in(request, "new_password") catch _ { return false }
  plain_spelling(password) == plain_spelling(name)
}

// This is looser than the rule for which names are the same. `fold_full` would be looser still.
fn plain_spelling(text: Str) -> Text {
  folded = unicode.fold_simple(unicode.nfc(unicode.trim(text)))
  folded.replace("ß", "ss").replace("ı", "i").replace("İ", "i")
}

data MemberView is Json { name: Text, role: Role }
data MemberList is Json { members: List<MemberView>, next: Text? }

fn list(caller: Staff<Text>, request: Request, query: http.Later<Paging>) -> MemberList {
  claim if succeeds { caller.role >= Role.head.rank }

  if caller.role < Role.head.rank {
    fail error.forbidden("only the head of the lab lists members")
  }

  paging = query.read()

  // The library's order goes by the clock, so it's only kept for those with no record of joining.
  by_clock = database.members().list().items
  everyone =
    database.read(request, state => by_clock.sorted_by(each => state.joined.get(each.id) else ""))

  // As in the other lists, a cursor that isn't this list's gets the first page.
  rest = everyone[(everyone.find_where(each => each.id == paging.from) else 0)..]
  MemberList {
    members: rest.first_items(paging.limit).map(member => view(member)),
    next: rest.get(paging.limit)?.id,
  }
}

fn view(member: Member) -> MemberView {
  role = Role.all.first_where(each => each.rank == member.role) else panic("every rank is a role's")
  MemberView { name: member.name, role }
}

data NewRole is Json { role: Role }

fn set_role(caller: Staff<Text>, request: Request, name: Str, new: NewRole) -> Response {
  claim before members.set_role(_, _, _, _, _) { caller.role > Role.lab.rank }
  claim if succeeds { caller.role >= Role.head.rank }

  if caller.role < Role.head.rank { fail error.forbidden("only the head of the lab sets roles") }
  error.check(new.role is not :head, "the role must be panelist or lab")
  permission = members.as_staff(caller)
  database.write(request, caller, (state, tx) => {
    member = error.found(tx.members.by_name(name))

    // The lab can see what's behind each code.
    if new.role is :lab and state.is_judging(member.id) {
      fail error.conflict("they're on the panel of an open study", code: "on_panel")
    }

    give_role(edit state, edit tx, member, new.role, permission)
    http.empty(204)
  })
}

// Someone who leaves the lab takes with them what they've seen of the open studies.
fn give_role(edit state: State, edit tx: Tx, member: Member, role: Role, permission: Permission) {
  claim if succeeds and member.role > Role.panelist.rank and role is :panelist {
    any Tx.new_id(_) returned now { state.left_lab.row(member.id) == some(now) }
  }

  members.set_role(edit tx, member.id, role.rank, permission, database)
  if member.role != Role.panelist.rank and role is :panelist {
    state.left_lab.put(member.id, tx.new_id())
  }
}

// Adds the head that the settings name, unless that name is a member's or was used before.
pub fn add_head() {
  members.add_admin_from_env_with(
    "HEAD_NAME",
    "HEAD_PASSWORD",
    database,
    role: Role.head.rank,
    (Draft { state, tx }, head) => {
      state.joined.insert(head.id, tx.new_id())
      hand_over(edit state, edit tx, head.id)
    },
  )
}

// An earlier head may have kept codes for themselves, so the invitations go too.
fn hand_over(edit state: State, edit tx: Tx, head_id: Str) {
  claim before members.set_role(_, id, role, _, _) { id != head_id and role == Role.panelist.rank }
  claim if succeeds {
    every code_hash: [u8; 32] { state.invitations.row(code_hash) is none }
  }

  for member in tx.members.list().items {
    if member.role < Role.head.rank or member.id == head_id { continue }
    give_role(edit state, edit tx, member, :panelist, members.allowed_by_app())
  }

  state.invitations.clear()
}
