// Close Enough in Color: turns blind judgments of paint swatches into a tolerance for each color.
// NOTES.md lists the rules that must always hold, and README.md says what checks each one.

import cores
import net
import settings
import system
import server/account
import server/auth
import server/config
import server/http
import server/members
import server/private_rows
import server/saved_state
import ./accounts
import ./ballot_box
import ./batches
import ./closing
import ./colors
import ./handover
import ./invitations
import ./member_list
import ./passwords
import ./rejudging
import ./role_changes
import ./roles { Role }
import ./secrecy
import ./sheets
import ./state { database }
import ./studies
import ./versions

// A saved answer is only read for the judge who gave it, or to be counted.
claim never uses private_rows.read_as except [ballot_box.own_answer, ballot_box.count]

// A count of an open study would show each vote as it came in.
claim never uses ballot_box.count except [closing.close]

// A saved answer can be compared with a guess, so no other code may seal one.
claim never uses private_rows.Private.new except [ballot_box.cast]

// A closing only decides its own batches, and the lab chooses when the others are judged again.
claim never uses rejudging.rejudge except [batches.rejudge]

// Apart from the settings, only `join` adds an account. `make_way` can't keep the one that it
// tries.
claim never uses account.sign_up_with_rules except [accounts.join]
claim never uses members.add_account except [invitations.make_way]
claim never uses members.sign_up_with_identity
claim never uses members.sign_up_as_guest

// Nobody sets a password without giving the old one.
claim never uses members.set_password
claim never uses account.reset_password

// Every change of role goes through `give_role`, so nobody leaves the lab without a record of it.
claim never uses members.set_role except [role_changes.give_role]

// Only one route calls that. Otherwise only a start does, as it adds a new head.
claim never uses role_changes.give_role except [role_changes.set_role, handover.hand_over]
claim never uses handover.hand_over except [handover.add_head]

fn add_routes(edit router: http.Router<Text>) {
  claim before http.Router.adds(_, route, _) {
    route.entry is :staff or is_for_panelists(route.text)
  }

  claim never uses handover.add_head

  accounts.add_routes(edit router)
  passwords.add_routes(edit router)
  invitations.add_routes(edit router)
  member_list.add_routes(edit router)
  role_changes.add_routes(edit router)
  colors.add_routes(edit router)
  studies.add_routes(edit router)
  sheets.add_routes(edit router)
  versions.add_routes(edit router)
  batches.add_routes(edit router)
  router.health("/healthz", () => true)
}

// All that someone outside the lab can call. A new route here needs its proof in secrecy.stet,
// unless it's only about their account.
spec fn is_for_panelists(route: Str) -> Bool {
  route is "POST /join" | "POST /login" | "POST /logout" | "POST /password" | "GET /healthz"
    | "GET /sheets" | "GET /sheets/:id" | "PUT /sheets/:id/pairs/:code"
}

fn sign_in(request: http.SignInRequest) -> auth.SignIn<Text> {
  members.identify_caller(request, database.members())
}

const http_config = http.Config {
  max_body: 262_144,

  // A retry needs the first reply, and judging 10,000 batches again can give one of 6.5 MB.
  max_kept_response: 16 << 20,
  staff_role: Role.lab.rank,
  logged_params: ["id"],
}

fn serve(host: Host, port: net.Port) {
  // A panelist is never taken for `Staff`.
  claim before http.serve(_, _, used, _, _, _, _, _, _, _, _) {
    used.staff_role > Role.panelist.rank
  }

  http.serve(
    host,
    port,
    http_config,
    sign_in,
    http.coded_errors,
    add_routes,
    store: database.upkeep(),
  )
}

fn main() {
  system.private_file_modes()  // so that this machine's other users can't read what it saves
  host = settings.host("HOST") else "127.0.0.1"
  port = settings.port("PORT") else 8080

  // Check the settings first, since opening the data may upgrade it, and that can't be undone.
  http_config.validate(host)
  with saved_state.Store = database.open() {
    handover.add_head()
    cores.each(config.core_count(port), _ => serve(host, port))
  }
}
