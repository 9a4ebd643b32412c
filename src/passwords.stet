// Changing a password.
import error
import unicode
import server/account
import server/http { Request, Response, SignedIn }
import server/members
import server/verbs { Verbs }
import ./state { database }

pub fn add_routes(edit router: http.Router<Text>) {
  // This hashes a password, so it gets a longer time limit.
  router.with(members.slow, group => group.write("POST /password", change_password))
}

fn change_password(caller: SignedIn<Text>, request: Request) -> Response {
  old_password = account.password_in(request, "old_password")
  new_password = account.password_in(request, "new_password")
  members.new_password(request, caller, old_password, new_password, database, (_, member) => {
    if is_own_name(request, member.name) {
      fail error.bad_request("the password can't be your name", code: "bad_password")
    }

    member.to_response()
  })
}

// server/members only applies this rule of its own to joining, and doesn't export it.
// scenes/passwords.tests compares the two.
fn is_own_name(request: Request, name: Str) -> Bool {
  // A password can't be read as text if it has a NUL, and no name has one.
  password = account.text_in(request, "new_password") catch _ { return false }
  plain_spelling(password) == plain_spelling(name)
}

// This is looser than the rule for which names are the same. `fold_full` would be looser still.
fn plain_spelling(text: Str) -> Text {
  folded = unicode.fold_simple(unicode.nfc(unicode.trim(text)))
  folded.replace("ß", "ss").replace("ı", "i").replace("İ", "i")
}
