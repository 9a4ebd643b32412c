// Checks of every route at once. The scenes about each subject are in scenes/.
import server/access_test { Customer }
import server/request_search
import server/scenarios { as_user }
import ./scenes/server { with_server }
import ./scenes/steps { admit, change_password, fill_in, invite, log_in, set_role, set_up }

// A customer here is one panelist, on panels of their own. The set-up passes through every state of
// a study, and leaves one that can be closed but has a card still to answer. The latest version
// would pass a referred batch that's in that study, and one that isn't.
fn set_up_panelist(name: Str) -> Customer {
  var scene = set_up([name, "{name}-second", "{name}-third", "{name}-fourth"])
  changed = change_password(scene.judges[0], "{name} password", "{name} password")
  scene.judges[0] = as_user(name).with_login(changed)
  _ = set_role(scene.lab, name, "panelist")
  _ = scene.cancel(scene.open(["79 0 80"]))
  _ = scene.agree(scene.open(["79 0 80"]), "y")
  referred = ["81 0 80", "80 1 80", "80.5 0 80"].map(reading => scene.submit(reading))
  _ = scene.rejudge()
  _ = scene.agree(scene.open(["81 0 80"]), "y")
  study = scene.review(referred[..2])
  for late in ["{name}-late", "{name}-spare"] { _ = admit(scene.lab, late) }
  _ = scene.add_judge(study, "{name}-late")
  fill_in(scene.judges[0], study, "yn", identical: "yyy")
  for judge in scene.judges[1..] { fill_in(judge, study, "yn") }

  _ = admit(scene.lab, "{name}-clerk")
  _ = set_role(scene.lab, "{name}-clerk", "lab")
  _ = invite(scene.lab, "{name}-invited")
  spare = log_in(name)
  Customer {
    people: [scene.judges[0]],
    staff: [scene.lab],
    staff_only: ["/colors/*", "/studies/*", "/batches/*", "/members/*", "/invitations"],
    leavers: [(spare, spare.new_request("POST", "/logout", ""))],
  }
}

test "each route keeps panelists apart, and out of the lab's data" with scenarios {
  set_time_limit(5m)

  // An invitation's code works for whoever holds it, with no session.
  access_test.run(with_server, set_up_panelist, [:shared_input("POST /join", "code")])
}

test "no sequence of requests breaks a rule" (seed: request_search.Seed) with scenarios {
  set_time_limit(5m)
  request_search.run(with_server, seed, set_up_panelist)
}
