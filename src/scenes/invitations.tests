// Inviting people, and joining.
import tasks
import server/scenarios {
  Reply, anonymous, as_user, checkpoint, count_writes_containing, move_clock, power_loss, start,
  stored_rows,
}
import ./server { with_old_server, with_server }
import ./steps {
  invite, join, log_in, set_role, set_up, sheet_path, sign_up, study_body, try_log_in,
}

test "only the head invites, and only a name that could join" with scenarios {
  with_server(() => {
    (head, lee, ann) = (log_in("head"), sign_up("lee"), sign_up("ann"))
    _ = set_role(head, "lee", "lab")
    for member in [lee, ann] { expect invite(member, "cy").status() == 403 }
    expect invite(anonymous(), "cy").status() == 401
    for name in ["ann", "ANN", "head"] { expect invite(head, name).status() == 409 }
    for name in ["", " cy", "a/b", "c".repeat(65)] { expect invite(head, name).status() == 400 }

    invited = invite(head, "cy")
    expect invited.status() == 201 and invited.text_at("name") == "cy"
  })
}

test "an invitation's code is shown once, and is never saved or logged" with scenarios {
  with_server(() => {
    head = log_in("head").with_header("Idempotency-Key", "first try")
    since = checkpoint()
    code = invite(head, "ann").text_at("code")
    expect code.size >= 32

    again = invite(head, "ann")
    expect again.status() == 409 and not again.contains(code)
    expect count_writes_containing(code) == 0
    since.check_places_reached([("the code", code)], "the code: nowhere")
  })
}

test "someone who's invited can't be seated or given a role until they join" with scenarios {
  with_server(() => {
    scene = set_up(["ann", "cy"])
    (first, second) = (invite(scene.lab, "bo"), invite(scene.lab, "bo"))
    study = study_body(["79 0 80"], ["ann", "bo", "cy"])
    expect scene.lab.post("{scene.color}/studies", study).status() == 400
    expect set_role(scene.lab, "bo", "lab").status() == 404

    start([])
    expect join(first, "bo password").status() == 403
    bo = as_user("bo").with_login(join(second, "bo password"))
    expect set_role(scene.lab, "bo", "lab").status() == 204
    expect bo.get("/colors").status() == 200 and invite(bo, "dee").status() == 403
  })
}

test "a code lets its name join once, and a refused password doesn't use it up" with scenarios {
  name = each("ann", "zoe\u{308}")
  with_server(() => {
    scene = set_up(["bo", "cy"])
    invited = invite(scene.lab, name)
    expect join(invited, "x").status() == 400

    joined = join(invited, "a good password")
    expect joined.status() == 200 and joined.text_at("name") == name and joined.int_at("role") == 0
    study = scene.lab.post("{scene.color}/studies", study_body(["79 0 80"], [name, "bo", "cy"]))
    expect as_user("ann").with_login(joined).get(sheet_path(study)).status() == 200

    expect join(invited, "another password").status() == 403
    expect try_log_in(name, "another password").status() == 401
    expect try_log_in(name, "a good password").status() == 200
    expect invite(scene.lab, name).status() == 409
  })
}

test "someone who's invited by their email address can be seated and given a role" with scenarios {
  with_server(() => {
    scene = set_up(["ann@example.com", "bo", "cy"])
    expect invite(scene.lab, "ann@example.com").status() == 409
    expect set_role(scene.lab, "ann@example.com", "panelist").status() == 204
    expect scene.open(["79 0 80"]).status() == 201
  })
}

test "accounts from before invitations stay, and their names can't be invited" with scenarios {
  with_old_server(() => {
    expect log_in("ann").get("/sheets").int_at("sheets.size") == 1
    for name in ["ann", "dee@example.com"] { expect invite(log_in("pat"), name).status() == 409 }
  })
}

test "no other code works, and a code doesn't choose another name" with scenarios {
  with_server(() => {
    code = invite(log_in("head"), "ann").text_at("code")
    for guess in ["", "ann", code[1..], "{code}0"] {
      expect anonymous().post("/join", "code={guess}&password=ann+password", :form).status() == 403
    }

    joined = anonymous().post("/join", "code={code}&name=head&password=ann+password", :form)
    expect joined.text_at("name") == "ann"
  })
}

test "a code works for seven days" with scenarios {
  with_server(() => {
    (ann, bo) = (invite(log_in("head"), "ann"), invite(log_in("head"), "bo"))
    move_clock(24h * 7 - 1s)
    expect join(ann, "ann password").status() == 200
    move_clock(1s)
    expect join(bo, "bo password").status() == 403
    expect join(invite(log_in("head"), "bo"), "bo password").status() == 200
  })
}

test "when a code is sent twice as its name is invited again, one of the three works"
    with scenarios {
  with_server(() => {
    head = log_in("head")
    invited = invite(head, "ann")
    replies = simulate(only: [], () => {
      tasks.map_index(3, i => if i == 2 {
        invite(head, "ann")
      } else {
        join(invited, "racing password {i}")
      })
    })

    expect replies.count(reply => reply.status() is 200 | 201) == 1
    expect replies.count(reply => reply.status() is 403 | 409) == 2
    for i in 0..2 {
      expect (try_log_in("ann", "racing password {i}").status() == 200)
        == (replies[i].status() == 200)
    }

    if replies[2].status() == 201 { expect join(replies[2], "ann password").status() == 200 }
  })
}

test "whatever fails, a join either makes the account or leaves the code" with scenarios {
  set_time_limit(5m)
  with_server(() => {
    invited = invite(log_in("head"), "ann")
    reply = simulate(() => join(invited, "ann password"))
    has_joined = try_log_in("ann", "ann password").status() == 200
    if reply.end is :status(200) { expect has_joined }
    expect join(invited, "another password").status() == if has_joined { 403 } else { 200 }
  })
}

test "someone in the lab can't add an account to judge from" with scenarios {
  with_server(() => {
    (head, lee) = (log_in("head"), sign_up("lee"))
    _ = set_role(head, "lee", "lab")

    second = `{"name":"lee2","password":"a long password"}`
    expect anonymous().post("/join", second).status() == 400
    expect lee.post("/invitations", `{"name":"lee2"}`).status() == 403
    expect anonymous().post("/login", second).status() == 401
  })
}

// The first two are the same name, and so are the next two. The last two differ.
const spellings: List<Str> = ["ann", "ANN", "Zo\u{eb}", "zoe\u{308}", "Strauß", "Strauss"]
const person_spelled = [0, 0, 1, 1, 2, 3]

type Spelling = Int where 0 <= it < 6
type Move = invite(Spelling) | join(code: u8) | join_badly(code: u8) | wait_four_days | restart
type Moves = List<Move> where it.size <= 14

data Issued { reply: Reply, person: Int, days_old: Int = 0, has_ended: Bool = false }

fn Issued.is_live(self) -> Bool { not @has_ended and @days_old < 7 }

test "whatever happens, an account only comes from its name's latest invitation, once and in time" (
  moves: Moves,
) with scenarios {
  set_time_limit(5m)
  with_server(() => {
    var issued = List<Issued>(), passwords = Map<Int, Text>()
    for at, move in [Move.invite(0), Move.invite(2)] + moves {
      match move {
        :invite(spelling) => {
          (reply, person) = (invite(log_in("head"), spellings[spelling]), person_spelled[spelling])
          expect reply.status() == if passwords.has(person) { 409 } else { 201 }
          if passwords.has(person) { continue }
          for edit each in issued {
            if each.person == person { each.has_ended = true }
          }

          issued.push(Issued { reply, person })
        }
        :join(code) => {
          edit used = issued[code % issued.size]
          is_live = used.is_live()
          reply = join(used.reply, "password number {at}")
          expect reply.status() == if is_live { 200 } else { 403 }
          if not is_live { continue }
          expect reply.text_at("name") == used.reply.text_at("name")
          used.has_ended = true
          passwords[used.person] = "password number {at}"
        }
        :join_badly(code) => {
          used = issued[code % issued.size]
          expect join(used.reply, "x").status() == if used.is_live() { 400 } else { 403 }
        }
        :wait_four_days => {
          move_clock(24h * 4)
          for edit each in issued { each.days_old += 4 }
        }
        :restart => {
          power_loss()
          start([])
        }
      }
    }

    expect stored_rows("kit_people").size == 1 + passwords.size
    for spelling, person in person_spelled {
      password = passwords.get(person) else continue
      expect try_log_in(spellings[spelling], password).status() == 200
    }
  })
}
