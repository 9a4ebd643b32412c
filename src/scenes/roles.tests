// Who is in the lab, and who heads it.
import server/scenarios { Reply, TestClient, start, stored_rows }
import ./server { start_with_head, with_old_server, with_server }
import ./steps { all_members, invite, join, log_in, set_role, set_up, sign_up, try_log_in, yellow }

test "only the head says who is in the lab" with scenarios {
  with_server(() => {
    (head, lee, _) = (log_in("head"), sign_up("lee"), sign_up("ann"))
    expect set_role(lee, "lee", "lab").status() == 403
    expect set_role(head, "lee", "lab").status() == 204
    expect lee.post("/colors", yellow).status() == 201
    expect set_role(lee, "ann", "lab").status() == 403

    expect set_role(head, "lee", "head").status() == 400
    expect set_role(head, "head", "lab").status() == 403
    expect set_role(head, "lee", "panelist").status() == 204
    expect lee.get("/colors").status() == 403
  })
}

test "a record is kept of each member who leaves the lab, and of nobody else" with scenarios {
  with_server(() => {
    (head, _) = (log_in("head"), sign_up("lee"))
    for role in ["panelist", "lab", "lab"] { expect set_role(head, "lee", role).status() == 204 }
    expect stored_rows("left_lab").is_empty()
    expect set_role(head, "lee", "panelist").status() == 204
    expect stored_rows("left_lab").size == 1

    start_with_head("pat")
    expect stored_rows("left_lab").size == 2
  })
}

test "a judge can't join the lab until their study has ended" with scenarios {
  with_server(() => {
    scene = set_up(["ann", "bo", "cy"])
    study = scene.open(["79 0 80"])
    expect set_role(scene.lab, "ann", "lab").status() == 409
    _ = scene.cancel(study)
    expect set_role(scene.lab, "ann", "lab").status() == 204
  })
}

// The statuses that someone gets for reading the colors, for inviting, and for setting ann's role.
fn powers(member: TestClient) -> List<Int> {
  [
    member.get("/colors").status(),
    invite(member, "newcomer").status(),
    set_role(member, "ann", "panelist").status(),
  ]
}

test "a new head makes the old one a panelist, and ends their invitations" with scenarios {
  with_server(() => {
    (old_head, ann) = (log_in("head"), sign_up("ann"))
    _ = set_role(old_head, "ann", "lab")
    invited = invite(old_head, "di")

    start_with_head("pat")
    pat = log_in("pat")
    expect powers(old_head) == [403, 403, 403]
    expect join(invited, "di password").status() == 403
    expect powers(ann) == [200, 403, 403]
    expect powers(pat) == [200, 201, 204]

    expect set_role(pat, "head", "lab").status() == 204
    expect powers(old_head) == [200, 403, 403]

    start_with_head("head")
    expect powers(log_in("head")) == [200, 403, 403]
    expect powers(pat) == [200, 201, 204]
  })
}

test "a start that adds no head changes nothing" with scenarios {
  (name, password) = each(("head", "another password"), ("ANN", "another password"), ("pat", "x"))
  with_server(() => {
    (head, ann) = (log_in("head"), sign_up("ann"))
    invited = invite(head, "di")

    start(["HEAD_NAME={name}", "HEAD_PASSWORD={password}"])
    expect try_log_in(name, password).status() == 401
    expect powers(head) == [200, 201, 204] and powers(ann) == [403, 403, 403]
    expect join(invited, "di password").status() == 200
  })
}

test "an invitation neither keeps out a new head of that name, nor opens their account"
    with scenarios {
  with_server(() => {
    invited = invite(log_in("head"), "pat")
    start_with_head("pat")
    expect join(invited, "another password").status() == 403
    expect invite(log_in("pat"), "di").status() == 201
  })
}

test "a new head replaces every one that an older server kept" with scenarios {
  with_old_server(() => {
    old_heads = [log_in("head"), log_in("pat")]
    for each in old_heads { expect powers(each) == [200, 201, 204] }

    start_with_head("sam")
    for each in old_heads { expect powers(each) == [403, 403, 403] }
    expect powers(log_in("sam")) == [200, 201, 204]
  })
}

const staff_names: List<Str> = ["head", "pat", "sam", "lee"]
type Person = Int where 0 <= it < 4
type Turn = start_as_head(Person) | put_in_lab(Person) | invite(Person) | join(Person)
type Turns = List<Turn> where it.size <= 10

test "whatever happens, only the latest head and the lab that heads chose have any power" (
  turns: Turns,
) with scenarios {
  set_time_limit(5m)
  with_server(() => {
    _ = sign_up("ann")
    var head: Person = 0, joined = Set.of([0]), lab = Set<Int>()
    var codes = Map<Int, Reply>(), live = Set<Int>()
    for turn in turns {
      match turn {
        :start_as_head(person) => {
          start_with_head(staff_names[person])
          if joined.add(person) {
            head = person
            live = Set()
          }
        }
        :put_in_lab(person) => if joined.has(person) and person != head {
          _ = set_role(log_in(staff_names[head]), staff_names[person], "lab")
          lab.add(person)
        }
        :invite(person) => if not joined.has(person) {
          codes[person] = invite(log_in(staff_names[head]), staff_names[person])
          live.add(person)
        }
        :join(person) => if codes.get(person) is some(code) {
          is_live = live.has(person) and joined.add(person)
          expect join(code, "{staff_names[person]} password").status()
            == if is_live { 200 } else { 403 }
        }
      }

      for person in joined {
        expect powers(log_in(staff_names[person]))
          == if person == head {
            [200, 201, 204]
          } else {
            [if lab.has(person) { 200 } else { 403 }, 403, 403]
          }
      }

      // The head can find everyone, under the role that their powers just showed.
      var everyone = joined.keys().map(person => {
        role = if person == head { "head" } else if lab.has(person) { "lab" } else { "panelist" }
        "{staff_names[person]} {role}"
      })

      everyone.insert(1, "ann panelist")
      expect all_members(log_in(staff_names[head])) == everyone
      for person in joined {
        if person != head {
          expect log_in(staff_names[person]).get("/members").status() == 403
        }
      }
    }
  })
}
