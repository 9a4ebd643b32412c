// These tests run the real server on a simulated network, disk and clock.
import tasks
import server/access_test { Customer }
import server/request_search
import server/scenarios {
  Reply, TestClient, anonymous, as_user, checkpoint, count_writes_containing, move_clock,
  power_loss, start, stored_rows, write_file,
}
import server/two_worlds
import ./scenes/server { start_with_head, with_old_server, with_server }
import ./scenes/steps {
  Scene, gray_panel, codes_of, listed, change_password, old_gray, sample, admit, answer, batch_path,
  verdict, fill_in, invite, join, try_log_in, ladder, ladder_votes, log_in, set_role, set_up,
  sheet_path, sign_up, study_body, study_path, yellow,
}

test "only the lab enters a color, and its reading has to be in range" with scenarios {
  with_server(() => {
    lab = log_in("head")
    expect lab.post("/colors", yellow).json_at("standard") == `{"l":80.00,"a":0.00,"b":80.00}`
    for lightness in ["100.01", "-1", "80.001", "1e30"] {
      expect lab.post("/colors", yellow.replace(`"l":80`, `"l":` + lightness)).status() == 400
    }

    expect lab.post("/colors", yellow.replace("Cadmium Yellow", " ")).status() == 400
    expect sign_up("ann").post("/colors", yellow).status() == 403
    expect anonymous().post("/colors", yellow).status() == 401
  })
}

test "the lab lists its colors a page at a time" with scenarios {
  with_server(() => {
    lab = log_in("head")
    ids = [0, 1, 2].map(_ => lab.post("/colors", yellow).text_at("id"))
    first = lab.get("/colors?limit=2")
    expect first.int_at("colors.size") == 2
    expect lab.get("/colors?from={first.text_at("next")}").text_at("colors.0.id") == ids[2]
    expect lab.get("/colors/{ids[1]}").text_at("name") == "Cadmium Yellow"
    expect lab.get("/colors/missing").status() == 404
  })
}

test "only the head says who is in the lab" with scenarios {
  with_server(() => {
    (head, lee, _) = (log_in("head"), sign_up("lee"), sign_up("ann"))
    expect set_role(lee, "lee", "lab").status() == 403
    expect set_role(head, "lee", "lab").status() == 204
    expect lee.post("/colors", yellow).status() == 201
    expect set_role(lee, "ann", "lab").status() == 403

    expect set_role(head, "lee", "head").status() == 400
    expect set_role(head, "head", "lab").status() == 403
    expect set_role(head, "lee", "panelist").status() == 204
    expect lee.get("/colors").status() == 403
  })
}

test "a record is kept of each member who leaves the lab, and of nobody else" with scenarios {
  with_server(() => {
    (head, _) = (log_in("head"), sign_up("lee"))
    for role in ["panelist", "lab", "lab"] { expect set_role(head, "lee", role).status() == 204 }
    expect stored_rows("left_lab").is_empty()
    expect set_role(head, "lee", "panelist").status() == 204
    expect stored_rows("left_lab").size == 1

    start_with_head("pat")
    expect stored_rows("left_lab").size == 2
  })
}

test "only the head invites, and only a name that could join" with scenarios {
  with_server(() => {
    (head, lee, ann) = (log_in("head"), sign_up("lee"), sign_up("ann"))
    _ = set_role(head, "lee", "lab")
    for member in [lee, ann] { expect invite(member, "cy").status() == 403 }
    expect invite(anonymous(), "cy").status() == 401
    for name in ["ann", "ANN", "head"] { expect invite(head, name).status() == 409 }
    for name in ["", " cy", "a/b", "c".repeat(65)] { expect invite(head, name).status() == 400 }

    invited = invite(head, "cy")
    expect invited.status() == 201 and invited.text_at("name") == "cy"
  })
}

test "an invitation's code is shown once, and is never saved or logged" with scenarios {
  with_server(() => {
    head = log_in("head").with_header("Idempotency-Key", "first try")
    since = checkpoint()
    code = invite(head, "ann").text_at("code")
    expect code.size >= 32

    again = invite(head, "ann")
    expect again.status() == 409 and not again.contains(code)
    expect count_writes_containing(code) == 0
    since.check_places_reached([("the code", code)], "the code: nowhere")
  })
}

test "someone who's invited can't be seated or given a role until they join" with scenarios {
  with_server(() => {
    scene = set_up(["ann", "cy"])
    (first, second) = (invite(scene.lab, "bo"), invite(scene.lab, "bo"))
    study = study_body(["79 0 80"], ["ann", "bo", "cy"])
    expect scene.lab.post("{scene.color}/studies", study).status() == 400
    expect set_role(scene.lab, "bo", "lab").status() == 404

    start([])
    expect join(first, "bo password").status() == 403
    bo = as_user("bo").with_login(join(second, "bo password"))
    expect set_role(scene.lab, "bo", "lab").status() == 204
    expect bo.get("/colors").status() == 200 and invite(bo, "dee").status() == 403
  })
}

test "a code lets its name join once, and a refused password doesn't use it up" with scenarios {
  name = each("ann", "zoe\u{308}")
  with_server(() => {
    scene = set_up(["bo", "cy"])
    invited = invite(scene.lab, name)
    expect join(invited, "x").status() == 400

    joined = join(invited, "a good password")
    expect joined.status() == 200 and joined.text_at("name") == name and joined.int_at("role") == 0
    study = scene.lab.post("{scene.color}/studies", study_body(["79 0 80"], [name, "bo", "cy"]))
    expect as_user("ann").with_login(joined).get(sheet_path(study)).status() == 200

    expect join(invited, "another password").status() == 403
    expect try_log_in(name, "another password").status() == 401
    expect try_log_in(name, "a good password").status() == 200
    expect invite(scene.lab, name).status() == 409
  })
}

test "someone who's invited by their email address can be seated and given a role" with scenarios {
  with_server(() => {
    scene = set_up(["ann@example.com", "bo", "cy"])
    expect invite(scene.lab, "ann@example.com").status() == 409
    expect set_role(scene.lab, "ann@example.com", "panelist").status() == 204
    expect scene.open(["79 0 80"]).status() == 201
  })
}

test "accounts from before invitations stay, and their names can't be invited" with scenarios {
  with_old_server(() => {
    expect log_in("ann").get("/sheets").int_at("sheets.size") == 1
    for name in ["ann", "dee@example.com"] { expect invite(log_in("pat"), name).status() == 409 }
  })
}

test "no other code works, and a code doesn't choose another name" with scenarios {
  with_server(() => {
    code = invite(log_in("head"), "ann").text_at("code")
    for guess in ["", "ann", code[1..], "{code}0"] {
      expect anonymous().post("/join", "code={guess}&password=ann+password", :form).status() == 403
    }

    joined = anonymous().post("/join", "code={code}&name=head&password=ann+password", :form)
    expect joined.text_at("name") == "ann"
  })
}

test "a code works for seven days" with scenarios {
  with_server(() => {
    (ann, bo) = (invite(log_in("head"), "ann"), invite(log_in("head"), "bo"))
    move_clock(24h * 7 - 1s)
    expect join(ann, "ann password").status() == 200
    move_clock(1s)
    expect join(bo, "bo password").status() == 403
    expect join(invite(log_in("head"), "bo"), "bo password").status() == 200
  })
}

test "when a code is sent twice as its name is invited again, one of the three works"
    with scenarios {
  with_server(() => {
    head = log_in("head")
    invited = invite(head, "ann")
    replies = simulate(only: [], () => {
      tasks.map_index(3, i => if i == 2 {
        invite(head, "ann")
      } else {
        join(invited, "racing password {i}")
      })
    })

    expect replies.count(reply => reply.status() is 200 | 201) == 1
    expect replies.count(reply => reply.status() is 403 | 409) == 2
    for i in 0..2 {
      expect (try_log_in("ann", "racing password {i}").status() == 200)
        == (replies[i].status() == 200)
    }

    if replies[2].status() == 201 { expect join(replies[2], "ann password").status() == 200 }
  })
}

test "whatever fails, a join either makes the account or leaves the code" with scenarios {
  set_time_limit(5m)
  with_server(() => {
    invited = invite(log_in("head"), "ann")
    reply = simulate(() => join(invited, "ann password"))
    has_joined = try_log_in("ann", "ann password").status() == 200
    if reply.end is :status(200) { expect has_joined }
    expect join(invited, "another password").status() == if has_joined { 403 } else { 200 }
  })
}

test "someone in the lab can't add an account to judge from" with scenarios {
  with_server(() => {
    (head, lee) = (log_in("head"), sign_up("lee"))
    _ = set_role(head, "lee", "lab")

    second = `{"name":"lee2","password":"a long password"}`
    expect anonymous().post("/join", second).status() == 400
    expect lee.post("/invitations", `{"name":"lee2"}`).status() == 403
    expect anonymous().post("/login", second).status() == 401
  })
}

// The first two are the same name, and so are the next two. The last two differ.
const spellings: List<Str> = ["ann", "ANN", "Zo\u{eb}", "zoe\u{308}", "Strauß", "Strauss"]
const person_spelled = [0, 0, 1, 1, 2, 3]

type Spelling = Int where 0 <= it < 6
type Move = invite(Spelling) | join(code: u8) | join_badly(code: u8) | wait_four_days | restart
type Moves = List<Move> where it.size <= 14

data Issued { reply: Reply, person: Int, days_old: Int = 0, has_ended: Bool = false }

fn Issued.is_live(self) -> Bool { not @has_ended and @days_old < 7 }

test "whatever happens, an account only comes from its name's latest invitation, once and in time" (
  moves: Moves,
) with scenarios {
  set_time_limit(5m)
  with_server(() => {
    var issued = List<Issued>(), passwords = Map<Int, Text>()
    for at, move in [Move.invite(0), Move.invite(2)] + moves {
      match move {
        :invite(spelling) => {
          (reply, person) = (invite(log_in("head"), spellings[spelling]), person_spelled[spelling])
          expect reply.status() == if passwords.has(person) { 409 } else { 201 }
          if passwords.has(person) { continue }
          for edit each in issued {
            if each.person == person { each.has_ended = true }
          }

          issued.push(Issued { reply, person })
        }
        :join(code) => {
          edit used = issued[code % issued.size]
          is_live = used.is_live()
          reply = join(used.reply, "password number {at}")
          expect reply.status() == if is_live { 200 } else { 403 }
          if not is_live { continue }
          expect reply.text_at("name") == used.reply.text_at("name")
          used.has_ended = true
          passwords[used.person] = "password number {at}"
        }
        :join_badly(code) => {
          used = issued[code % issued.size]
          expect join(used.reply, "x").status() == if used.is_live() { 400 } else { 403 }
        }
        :wait_four_days => {
          move_clock(24h * 4)
          for edit each in issued { each.days_old += 4 }
        }
        :restart => {
          power_loss()
          start([])
        }
      }
    }

    expect stored_rows("kit_people").size == 1 + passwords.size
    for spelling, person in person_spelled {
      password = passwords.get(person) else continue
      expect try_log_in(spellings[spelling], password).status() == 200
    }
  })
}

test "a new password ends every earlier token, and keeps the member's answers" with scenarios {
  with_server(() => {
    scene = set_up(["ann", "bo", "cy"])
    (tokens, study) = ([scene.judges[0], log_in("ann")], scene.open(["79 0 80"]))
    _ = answer(tokens[0], study, tokens[0].get(sheet_path(study)).text_at("pairs.0.code"), "reject")

    expect change_password(tokens[0], "bo password", "a new password").status() == 403
    expect change_password(anonymous(), "ann password", "a new password").status() == 401
    for token in tokens { expect token.get("/sheets").status() == 200 }

    ann = as_user("ann").with_login(change_password(tokens[0], "ann password", "a new password"))
    for token in tokens { expect token.get("/sheets").status() == 401 }
    expect try_log_in("ann", "ann password").status() == 401
    expect try_log_in("ann", "a new password").status() == 200
    expect ann.get(sheet_path(study)).text_at("pairs.0.answer") == "reject"
    expect scene.judges[1].get("/sheets").status() == 200
  })
}

test "a password that couldn't join can't be changed to either" with scenarios {
  name = "Zo\u{eb} Marchbanks"
  password = each(
    "x"[..],
    "",
    "iloveyou",
    name,
    "ZO\u{cb} MARCHBANKS",
    "Zoe\u{308} Marchbanks",
    "a".repeat(4_097),
  )
  with_server(() => {
    invited = invite(log_in("head"), name)
    expect join(invited, password).status() == 400
    member = as_user("zoe").with_login(join(invited, "a good password"))
    expect change_password(member, "a good password", password).status() == 400
    expect member.get("/sheets").status() == 200
    expect try_log_in(name, "a good password").status() == 200
  })
}

test "a member can't change their password to another spelling of their name" with scenarios {
  (name, password) = each(
    ("Ann Kowalski", "Ann Kowalski "),
    ("Ann Kowalski", " Ann Kowalski"),
    ("Ann Kowalski", "Ann Kowalski\n"),
    ("Ida Strauß", "Ida Strauss"),
    ("İpek Yılmaz", "İPEK YILMAZ"),
  )
  with_server(() => {
    invited = invite(log_in("head"), name)
    expect join(invited, password).status() == 400
    member = as_user("member").with_login(join(invited, "a good password"))
    expect change_password(member, "a good password", password).status() == 400
    expect member.get("/sheets").status() == 200
    expect try_log_in(name, "a good password").status() == 200
  })
}

test "a password may have the member's name in it" with scenarios {
  password = "Ann Kowalski 7 times"
  with_server(() => {
    ann = as_user("ann").with_login(join(invite(log_in("head"), "Ann Kowalski"), password))
    expect change_password(ann, password, password).status() == 200
  })
}

// Spellings that some way of comparing names takes to be the same, and another doesn't.
const look_alikes: List<Str> = [
  "i I ı İ i\u{307} I\u{307}",
  "ss SS ß ẞ ſs s",
  "é É e\u{301} e ǰ J\u{30c}",
  "fi FI ﬁ ｆi σ ς",
  "k K \u{212a} ä ae a",
  "ᾳ ᾼ αι ΑΙ ŉ ʼn",
]

const paddings: List<Str> = ["", "", " ", "\r\n", "\u{a0}", "\u{3000}", "\u{200b}", "\u{0}"]

type OfSix = Int where 0 <= it < 6
type Padding = Int where 0 <= it < 8
data Respelled { group: OfSix, in_name: OfSix, in_password: OfSix }
type Letters = List<Respelled> where it.size <= 2

// Invites the name, and tries the password on both routes.
fn expect_one_rule(head: TestClient, name: Str, password: Str) {
  invited = invite(head, name)
  tried = join(invited, password)
  current: Str = if tried.status() == 200 { password } else { "a good password" }
  joined = if tried.status() == 200 { copy tried } else { join(invited, current) }
  changed = change_password(as_user("member").with_login(joined), current, password)
  expect (name, password, changed.status()) == (name, password, tried.status())
}

test "joining and changing a password refuse the same passwords for a name" (
  before: Padding,
  letters: Letters,
  after: Padding,
) with scenarios {
  set_time_limit(5m)
  var name = "Ann Kowal", password = "{paddings[before]}ANN Kowal"
  for letter in letters {
    ways = look_alikes[letter.group].split(' ').list()
    name.add(ways[letter.in_name])
    password.add(ways[letter.in_password])
  }

  with_server(() => expect_one_rule(log_in("head"), name, password + paddings[after]))
}

test "both routes agree on every pair of look-alikes, and on every padding" with scenarios {
  set_time_limit(5m)
  with_server(() => {
    var pairs = paddings.map(pad => (Text(), "{pad}"))
    for group in look_alikes {
      for one in group.split(' ') {
        for other in group.split(' ') { pairs.push((one, other)) }
      }
    }

    head = log_in("head")
    for at, (one, other) in pairs {
      expect_one_rule(head, "Person {at}{one}", "Person {at}{other}")
    }
  })
}

test "a restart doesn't bring back the head's old password" with scenarios {
  with_server(() => {
    head =
      as_user("head").with_login(change_password(log_in("head"), "head password", "a new password"))
    start([])
    expect try_log_in("head", "head password").status() == 401
    expect try_log_in("head", "a new password").status() == 200
    expect invite(head, "ann").status() == 201
  })
}

test "when two tokens change a password at once, only one change stands" with scenarios {
  with_server(() => {
    tokens = [sign_up("ann"), log_in("ann")]
    replies = simulate(only: [], () => {
      tasks.map_index(2, i => change_password(tokens[i], "ann password", "racing password {i}"))
    })

    expect replies.count(reply => reply.status() == 200) == 1
    for i, reply in replies {
      expect (try_log_in("ann", "racing password {i}").status() == 200) == (reply.status() == 200)
    }
  })
}

// The statuses that someone gets for reading the colors, for inviting, and for setting ann's role.
fn powers(member: TestClient) -> List<Int> {
  [
    member.get("/colors").status(),
    invite(member, "newcomer").status(),
    set_role(member, "ann", "panelist").status(),
  ]
}

test "a new head makes the old one a panelist, and ends their invitations" with scenarios {
  with_server(() => {
    (old_head, ann) = (log_in("head"), sign_up("ann"))
    _ = set_role(old_head, "ann", "lab")
    invited = invite(old_head, "di")

    start_with_head("pat")
    pat = log_in("pat")
    expect powers(old_head) == [403, 403, 403]
    expect join(invited, "di password").status() == 403
    expect powers(ann) == [200, 403, 403]
    expect powers(pat) == [200, 201, 204]

    expect set_role(pat, "head", "lab").status() == 204
    expect powers(old_head) == [200, 403, 403]

    start_with_head("head")
    expect powers(log_in("head")) == [200, 403, 403]
    expect powers(pat) == [200, 201, 204]
  })
}

test "a start that adds no head changes nothing" with scenarios {
  (name, password) = each(("head", "another password"), ("ANN", "another password"), ("pat", "x"))
  with_server(() => {
    (head, ann) = (log_in("head"), sign_up("ann"))
    invited = invite(head, "di")

    start(["HEAD_NAME={name}", "HEAD_PASSWORD={password}"])
    expect try_log_in(name, password).status() == 401
    expect powers(head) == [200, 201, 204] and powers(ann) == [403, 403, 403]
    expect join(invited, "di password").status() == 200
  })
}

test "an invitation neither keeps out a new head of that name, nor opens their account"
    with scenarios {
  with_server(() => {
    invited = invite(log_in("head"), "pat")
    start_with_head("pat")
    expect join(invited, "another password").status() == 403
    expect invite(log_in("pat"), "di").status() == 201
  })
}

test "a new head replaces every one that an older server kept" with scenarios {
  with_old_server(() => {
    old_heads = [log_in("head"), log_in("pat")]
    for each in old_heads { expect powers(each) == [200, 201, 204] }

    start_with_head("sam")
    for each in old_heads { expect powers(each) == [403, 403, 403] }
    expect powers(log_in("sam")) == [200, 201, 204]
  })
}

fn members_on(page: Reply) -> List<Text> { listed(page, "members", "name role") }

// Follows the list through its pages.
fn all_members(head: TestClient) -> List<Text> {
  var page = head.get("/members?limit=2"), found = members_on(page)
  while page.contains(`"next":`) {
    page = head.get("/members?limit=2&from={page.text_at("next")}")
    found.append(members_on(page))
  }

  found
}

test "a new head can find an account that the old one put in the lab" with scenarios {
  with_server(() => {
    (old_head, spare, ann) = (log_in("head"), sign_up("spare"), sign_up("Ann"))
    _ = set_role(old_head, "spare", "lab")
    start_with_head("pat")
    pat = log_in("pat")
    _ = invite(pat, "di")

    expect members_on(pat.get("/members"))
      == ["head panelist", "spare lab", "Ann panelist", "pat head"]
    first = pat.get("/members?limit=3")
    expect members_on(first) == ["head panelist", "spare lab", "Ann panelist"]
    expect pat.get("/members?limit=3&from={first.text_at("next")}").body
      == `{"members":[{"name":"pat","role":"head"}]}`

    for member in [spare, ann, old_head] { expect member.get("/members").status() == 403 }
    expect anonymous().get("/members").status() == 401

    expect set_role(pat, "spare", "panelist").status() == 204
    expect members_on(pat.get("/members"))[1] == "spare panelist"
    expect spare.get("/colors").status() == 403
  })
}

test "the members are paged like the colors, and only the head's paging is read" with scenarios {
  with_server(() => {
    (head, lee) = (log_in("head"), sign_up("lee"))
    _ = set_role(head, "lee", "lab")
    for _ in 0..2 { _ = head.post("/colors", yellow) }
    other_cursor = head.get("/colors?limit=1").text_at("next")

    whole = head.get("/members")
    for query in ["limit=2", "from=", "from=zzz", "from=%00", "from={other_cursor}"] {
      expect head.get("/members?{query}").body == whole.body
    }

    for query in ["limit=0", "limit=101", "limit=x"] {
      expect head.get("/members?{query}").status() == 400
      expect lee.get("/members?{query}").status() == 403
    }
  })
}

test "an older server's members are all listed, even one who can't be given a role" with scenarios {
  with_old_server(() => {
    expect all_members(log_in("pat")) == [
      "head head",
      "ann panelist",
      "bo panelist",
      "cy panelist",
      "dee@example.com panelist",
      "pat head",
    ]
  })
}

test "members are listed as they joined, even if the clock is set back" with scenarios {
  with_old_server(() => {
    earlier = all_members(log_in("pat"))
    (eve, flo) = (invite(log_in("pat"), "eve"), invite(log_in("pat"), "flo"))
    _ = join(flo, "flo password")
    move_clock(-2h)
    _ = join(eve, "eve password")
    move_clock(-2h)
    start_with_head("sam")
    expect all_members(log_in("sam"))
      == earlier.map(each => each.replace(" head", " panelist"))
        + ["flo panelist", "eve panelist", "sam head"]
  })
}

const staff_names: List<Str> = ["head", "pat", "sam", "lee"]
type Person = Int where 0 <= it < 4
type Turn = start_as_head(Person) | put_in_lab(Person) | invite(Person) | join(Person)
type Turns = List<Turn> where it.size <= 10

test "whatever happens, only the latest head and the lab that heads chose have any power" (
  turns: Turns,
) with scenarios {
  set_time_limit(5m)
  with_server(() => {
    _ = sign_up("ann")
    var head: Person = 0, joined = Set.of([0]), lab = Set<Int>()
    var codes = Map<Int, Reply>(), live = Set<Int>()
    for turn in turns {
      match turn {
        :start_as_head(person) => {
          start_with_head(staff_names[person])
          if joined.add(person) {
            head = person
            live = Set()
          }
        }
        :put_in_lab(person) => if joined.has(person) and person != head {
          _ = set_role(log_in(staff_names[head]), staff_names[person], "lab")
          lab.add(person)
        }
        :invite(person) => if not joined.has(person) {
          codes[person] = invite(log_in(staff_names[head]), staff_names[person])
          live.add(person)
        }
        :join(person) => if codes.get(person) is some(code) {
          is_live = live.has(person) and joined.add(person)
          expect join(code, "{staff_names[person]} password").status()
            == if is_live { 200 } else { 403 }
        }
      }

      for person in joined {
        expect powers(log_in(staff_names[person]))
          == if person == head {
            [200, 201, 204]
          } else {
            [if lab.has(person) { 200 } else { 403 }, 403, 403]
          }
      }

      // The head can find everyone, under the role that their powers just showed.
      var everyone = joined.keys().map(person => {
        role = if person == head { "head" } else if lab.has(person) { "lab" } else { "panelist" }
        "{staff_names[person]} {role}"
      })

      everyone.insert(1, "ann panelist")
      expect all_members(log_in(staff_names[head])) == everyone
      for person in joined {
        if person != head {
          expect log_in(staff_names[person]).get("/members").status() == 403
        }
      }
    }
  })
}

test "a color has one open study at a time, and only the lab sees its key" with scenarios {
  with_server(() => {
    scene = set_up(["ann", "bo", "cy"])
    study = scene.open(["79 0 80", "80 -0.5 80"])
    expect study.json_at("trials.1.difference") == `{"lightness":0.00,"intensity":0.00,"hue":0.50}`
    expect study.json_at("trials.1.tests") == `["hue_plus"]`
    expect scene.lab.get(study_path(study)).body == study.body
    expect scene.judges[0].get(study_path(study)).status() == 403
    expect scene.open(["78 0 80"]).status() == 409

    expect scene.cancel(study).text_at("status") == "canceled"
    expect scene.cancel(study).status() == 409
    expect scene.open(["78 0 80"]).status() == 201
    expect scene.lab.get("{scene.color}/studies").text_at("studies.1.status") == "open"
  })
}

test "a study needs real trials, and three different people from outside the lab" with scenarios {
  with_server(() => {
    scene = set_up(["ann", "bo", "cy"])
    expect scene.open([]).status() == 400
    expect scene.open(["80 0 80"]).status() == 400
    expect scene.open(List.filled(101, "79 0 80"[..])).status() == 400
    for names in ["ann bo", "ann bo ANN", "ann bo head", "ann bo nobody"] {
      body = study_body(["79 0 80"], names.words().map(name => "{name}"))
      expect scene.lab.post("{scene.color}/studies", body).status() == 400
    }
  })
}

test "a judge can't join the lab until their study has ended" with scenarios {
  with_server(() => {
    scene = set_up(["ann", "bo", "cy"])
    study = scene.open(["79 0 80"])
    expect set_role(scene.lab, "ann", "lab").status() == 409
    _ = scene.cancel(study)
    expect set_role(scene.lab, "ann", "lab").status() == 204
  })
}

test "a card can be anywhere on a judge's sheet, wherever it is on another's" with scenarios {
  with_server(() => {
    scene = set_up(["ann", "bo", "cy"])
    var places = Set<(Int, Int, Int)>(), gaps = Set<(Int, Int)>()
    for _ in 0..120 {
      study = scene.open(["79 0 80"])
      cards = [study.text_at("trials.0.code"), study.text_at("trials.0.repeat_code")]
        + List.filled_by(4, at => study.text_at("identical_codes.{at}"))
      sheets = scene.judges.map(judge => codes_of(judge, study))

      for card, code in cards {
        found = sheets.map(sheet => sheet.find(code) else panic("it's on every sheet"))
        for judge, place in found {
          places.add((judge, card, place))
          gaps.add((judge, (place - found[(judge + 1) % 3]).floor_mod(6)))
        }
      }

      _ = scene.cancel(study)
    }

    expect places.size == 3 * 6 * 6 and gaps.size == 3 * 6
  })
}

test "a judge answers each of their cards once, and only they see the answer" with scenarios {
  with_server(() => {
    scene = set_up(["ann", "bo", "cy"])
    (ann, bo, stranger) = (scene.judges[0], scene.judges[1], sign_up("dee"))
    study = scene.open(["79 0 80"])
    code = ann.get(sheet_path(study)).text_at("pairs.0.code")
    for _ in 0..2 { expect answer(ann, study, code, "reject").status() == 204 }
    expect answer(ann, study, code, "accept").status() == 409
    expect answer(ann, study, "0", "accept").status() == 404
    expect answer(stranger, study, code, "accept").status() == 404
    expect answer(scene.lab, study, code, "accept").status() == 404
    expect stranger.get(sheet_path(study)).status() == 404

    expect ann.get(sheet_path(study)).text_at("pairs.0.answer") == "reject"
    expect ann.get("/sheets").int_at("sheets.0.answered") == 1
    expect not bo.get(sheet_path(study)).contains("reject")
    expect scene.lab.get(study_path(study)).json_at("panel.0") == `{"name":"ann","answered":1}`

    _ = scene.cancel(study)
    expect answer(bo, study, code, "accept").status() == 409
  })
}

test "when a judge sends both answers at once, one of them stands" with scenarios {
  with_server(() => {
    scene = set_up(["ann", "bo", "cy"])
    (ann, study) = (scene.judges[0], scene.open(["79 0 80"]))
    code = ann.get(sheet_path(study)).text_at("pairs.0.code")
    words = ["accept", "reject"]
    statuses =
      simulate(only: [], () => tasks.map_index(2, i => answer(ann, study, code, words[i]).status()))
    expect statuses.sorted() == [204, 409]
    expect ann.get(sheet_path(study)).text_at("pairs.0.answer")
      == words[if statuses[0] == 204 { 0 } else { 1 }]
  })
}

test "closing screens out erratic judges, and fits limits to the rest" with scenarios {
  with_server(() => {
    scene = set_up(["ann", "bo", "cy", "dee", "eve", "flo"])
    study = scene.open(ladder)
    fill_in(scene.judges[0], study, "ynyn")
    fill_in(scene.judges[1], study, "ynyn", repeats: "nnyn", identical: "yyyn")
    fill_in(scene.judges[2], study, "yyyn")
    fill_in(scene.judges[3], study, "nyny", repeats: "ynny")
    fill_in(scene.judges[4], study, "nyny", identical: "yynn")
    fill_in(scene.judges[5], study, "nyny", identical: "yyy")
    expect not scene.lab.get(study_path(study)).contains("accepts")

    closed = scene.close(study)
    expect listed(closed, "panel", "standing")
      == ["kept", "kept", "kept", "contradicted_self", "rejected_identical", "unfinished"]
    expect closed.json_at("trials.0.votes") == `{"accepts":3,"rejects":0}`
    expect closed.json_at("trials.1.votes") == `{"accepts":1,"rejects":2}`
    expect closed.int_at("tolerance_version") == 1
    expect scene.close(study).status() == 409

    version = scene.lab.get("{scene.color}/tolerances/1")
    expect version.json_at("limits.darker")
      == `{"looks":"darker","is_tested":true,"pass_up_to":2.00,"fail_from":3.00}`
    expect version.json_at("limits.hue_plus")
      == `{"looks":"greener","is_tested":true,"pass_up_to":0.40,"fail_from":0.80}`
    expect version.json_at("limits.hue_minus")
      == `{"looks":"redder","is_tested":false,"pass_up_to":0.00,"fail_from":null}`
  })
}

test "with fewer than three sound judges, there are no tallies and no tolerance" with scenarios {
  with_server(() => {
    scene = set_up(["ann", "bo", "cy"])
    study = scene.open(ladder)
    for judge in scene.judges[..2] { fill_in(judge, study, ladder_votes) }
    expect scene.close(study).status() == 409

    fill_in(scene.judges[2], study, "nnnn", identical: "nnnn")
    closed = scene.close(study)
    expect closed.text_at("status") == "inconclusive" and not closed.contains("accepts")
    expect scene.lab.get("{scene.color}/tolerances").int_at("tolerances.size") == 0
  })
}

test "a later study adds to the earlier ones, in a new version" with scenarios {
  with_server(() => {
    scene = set_up(["ann", "bo", "cy"])
    _ = scene.agree(scene.open(ladder), ladder_votes)
    first = scene.lab.get("{scene.color}/tolerances/1")
    _ = scene.agree(scene.open(["81 0 80"]), "y")

    versions = scene.lab.get("{scene.color}/tolerances")
    expect versions.int_at("tolerances.0.version") == 2
    expect versions.json_at("tolerances.0.limits.lighter.pass_up_to") == "1.00"
    expect versions.json_at("tolerances.0.limits.darker") == first.json_at("limits.darker")
    expect versions.json_at("tolerances.1") == first.body
    expect scene.lab.get("{scene.color}/tolerances/3").status() == 404
  })
}

test "a batch is passed, failed or referred by the direction of its error" with scenarios {
  with_server(() => {
    scene = set_up(["ann", "bo", "cy"])
    expect scene.submit("80 0 80").status() == 409
    _ = scene.agree(scene.open(ladder), ladder_votes)

    expect verdict(scene.submit("80 0 80")) == "passed within_limits v1"
    expect verdict(scene.submit("79 0 80")) == "passed within_limits v1"
    expect verdict(scene.submit("77.5 0 80")) == "referred between_limits v1"

    greener = scene.submit("79 -0.8 80")
    expect verdict(greener) == "failed beyond_limit v1"
    expect greener.json_at("verdict.directions") == `["hue_plus"]`

    redder = scene.submit("79 0.01 80")
    expect verdict(redder) == "referred untested_direction v1"
    expect redder.json_at("verdict.directions") == `["hue_minus"]`

    expect scene.lab.get("{scene.color}/batches").int_at("batches.size") == 5
    referred = scene.lab.get("{scene.color}/batches?outcome=referred")
    expect referred.int_at("batches.size") == 2 and referred.json_at("batches.1") == redder.body
  })
}

test "a new version leaves earlier verdicts as they were" with scenarios {
  with_server(() => {
    scene = set_up(["ann", "bo", "cy"])
    _ = scene.agree(scene.open(ladder), ladder_votes)
    earlier = scene.submit("79 0 80")
    _ = scene.agree(scene.open(["79.5 0 80"]), "n")

    expect verdict(scene.submit("79 0 80")) == "referred between_limits v2"
    expect verdict(scene.lab.get(batch_path(earlier))) == "passed within_limits v1"
  })
}

test "a trial that's green enough to be rejected doesn't fail a batch that's only darker"
    with scenarios {
  darker_and_greener = each("78.4 -0.85 80", "78.4 -0.8 80")
  with_server(() => {
    scene = set_up(["ann", "bo", "cy"])
    _ = scene.agree(scene.open(["78.5 0 80", "80 -0.8 80", darker_and_greener]), "ynn")

    expect scene.limits(1, "darker") == "1.50 / null"
    expect scene.limits(1, "hue_plus") == "0.00 / 0.80"
    expect verdict(scene.submit("78.4 0 80")) == "referred between_limits v1"
  })
}

test "less green than any that was rejected is a trace, so darker takes the blame" with scenarios {
  with_server(() => {
    scene = set_up(["ann", "bo", "cy"])
    _ = scene.agree(scene.open(["78.5 0 80", "80 -0.8 80", "78.4 -0.79 80"]), "ynn")

    expect scene.limits(1, "darker") == "1.50 / 1.60"
    expect verdict(scene.submit("78.4 0 80")) == "failed beyond_limit v1"
  })
}

test "darker fails from the trial that had nothing else to blame" with scenarios {
  with_server(() => {
    scene = set_up(["ann", "bo", "cy"])
    _ = scene.agree(scene.open(["78.5 0 80", "80 -0.8 80", "78.4 -0.85 80", "77.5 0 80"]), "ynnn")

    expect scene.limits(1, "darker") == "1.50 / 2.50"
    expect verdict(scene.submit("78 0 80")) == "referred between_limits v1"
    expect verdict(scene.submit("77.5 0 80")) == "failed beyond_limit v1"
  })
}

test "a trial that's green enough to be rejected doesn't lower what passes as darker"
    with scenarios {
  with_server(() => {
    scene = set_up(["ann", "bo", "cy"])
    _ = scene.agree(scene.open(["79 0 80", "78 0 80", "80 -0.8 80", "78.4 -0.85 80"]), "yynn")

    expect scene.limits(1, "darker") == "2.00 / null"
    expect scene.limits(1, "hue_plus") == "0.00 / 0.80"
    expect verdict(scene.submit("78.2 0 80")) == "passed within_limits v1"

    greener = scene.submit("78.4 -0.85 80")
    expect verdict(greener) == "failed beyond_limit v1"
    expect greener.json_at("verdict.directions") == `["hue_plus"]`
  })
}

test "a later study can show that an error was no trace, from its own version on" with scenarios {
  with_server(() => {
    scene = set_up(["ann", "bo", "cy"])
    _ = scene.agree(scene.open(["78.5 0 80", "78.4 -0.85 80"]), "yn")
    (first, earlier) = (scene.lab.get("{scene.color}/tolerances/1"), scene.submit("78.4 0 80"))
    expect scene.limits(1, "darker") == "1.50 / 1.60"
    expect verdict(earlier) == "failed beyond_limit v1"

    _ = scene.agree(scene.open(["80 -0.8 80"]), "n")
    expect scene.limits(2, "darker") == "1.50 / null"
    expect scene.limits(2, "hue_plus") == "0.00 / 0.80"
    expect verdict(scene.submit("78.4 0 80")) == "referred between_limits v2"
    expect scene.lab.get("{scene.color}/tolerances/1").body == first.body
    expect scene.lab.get(batch_path(earlier)).body == earlier.body
  })
}

// Against limits of 0.7, errors of 0.6, 0.3 and 0.2 add up to exactly 1.
const gray_limits: List<Str> = ["50.7 0 0", "50 0 0.7", "50 -0.7 0"]
const on_the_edge = "50.6 -0.2 0.3"

fn gray_limits_in(scene: Scene, version: Int) -> List<Text> {
  ["lighter", "stronger", "hue_plus"].map(direction => scene.limits(version, direction))
}

test "a batch that's exactly on the edge passes, and one just past it is referred" with scenarios {
  with_server(() => {
    scene = gray_panel(3)
    _ = scene.agree(scene.open(gray_limits), "yyy")
    expect verdict(scene.submit(on_the_edge)) == "passed within_limits v1"
    expect verdict(scene.submit("50.6 -0.21 0.3")) == "referred between_limits v1"

    wide = scene.with_gray()
    _ = wide.agree(wide.open(["90 0 0", "50 0 40"]), "yy")
    expect verdict(wide.submit("90 0 0.01")) == "referred between_limits v1"
  })
}

test "a rejected trial that's exactly on the edge lowers a limit" with scenarios {
  with_server(() => {
    scene = gray_panel(3)
    _ = scene.agree(scene.open(gray_limits + [on_the_edge]), "yyyn")
    expect gray_limits_in(scene, 1) == ["0.00 / null", "0.70 / null", "0.70 / null"]
    expect verdict(scene.submit(on_the_edge)) == "referred between_limits v1"
  })
}

test "a version that rounded its shares up still refers the rejected trial on its edge"
    with scenarios {
  with_old_server(() => {
    scene = old_gray()
    (first, batch) =
      (scene.lab.get("{scene.color}/tolerances/1"), scene.lab.get("{scene.color}/batches"))
    expect gray_limits_in(scene, 1) == ["0.70 / null", "0.70 / null", "0.70 / null"]
    expect batch.text_at("batches.0.verdict.outcome") == "referred"
    expect verdict(scene.submit(on_the_edge)) == "referred between_limits v1"
    expect verdict(scene.submit("50.59 -0.2 0.3")) == "passed within_limits v1"

    // The next closing finds the old rejection inside the limits.
    _ = scene.agree(scene.open(["49 0 0"]), "y")
    expect gray_limits_in(scene, 2) == ["0.00 / null", "0.70 / null", "0.70 / null"]
    expect verdict(scene.submit(on_the_edge)) == "referred between_limits v2"
    expect scene.lab.get("{scene.color}/tolerances/1").body == first.body
    expect scene.lab.get("{scene.color}/batches").json_at("batches.0") == batch.json_at("batches.0")
  })
}

test "a batch that arrives as a study closes is judged by the version that it names"
    with scenarios {
  with_server(() => {
    scene = set_up(["ann", "bo", "cy"])
    _ = scene.agree(scene.open(ladder), ladder_votes)
    study = scene.open(["81 0 80"])
    for judge in scene.judges { fill_in(judge, study, "y") }

    replies = simulate(only: [], () => {
      tasks.map_index(3, i => if i == 0 { scene.submit("81 0 80") } else { scene.close(study) })
    })

    expect verdict(replies[0]) is "referred untested_direction v1" | "passed within_limits v2"
    expect replies[1..].map(reply => reply.status()).sorted() == [200, 409]
  })
}

test "another viewing decides referred batches, and teaches the tolerance" with scenarios {
  with_server(() => {
    scene = set_up(["ann", "bo", "cy", "dee"])
    _ = scene.agree(scene.open(ladder), ladder_votes)
    batches = ["81 0 80", "80 0.5 80", "77.5 0 80"].map(reading => scene.submit(reading))
    study = scene.review(batches)
    for at, judge in scene.judges {
      fill_in(judge, study, if at < 2 { "yny" } else { "ynn" })
    }

    _ = scene.close(study)

    decided = batches.map(batch => scene.lab.get(batch_path(batch)))
    expect decided.map(batch => verdict(batch))
      == ["passed panel_accepted v2", "failed panel_rejected v2", "referred panel_split v2"]
    expect decided[0].json_at("earlier_verdicts") == "[{batches[0].json_at("verdict")}]"
    expect scene.lab.get("{scene.color}/batches?outcome=referred").int_at("batches.size") == 1
    expect verdict(scene.submit("80.5 0 80")) == "passed within_limits v2"

    // The one that split the panel can be viewed yet again.
    _ = scene.agree(scene.review(batches[2..]), "n")
    last = scene.lab.get(batch_path(batches[2]))
    expect verdict(last) == "failed panel_rejected v3" and last.int_at("earlier_verdicts.size") == 2
  })
}

test "only a color's own referred batches are viewed again, and each once" with scenarios {
  with_server(() => {
    scene = set_up(["ann", "bo", "cy"])
    _ = scene.agree(scene.open(ladder), ladder_votes)
    (failed, referred) = (scene.submit("70 0 80"), scene.submit("81 0 80"))
    expect scene.review([failed]).status() == 409
    expect scene.review([referred, referred]).status() == 400
    expect Scene { ..scene, color: set_up([]).color }.review([referred]).status() == 400

    // A viewing that comes to nothing leaves the batch as it was.
    study = scene.review([referred])
    for judge in scene.judges { fill_in(judge, study, "y", repeats: "n") }
    expect scene.close(study).text_at("status") == "inconclusive"
    expect scene.lab.get(batch_path(referred)).body == referred.body
  })
}

test "whatever fails, a closing is saved whole or not at all" with scenarios {
  set_time_limit(5m)
  with_server(() => {
    scene = set_up(["ann", "bo", "cy"])
    _ = scene.agree(scene.open(["79 0 80"]), "y")
    batch = scene.submit("81 0 80")
    study = scene.review([batch])
    for judge in scene.judges { fill_in(judge, study, "y") }

    reply = simulate(() => scene.close(study))
    is_closed = scene.lab.get(study_path(study)).text_at("status") == "closed"
    if reply.end is :status(200) { expect is_closed }
    expect (scene.lab.get("{scene.color}/tolerances/2").status() == 200) == is_closed
    expect (verdict(scene.lab.get(batch_path(batch))) == "passed panel_accepted v2") == is_closed

    expect scene.close(study).status() == if is_closed { 409 } else { 200 }
    power_loss()
    start([])
    expect scene.lab.get("{scene.color}/tolerances").int_at("tolerances.size") == 2
    expect scene.lab.get(batch_path(batch)).int_at("earlier_verdicts.size") == 1
  })
}

test "a judge can't tell what's on the cards" with scenarios {
  set_time_limit(5m)
  two_worlds.run(with_server, worlds => {
    (scene, dee) = (set_up(["ann", "bo", "cy"]), sign_up("dee"))
    study = worlds.secretly_either(
      owner: scene.lab,
      outsiders: scene.judges + [dee, anonymous()],
      () => scene.open(["79 0 80", "80 1 80"]),
      () => scene.open(["80 0 85", "70 -3 80"]),
    )

    _ = scene.add_judge(study, "dee")
    for judge in scene.judges + [dee] {
      fill_in(judge, study, "yn")
      _ = judge.post("{study_path(study)}/panel", `{"name":"dee"}`)
      _ = judge.post("{study_path(study)}/close", "")
      _ = judge.post("{scene.color}/batches", sample("79 0 80"))
      _ = judge.post("{scene.color}/rejudge", "")
      _ = change_password(judge, "{judge.name} password", "a new password")
    }

    _ = change_password(anonymous(), "ann password", "a new password")
  })
}

test "nobody else can tell which answer a judge gave" with scenarios {
  set_time_limit(5m)
  two_worlds.run(with_server, worlds => {
    scene = set_up(["ann", "bo", "cy"])
    (ann, study) = (scene.judges[0], scene.open(["79 0 80"]))
    (code, dee) = (study.text_at("trials.0.code"), sign_up("dee"))
    _ = worlds.secretly_either(
      owner: ann,
      outsiders: [scene.lab, scene.judges[1], dee, anonymous()],
      () => answer(ann, study, code, "accept"),
      () => answer(ann, study, code, "reject"),
    )

    _ = scene.add_judge(study, "dee")
    _ = scene.close(study)
    _ = scene.submit("79 0 80")
    _ = scene.rejudge()
    _ = set_role(scene.lab, "ann", "lab")

    // The other outsiders try the lab's writes too.
    for outsider in [scene.judges[1], dee, anonymous()] {
      _ = outsider.post("{study_path(study)}/panel", `{"name":"dee"}`)
      _ = outsider.post("{study_path(study)}/close", "")
      _ = outsider.post("{scene.color}/batches", sample("79 0 80"))
      _ = outsider.post("{scene.color}/rejudge", "")
      _ = set_role(outsider, "ann", "lab")
    }

    for outsider in [scene.lab, scene.judges[1], dee, anonymous()] {
      _ = change_password(outsider, "ann password", "a new password")
    }
  })
}

// A customer here is one panelist, on panels of their own. The set-up passes through every state of
// a study, and leaves one that can be closed but has a card still to answer. The latest version
// would pass a referred batch that's in that study, and one that isn't.
fn set_up_panelist(name: Str) -> Customer {
  var scene = set_up([name, "{name}-second", "{name}-third", "{name}-fourth"])
  changed = change_password(scene.judges[0], "{name} password", "{name} password")
  scene.judges[0] = as_user(name).with_login(changed)
  _ = set_role(scene.lab, name, "panelist")
  _ = scene.cancel(scene.open(["79 0 80"]))
  _ = scene.agree(scene.open(["79 0 80"]), "y")
  referred = ["81 0 80", "80 1 80", "80.5 0 80"].map(reading => scene.submit(reading))
  _ = scene.rejudge()
  _ = scene.agree(scene.open(["81 0 80"]), "y")
  study = scene.review(referred[..2])
  for late in ["{name}-late", "{name}-spare"] { _ = admit(scene.lab, late) }
  _ = scene.add_judge(study, "{name}-late")
  fill_in(scene.judges[0], study, "yn", identical: "yyy")
  for judge in scene.judges[1..] { fill_in(judge, study, "yn") }

  _ = admit(scene.lab, "{name}-clerk")
  _ = set_role(scene.lab, "{name}-clerk", "lab")
  _ = invite(scene.lab, "{name}-invited")
  spare = log_in(name)
  Customer {
    people: [scene.judges[0]],
    staff: [scene.lab],
    staff_only: ["/colors/*", "/studies/*", "/batches/*", "/members/*", "/invitations"],
    leavers: [(spare, spare.new_request("POST", "/logout", ""))],
  }
}

test "each route keeps panelists apart, and out of the lab's data" with scenarios {
  set_time_limit(5m)

  // An invitation's code works for whoever holds it, with no session.
  access_test.run(with_server, set_up_panelist, [:shared_input("POST /join", "code")])
}

test "no sequence of requests breaks a rule" (seed: request_search.Seed) with scenarios {
  set_time_limit(5m)
  request_search.run(with_server, seed, set_up_panelist)
}
