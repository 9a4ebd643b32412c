// Logging out, and changing a password.
import tasks
import server/scenarios { TestClient, anonymous, as_user, start }
import ./server { with_server }
import ./steps {
  answer, change_password, invite, join, log_in, set_up, sheet_path, sign_up, try_log_in,
}

test "logging out ends that token, and no other" with scenarios {
  with_server(() => {
    _ = sign_up("ann")
    (first, second) = (log_in("ann"), log_in("ann"))
    expect first.post("/logout", "").status() == 204
    expect first.get("/sheets").status() == 401
    expect second.get("/sheets").status() == 200
  })
}

test "a new password ends every earlier token, and keeps the member's answers" with scenarios {
  with_server(() => {
    scene = set_up(["ann", "bo", "cy"])
    (tokens, study) = ([scene.judges[0], log_in("ann")], scene.open(["79 0 80"]))
    _ = answer(tokens[0], study, tokens[0].get(sheet_path(study)).text_at("pairs.0.code"), "reject")

    expect change_password(tokens[0], "bo password", "a new password").status() == 403
    expect change_password(anonymous(), "ann password", "a new password").status() == 401
    for token in tokens { expect token.get("/sheets").status() == 200 }

    ann = as_user("ann").with_login(change_password(tokens[0], "ann password", "a new password"))
    for token in tokens { expect token.get("/sheets").status() == 401 }
    expect try_log_in("ann", "ann password").status() == 401
    expect try_log_in("ann", "a new password").status() == 200
    expect ann.get(sheet_path(study)).text_at("pairs.0.answer") == "reject"
    expect scene.judges[1].get("/sheets").status() == 200
  })
}

test "a password that couldn't join can't be changed to either" with scenarios {
  zoe = "Zo\u{eb} Marchbanks"
  refused: List<(Text, Text)> = [
    (zoe, "x"),
    (zoe, ""),
    (zoe, "iloveyou"),
    (zoe, "a".repeat(4_097)),

    // The rest are spellings of the member's name.
    (zoe, zoe),
    (zoe, "ZO\u{cb} MARCHBANKS"),
    (zoe, "Zoe\u{308} Marchbanks"),
    ("Ann Kowalski", "Ann Kowalski "),
    ("Ann Kowalski", " Ann Kowalski"),
    ("Ann Kowalski", "Ann Kowalski\n"),
    ("Ida Strauß", "Ida Strauss"),
    ("İpek Yılmaz", "İPEK YILMAZ"),
  ]

  (name, password) = each(refused)
  with_server(() => {
    invited = invite(log_in("head"), name)
    expect join(invited, password).status() == 400
    member = as_user("member").with_login(join(invited, "a good password"))
    expect change_password(member, "a good password", password).status() == 400
    expect member.get("/sheets").status() == 200
    expect try_log_in(name, "a good password").status() == 200
  })
}

test "a password may have the member's name in it" with scenarios {
  password = "Ann Kowalski 7 times"
  with_server(() => {
    ann = as_user("ann").with_login(join(invite(log_in("head"), "Ann Kowalski"), password))
    expect change_password(ann, password, password).status() == 200
  })
}

// Spellings that some way of comparing names takes to be the same, and another doesn't.
const look_alikes: List<Str> = [
  "i I ı İ i\u{307} I\u{307}",
  "ss SS ß ẞ ſs s",
  "é É e\u{301} e ǰ J\u{30c}",
  "fi FI ﬁ ｆi σ ς",
  "k K \u{212a} ä ae a",
  "ᾳ ᾼ αι ΑΙ ŉ ʼn",
]

const paddings: List<Str> = ["", "", " ", "\r\n", "\u{a0}", "\u{3000}", "\u{200b}", "\u{0}"]

type OfSix = Int where 0 <= it < 6
type Padding = Int where 0 <= it < 8
data Respelled { group: OfSix, in_name: OfSix, in_password: OfSix }
type Letters = List<Respelled> where it.size <= 2

// Invites the name, and tries the password on both routes.
fn expect_one_rule(head: TestClient, name: Str, password: Str) {
  invited = invite(head, name)
  tried = join(invited, password)
  current: Str = if tried.status() == 200 { password } else { "a good password" }
  joined = if tried.status() == 200 { copy tried } else { join(invited, current) }
  changed = change_password(as_user("member").with_login(joined), current, password)
  expect (name, password, changed.status()) == (name, password, tried.status())
}

test "joining and changing a password refuse the same passwords for a name" (
  before: Padding,
  letters: Letters,
  after: Padding,
) with scenarios {
  set_time_limit(5m)
  var name = "Ann Kowal", password = "{paddings[before]}ANN Kowal"
  for letter in letters {
    ways = look_alikes[letter.group].split(' ').list()
    name.add(ways[letter.in_name])
    password.add(ways[letter.in_password])
  }

  with_server(() => expect_one_rule(log_in("head"), name, password + paddings[after]))
}

test "both routes agree on every pair of look-alikes, and on every padding" with scenarios {
  set_time_limit(5m)
  with_server(() => {
    var pairs = paddings.map(pad => (Text(), "{pad}"))
    for group in look_alikes {
      for one in group.split(' ') {
        for other in group.split(' ') { pairs.push((one, other)) }
      }
    }

    head = log_in("head")
    for at, (one, other) in pairs {
      expect_one_rule(head, "Person {at}{one}", "Person {at}{other}")
    }
  })
}

test "a restart doesn't bring back the head's old password" with scenarios {
  with_server(() => {
    head =
      as_user("head").with_login(change_password(log_in("head"), "head password", "a new password"))
    start([])
    expect try_log_in("head", "head password").status() == 401
    expect try_log_in("head", "a new password").status() == 200
    expect invite(head, "ann").status() == 201
  })
}

test "when two tokens change a password at once, only one change stands" with scenarios {
  with_server(() => {
    tokens = [sign_up("ann"), log_in("ann")]
    replies = simulate(only: [], () => {
      tasks.map_index(2, i => change_password(tokens[i], "ann password", "racing password {i}"))
    })

    expect replies.count(reply => reply.status() == 200) == 1
    for i, reply in replies {
      expect (try_log_in("ann", "racing password {i}").status() == 200) == (reply.status() == 200)
    }
  })
}
