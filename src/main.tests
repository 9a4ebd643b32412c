// These tests run the real server on a simulated network, disk and clock.
import tasks
import server/access_test { Customer }
import server/request_search
import server/scenarios { anonymous, as_user }
import server/two_worlds
import ./scenes/server { with_old_server, with_server }
import ./scenes/steps {
  Scene, admit, answer, batch_path, change_password, fill_in, gray_panel, invite, ladder,
  ladder_votes, log_in, old_gray, sample, set_role, set_up, sign_up, study_path, verdict,
}

test "a later study adds to the earlier ones, in a new version" with scenarios {
  with_server(() => {
    scene = set_up(["ann", "bo", "cy"])
    _ = scene.agree(scene.open(ladder), ladder_votes)
    first = scene.lab.get("{scene.color}/tolerances/1")
    _ = scene.agree(scene.open(["81 0 80"]), "y")

    versions = scene.lab.get("{scene.color}/tolerances")
    expect versions.int_at("tolerances.0.version") == 2
    expect versions.json_at("tolerances.0.limits.lighter.pass_up_to") == "1.00"
    expect versions.json_at("tolerances.0.limits.darker") == first.json_at("limits.darker")
    expect versions.json_at("tolerances.1") == first.body
    expect scene.lab.get("{scene.color}/tolerances/3").status() == 404
  })
}

test "a batch is passed, failed or referred by the direction of its error" with scenarios {
  with_server(() => {
    scene = set_up(["ann", "bo", "cy"])
    expect scene.submit("80 0 80").status() == 409
    _ = scene.agree(scene.open(ladder), ladder_votes)

    expect verdict(scene.submit("80 0 80")) == "passed within_limits v1"
    expect verdict(scene.submit("79 0 80")) == "passed within_limits v1"
    expect verdict(scene.submit("77.5 0 80")) == "referred between_limits v1"

    greener = scene.submit("79 -0.8 80")
    expect verdict(greener) == "failed beyond_limit v1"
    expect greener.json_at("verdict.directions") == `["hue_plus"]`

    redder = scene.submit("79 0.01 80")
    expect verdict(redder) == "referred untested_direction v1"
    expect redder.json_at("verdict.directions") == `["hue_minus"]`

    expect scene.lab.get("{scene.color}/batches").int_at("batches.size") == 5
    referred = scene.lab.get("{scene.color}/batches?outcome=referred")
    expect referred.int_at("batches.size") == 2 and referred.json_at("batches.1") == redder.body
  })
}

test "a new version leaves earlier verdicts as they were" with scenarios {
  with_server(() => {
    scene = set_up(["ann", "bo", "cy"])
    _ = scene.agree(scene.open(ladder), ladder_votes)
    earlier = scene.submit("79 0 80")
    _ = scene.agree(scene.open(["79.5 0 80"]), "n")

    expect verdict(scene.submit("79 0 80")) == "referred between_limits v2"
    expect verdict(scene.lab.get(batch_path(earlier))) == "passed within_limits v1"
  })
}

test "a trial that's green enough to be rejected doesn't fail a batch that's only darker"
    with scenarios {
  darker_and_greener = each("78.4 -0.85 80", "78.4 -0.8 80")
  with_server(() => {
    scene = set_up(["ann", "bo", "cy"])
    _ = scene.agree(scene.open(["78.5 0 80", "80 -0.8 80", darker_and_greener]), "ynn")

    expect scene.limits(1, "darker") == "1.50 / null"
    expect scene.limits(1, "hue_plus") == "0.00 / 0.80"
    expect verdict(scene.submit("78.4 0 80")) == "referred between_limits v1"
  })
}

test "less green than any that was rejected is a trace, so darker takes the blame" with scenarios {
  with_server(() => {
    scene = set_up(["ann", "bo", "cy"])
    _ = scene.agree(scene.open(["78.5 0 80", "80 -0.8 80", "78.4 -0.79 80"]), "ynn")

    expect scene.limits(1, "darker") == "1.50 / 1.60"
    expect verdict(scene.submit("78.4 0 80")) == "failed beyond_limit v1"
  })
}

test "darker fails from the trial that had nothing else to blame" with scenarios {
  with_server(() => {
    scene = set_up(["ann", "bo", "cy"])
    _ = scene.agree(scene.open(["78.5 0 80", "80 -0.8 80", "78.4 -0.85 80", "77.5 0 80"]), "ynnn")

    expect scene.limits(1, "darker") == "1.50 / 2.50"
    expect verdict(scene.submit("78 0 80")) == "referred between_limits v1"
    expect verdict(scene.submit("77.5 0 80")) == "failed beyond_limit v1"
  })
}

test "a trial that's green enough to be rejected doesn't lower what passes as darker"
    with scenarios {
  with_server(() => {
    scene = set_up(["ann", "bo", "cy"])
    _ = scene.agree(scene.open(["79 0 80", "78 0 80", "80 -0.8 80", "78.4 -0.85 80"]), "yynn")

    expect scene.limits(1, "darker") == "2.00 / null"
    expect scene.limits(1, "hue_plus") == "0.00 / 0.80"
    expect verdict(scene.submit("78.2 0 80")) == "passed within_limits v1"

    greener = scene.submit("78.4 -0.85 80")
    expect verdict(greener) == "failed beyond_limit v1"
    expect greener.json_at("verdict.directions") == `["hue_plus"]`
  })
}

test "a later study can show that an error was no trace, from its own version on" with scenarios {
  with_server(() => {
    scene = set_up(["ann", "bo", "cy"])
    _ = scene.agree(scene.open(["78.5 0 80", "78.4 -0.85 80"]), "yn")
    (first, earlier) = (scene.lab.get("{scene.color}/tolerances/1"), scene.submit("78.4 0 80"))
    expect scene.limits(1, "darker") == "1.50 / 1.60"
    expect verdict(earlier) == "failed beyond_limit v1"

    _ = scene.agree(scene.open(["80 -0.8 80"]), "n")
    expect scene.limits(2, "darker") == "1.50 / null"
    expect scene.limits(2, "hue_plus") == "0.00 / 0.80"
    expect verdict(scene.submit("78.4 0 80")) == "referred between_limits v2"
    expect scene.lab.get("{scene.color}/tolerances/1").body == first.body
    expect scene.lab.get(batch_path(earlier)).body == earlier.body
  })
}

// Against limits of 0.7, errors of 0.6, 0.3 and 0.2 add up to exactly 1.
const gray_limits: List<Str> = ["50.7 0 0", "50 0 0.7", "50 -0.7 0"]
const on_the_edge = "50.6 -0.2 0.3"

fn gray_limits_in(scene: Scene, version: Int) -> List<Text> {
  ["lighter", "stronger", "hue_plus"].map(direction => scene.limits(version, direction))
}

test "a batch that's exactly on the edge passes, and one just past it is referred" with scenarios {
  with_server(() => {
    scene = gray_panel(3)
    _ = scene.agree(scene.open(gray_limits), "yyy")
    expect verdict(scene.submit(on_the_edge)) == "passed within_limits v1"
    expect verdict(scene.submit("50.6 -0.21 0.3")) == "referred between_limits v1"

    wide = scene.with_gray()
    _ = wide.agree(wide.open(["90 0 0", "50 0 40"]), "yy")
    expect verdict(wide.submit("90 0 0.01")) == "referred between_limits v1"
  })
}

test "a rejected trial that's exactly on the edge lowers a limit" with scenarios {
  with_server(() => {
    scene = gray_panel(3)
    _ = scene.agree(scene.open(gray_limits + [on_the_edge]), "yyyn")
    expect gray_limits_in(scene, 1) == ["0.00 / null", "0.70 / null", "0.70 / null"]
    expect verdict(scene.submit(on_the_edge)) == "referred between_limits v1"
  })
}

test "a version that rounded its shares up still refers the rejected trial on its edge"
    with scenarios {
  with_old_server(() => {
    scene = old_gray()
    (first, batch) =
      (scene.lab.get("{scene.color}/tolerances/1"), scene.lab.get("{scene.color}/batches"))
    expect gray_limits_in(scene, 1) == ["0.70 / null", "0.70 / null", "0.70 / null"]
    expect batch.text_at("batches.0.verdict.outcome") == "referred"
    expect verdict(scene.submit(on_the_edge)) == "referred between_limits v1"
    expect verdict(scene.submit("50.59 -0.2 0.3")) == "passed within_limits v1"

    // The next closing finds the old rejection inside the limits.
    _ = scene.agree(scene.open(["49 0 0"]), "y")
    expect gray_limits_in(scene, 2) == ["0.00 / null", "0.70 / null", "0.70 / null"]
    expect verdict(scene.submit(on_the_edge)) == "referred between_limits v2"
    expect scene.lab.get("{scene.color}/tolerances/1").body == first.body
    expect scene.lab.get("{scene.color}/batches").json_at("batches.0") == batch.json_at("batches.0")
  })
}

test "a batch that arrives as a study closes is judged by the version that it names"
    with scenarios {
  with_server(() => {
    scene = set_up(["ann", "bo", "cy"])
    _ = scene.agree(scene.open(ladder), ladder_votes)
    study = scene.open(["81 0 80"])
    for judge in scene.judges { fill_in(judge, study, "y") }

    replies = simulate(only: [], () => {
      tasks.map_index(3, i => if i == 0 { scene.submit("81 0 80") } else { scene.close(study) })
    })

    expect verdict(replies[0]) is "referred untested_direction v1" | "passed within_limits v2"
    expect replies[1..].map(reply => reply.status()).sorted() == [200, 409]
  })
}

test "another viewing decides referred batches, and teaches the tolerance" with scenarios {
  with_server(() => {
    scene = set_up(["ann", "bo", "cy", "dee"])
    _ = scene.agree(scene.open(ladder), ladder_votes)
    batches = ["81 0 80", "80 0.5 80", "77.5 0 80"].map(reading => scene.submit(reading))
    study = scene.review(batches)
    for at, judge in scene.judges {
      fill_in(judge, study, if at < 2 { "yny" } else { "ynn" })
    }

    _ = scene.close(study)

    decided = batches.map(batch => scene.lab.get(batch_path(batch)))
    expect decided.map(batch => verdict(batch))
      == ["passed panel_accepted v2", "failed panel_rejected v2", "referred panel_split v2"]
    expect decided[0].json_at("earlier_verdicts") == "[{batches[0].json_at("verdict")}]"
    expect scene.lab.get("{scene.color}/batches?outcome=referred").int_at("batches.size") == 1
    expect verdict(scene.submit("80.5 0 80")) == "passed within_limits v2"

    // The one that split the panel can be viewed yet again.
    _ = scene.agree(scene.review(batches[2..]), "n")
    last = scene.lab.get(batch_path(batches[2]))
    expect verdict(last) == "failed panel_rejected v3" and last.int_at("earlier_verdicts.size") == 2
  })
}

test "only a color's own referred batches are viewed again, and each once" with scenarios {
  with_server(() => {
    scene = set_up(["ann", "bo", "cy"])
    _ = scene.agree(scene.open(ladder), ladder_votes)
    (failed, referred) = (scene.submit("70 0 80"), scene.submit("81 0 80"))
    expect scene.review([failed]).status() == 409
    expect scene.review([referred, referred]).status() == 400
    expect Scene { ..scene, color: set_up([]).color }.review([referred]).status() == 400

    // A viewing that comes to nothing leaves the batch as it was.
    study = scene.review([referred])
    for judge in scene.judges { fill_in(judge, study, "y", repeats: "n") }
    expect scene.close(study).text_at("status") == "inconclusive"
    expect scene.lab.get(batch_path(referred)).body == referred.body
  })
}

test "a judge can't tell what's on the cards" with scenarios {
  set_time_limit(5m)
  two_worlds.run(with_server, worlds => {
    (scene, dee) = (set_up(["ann", "bo", "cy"]), sign_up("dee"))
    study = worlds.secretly_either(
      owner: scene.lab,
      outsiders: scene.judges + [dee, anonymous()],
      () => scene.open(["79 0 80", "80 1 80"]),
      () => scene.open(["80 0 85", "70 -3 80"]),
    )

    _ = scene.add_judge(study, "dee")
    for judge in scene.judges + [dee] {
      fill_in(judge, study, "yn")
      _ = judge.post("{study_path(study)}/panel", `{"name":"dee"}`)
      _ = judge.post("{study_path(study)}/close", "")
      _ = judge.post("{scene.color}/batches", sample("79 0 80"))
      _ = judge.post("{scene.color}/rejudge", "")
      _ = change_password(judge, "{judge.name} password", "a new password")
    }

    _ = change_password(anonymous(), "ann password", "a new password")
  })
}

test "nobody else can tell which answer a judge gave" with scenarios {
  set_time_limit(5m)
  two_worlds.run(with_server, worlds => {
    scene = set_up(["ann", "bo", "cy"])
    (ann, study) = (scene.judges[0], scene.open(["79 0 80"]))
    (code, dee) = (study.text_at("trials.0.code"), sign_up("dee"))
    _ = worlds.secretly_either(
      owner: ann,
      outsiders: [scene.lab, scene.judges[1], dee, anonymous()],
      () => answer(ann, study, code, "accept"),
      () => answer(ann, study, code, "reject"),
    )

    _ = scene.add_judge(study, "dee")
    _ = scene.close(study)
    _ = scene.submit("79 0 80")
    _ = scene.rejudge()
    _ = set_role(scene.lab, "ann", "lab")

    // The other outsiders try the lab's writes too.
    for outsider in [scene.judges[1], dee, anonymous()] {
      _ = outsider.post("{study_path(study)}/panel", `{"name":"dee"}`)
      _ = outsider.post("{study_path(study)}/close", "")
      _ = outsider.post("{scene.color}/batches", sample("79 0 80"))
      _ = outsider.post("{scene.color}/rejudge", "")
      _ = set_role(outsider, "ann", "lab")
    }

    for outsider in [scene.lab, scene.judges[1], dee, anonymous()] {
      _ = change_password(outsider, "ann password", "a new password")
    }
  })
}

// A customer here is one panelist, on panels of their own. The set-up passes through every state of
// a study, and leaves one that can be closed but has a card still to answer. The latest version
// would pass a referred batch that's in that study, and one that isn't.
fn set_up_panelist(name: Str) -> Customer {
  var scene = set_up([name, "{name}-second", "{name}-third", "{name}-fourth"])
  changed = change_password(scene.judges[0], "{name} password", "{name} password")
  scene.judges[0] = as_user(name).with_login(changed)
  _ = set_role(scene.lab, name, "panelist")
  _ = scene.cancel(scene.open(["79 0 80"]))
  _ = scene.agree(scene.open(["79 0 80"]), "y")
  referred = ["81 0 80", "80 1 80", "80.5 0 80"].map(reading => scene.submit(reading))
  _ = scene.rejudge()
  _ = scene.agree(scene.open(["81 0 80"]), "y")
  study = scene.review(referred[..2])
  for late in ["{name}-late", "{name}-spare"] { _ = admit(scene.lab, late) }
  _ = scene.add_judge(study, "{name}-late")
  fill_in(scene.judges[0], study, "yn", identical: "yyy")
  for judge in scene.judges[1..] { fill_in(judge, study, "yn") }

  _ = admit(scene.lab, "{name}-clerk")
  _ = set_role(scene.lab, "{name}-clerk", "lab")
  _ = invite(scene.lab, "{name}-invited")
  spare = log_in(name)
  Customer {
    people: [scene.judges[0]],
    staff: [scene.lab],
    staff_only: ["/colors/*", "/studies/*", "/batches/*", "/members/*", "/invitations"],
    leavers: [(spare, spare.new_request("POST", "/logout", ""))],
  }
}

test "each route keeps panelists apart, and out of the lab's data" with scenarios {
  set_time_limit(5m)

  // An invitation's code works for whoever holds it, with no session.
  access_test.run(with_server, set_up_panelist, [:shared_input("POST /join", "code")])
}

test "no sequence of requests breaks a rule" (seed: request_search.Seed) with scenarios {
  set_time_limit(5m)
  request_search.run(with_server, seed, set_up_panelist)
}
