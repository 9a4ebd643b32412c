// The limits that studies lead to, version by version.
import server/scenarios
import ./server { with_old_server, with_server }
import ./steps { Scene, batch_path, gray_panel, ladder, ladder_votes, old_gray, set_up, verdict }

test "a later study adds to the earlier ones, in a new version" with scenarios {
  with_server(() => {
    scene = set_up(["ann", "bo", "cy"])
    _ = scene.agree(scene.open(ladder), ladder_votes)
    first = scene.lab.get("{scene.color}/tolerances/1")
    _ = scene.agree(scene.open(["81 0 80"]), "y")

    versions = scene.lab.get("{scene.color}/tolerances")
    expect versions.int_at("tolerances.0.version") == 2
    expect versions.json_at("tolerances.0.limits.lighter.pass_up_to") == "1.00"
    expect versions.json_at("tolerances.0.limits.darker") == first.json_at("limits.darker")
    expect versions.json_at("tolerances.1") == first.body
    expect scene.lab.get("{scene.color}/tolerances/3").status() == 404
  })
}

test "a trial that's green enough to be rejected doesn't fail a batch that's only darker"
    with scenarios {
  darker_and_greener = each("78.4 -0.85 80", "78.4 -0.8 80")
  with_server(() => {
    scene = set_up(["ann", "bo", "cy"])
    _ = scene.agree(scene.open(["78.5 0 80", "80 -0.8 80", darker_and_greener]), "ynn")

    expect scene.limits(1, "darker") == "1.50 / null"
    expect scene.limits(1, "hue_plus") == "0.00 / 0.80"
    expect verdict(scene.submit("78.4 0 80")) == "referred between_limits v1"
  })
}

test "less green than any that was rejected is a trace, so darker takes the blame" with scenarios {
  with_server(() => {
    scene = set_up(["ann", "bo", "cy"])
    _ = scene.agree(scene.open(["78.5 0 80", "80 -0.8 80", "78.4 -0.79 80"]), "ynn")

    expect scene.limits(1, "darker") == "1.50 / 1.60"
    expect verdict(scene.submit("78.4 0 80")) == "failed beyond_limit v1"
  })
}

test "darker fails from the trial that had nothing else to blame" with scenarios {
  with_server(() => {
    scene = set_up(["ann", "bo", "cy"])
    _ = scene.agree(scene.open(["78.5 0 80", "80 -0.8 80", "78.4 -0.85 80", "77.5 0 80"]), "ynnn")

    expect scene.limits(1, "darker") == "1.50 / 2.50"
    expect verdict(scene.submit("78 0 80")) == "referred between_limits v1"
    expect verdict(scene.submit("77.5 0 80")) == "failed beyond_limit v1"
  })
}

test "a trial that's green enough to be rejected doesn't lower what passes as darker"
    with scenarios {
  with_server(() => {
    scene = set_up(["ann", "bo", "cy"])
    _ = scene.agree(scene.open(["79 0 80", "78 0 80", "80 -0.8 80", "78.4 -0.85 80"]), "yynn")

    expect scene.limits(1, "darker") == "2.00 / null"
    expect scene.limits(1, "hue_plus") == "0.00 / 0.80"
    expect verdict(scene.submit("78.2 0 80")) == "passed within_limits v1"

    greener = scene.submit("78.4 -0.85 80")
    expect verdict(greener) == "failed beyond_limit v1"
    expect greener.json_at("verdict.directions") == `["hue_plus"]`
  })
}

test "a later study can show that an error was no trace, from its own version on" with scenarios {
  with_server(() => {
    scene = set_up(["ann", "bo", "cy"])
    _ = scene.agree(scene.open(["78.5 0 80", "78.4 -0.85 80"]), "yn")
    (first, earlier) = (scene.lab.get("{scene.color}/tolerances/1"), scene.submit("78.4 0 80"))
    expect scene.limits(1, "darker") == "1.50 / 1.60"
    expect verdict(earlier) == "failed beyond_limit v1"

    _ = scene.agree(scene.open(["80 -0.8 80"]), "n")
    expect scene.limits(2, "darker") == "1.50 / null"
    expect scene.limits(2, "hue_plus") == "0.00 / 0.80"
    expect verdict(scene.submit("78.4 0 80")) == "referred between_limits v2"
    expect scene.lab.get("{scene.color}/tolerances/1").body == first.body
    expect scene.lab.get(batch_path(earlier)).body == earlier.body
  })
}

// Against limits of 0.7, errors of 0.6, 0.3 and 0.2 add up to exactly 1.
const gray_limits: List<Str> = ["50.7 0 0", "50 0 0.7", "50 -0.7 0"]
const on_the_edge = "50.6 -0.2 0.3"

fn gray_limits_in(scene: Scene, version: Int) -> List<Text> {
  ["lighter", "stronger", "hue_plus"].map(direction => scene.limits(version, direction))
}

test "a batch that's exactly on the edge passes, and one just past it is referred" with scenarios {
  with_server(() => {
    scene = gray_panel(3)
    _ = scene.agree(scene.open(gray_limits), "yyy")
    expect verdict(scene.submit(on_the_edge)) == "passed within_limits v1"
    expect verdict(scene.submit("50.6 -0.21 0.3")) == "referred between_limits v1"

    wide = scene.with_gray()
    _ = wide.agree(wide.open(["90 0 0", "50 0 40"]), "yy")
    expect verdict(wide.submit("90 0 0.01")) == "referred between_limits v1"
  })
}

test "a rejected trial that's exactly on the edge lowers a limit" with scenarios {
  with_server(() => {
    scene = gray_panel(3)
    _ = scene.agree(scene.open(gray_limits + [on_the_edge]), "yyyn")
    expect gray_limits_in(scene, 1) == ["0.00 / null", "0.70 / null", "0.70 / null"]
    expect verdict(scene.submit(on_the_edge)) == "referred between_limits v1"
  })
}

test "a version that rounded its shares up still refers the rejected trial on its edge"
    with scenarios {
  with_old_server(() => {
    scene = old_gray()
    (first, batch) =
      (scene.lab.get("{scene.color}/tolerances/1"), scene.lab.get("{scene.color}/batches"))
    expect gray_limits_in(scene, 1) == ["0.70 / null", "0.70 / null", "0.70 / null"]
    expect batch.text_at("batches.0.verdict.outcome") == "referred"
    expect verdict(scene.submit(on_the_edge)) == "referred between_limits v1"
    expect verdict(scene.submit("50.59 -0.2 0.3")) == "passed within_limits v1"

    // The next closing finds the old rejection inside the limits.
    _ = scene.agree(scene.open(["49 0 0"]), "y")
    expect gray_limits_in(scene, 2) == ["0.00 / null", "0.70 / null", "0.70 / null"]
    expect verdict(scene.submit(on_the_edge)) == "referred between_limits v2"
    expect scene.lab.get("{scene.color}/tolerances/1").body == first.body
    expect scene.lab.get("{scene.color}/batches").json_at("batches.0") == batch.json_at("batches.0")
  })
}

test "a rejection that uses as much of two limits lowers lighter before stronger" with scenarios {
  with_server(() => {
    scene = gray_panel(3)
    accepted: List<Str> = ["50.4 0 0", "51 0 0", "50 0 0.4", "50 0 1"]
    _ = scene.agree(scene.open(accepted + ["50.6 0 0.6"]), "yyyyn")
    expect scene.limits(1, "lighter") == "0.40 / null"
    expect scene.limits(1, "stronger") == "1.00 / null"
  })
}
