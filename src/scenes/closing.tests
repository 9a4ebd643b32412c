// Closing a study: who's screened out, and when it's too early.
import server/scenarios { Reply, power_loss, start }
import ./jurors { Juror }
import ./server { with_server }
import ./steps {
  Scene, batch_path, fill_in, gray_panel, ladder, ladder_votes, listed, set_up, study_path, verdict,
}

test "closing screens out erratic judges, and fits limits to the rest" with scenarios {
  with_server(() => {
    scene = set_up(["ann", "bo", "cy", "dee", "eve", "flo"])
    study = scene.open(ladder)
    fill_in(scene.judges[0], study, "ynyn")
    fill_in(scene.judges[1], study, "ynyn", repeats: "nnyn", identical: "yyyn")
    fill_in(scene.judges[2], study, "yyyn")
    fill_in(scene.judges[3], study, "nyny", repeats: "ynny")
    fill_in(scene.judges[4], study, "nyny", identical: "yynn")
    fill_in(scene.judges[5], study, "nyny", identical: "yyy")
    expect not scene.lab.get(study_path(study)).contains("accepts")

    closed = scene.close(study)
    expect listed(closed, "panel", "standing")
      == ["kept", "kept", "kept", "contradicted_self", "rejected_identical", "unfinished"]
    expect closed.json_at("trials.0.votes") == `{"accepts":3,"rejects":0}`
    expect closed.json_at("trials.1.votes") == `{"accepts":1,"rejects":2}`
    expect closed.int_at("tolerance_version") == 1
    expect scene.close(study).status() == 409

    version = scene.lab.get("{scene.color}/tolerances/1")
    expect version.json_at("limits.darker")
      == `{"looks":"darker","is_tested":true,"pass_up_to":2.00,"fail_from":3.00}`
    expect version.json_at("limits.hue_plus")
      == `{"looks":"greener","is_tested":true,"pass_up_to":0.40,"fail_from":0.80}`
    expect version.json_at("limits.hue_minus")
      == `{"looks":"redder","is_tested":false,"pass_up_to":0.00,"fail_from":null}`
  })
}

test "a judge who's erratic in both ways is dropped for the identical pairs" with scenarios {
  with_server(() => {
    scene = gray_panel(4)
    study = scene.open(["50.5 0 0"])
    for judge in scene.judges[..3] { fill_in(judge, study, "y") }
    fill_in(scene.judges[3], study, "y", repeats: "n", identical: "nnnn")

    closed = scene.close(study)
    expect listed(closed, "panel", "name standing")[3] == "dee rejected_identical"
    expect closed.json_at("trials.0.votes") == `{"accepts":3,"rejects":0}`
    expect closed.text_at("trials.0.consensus") == "accepted"
  })
}

test "with fewer than three sound judges, there are no tallies and no tolerance" with scenarios {
  with_server(() => {
    scene = set_up(["ann", "bo", "cy"])
    study = scene.open(ladder)
    for judge in scene.judges[..2] { fill_in(judge, study, ladder_votes) }
    expect scene.close(study).status() == 409

    fill_in(scene.judges[2], study, "nnnn", identical: "nnnn")
    closed = scene.close(study)
    expect closed.text_at("status") == "inconclusive" and not closed.contains("accepts")
    expect scene.lab.get("{scene.color}/tolerances").int_at("tolerances.size") == 0
  })
}

// Every early closing gets this same reply, and leaves the study as it was.
fn Scene.expect_refusal(self, study: Reply) {
  before = @lab.get(study_path(study))
  refusal = @close(study)
  expect refusal.status() == 409
  expect refusal.body == `{"error":"too_few_finished","message":"more judges have to finish first"}`
  expect @lab.get(study_path(study)).body == before.body
}

test "closing waits for the judges who could make up for an erratic one" with scenarios {
  with_server(() => {
    scene = gray_panel(5)
    study = scene.open(["50.5 0 0"])
    for at, identical in ["yyyy", "yyyy", "nnnn", "yyy", "yyy"] {
      fill_in(scene.judges[at], study, "y", identical: identical)
    }

    scene.expect_refusal(study)

    fill_in(scene.judges[3], study, "y")
    closed = scene.close(study)
    expect listed(closed, "panel", "standing")
      == ["kept", "kept", "rejected_identical", "kept", "unfinished"]
    expect closed.json_at("trials.0.votes") == `{"accepts":3,"rejects":0}`
    expect closed.text_at("trials.0.consensus") == "accepted"
  })
}

// Has a string for each of four judges, of their answers to the identical pairs. One with an empty
// string answers nothing.
fn Scene.open_and_answer(self, identical: [Str]) -> Reply {
  study = @open(["50.5 0 0"])
  for at, judge in @judges {
    if not identical[at].is_empty() { fill_in(judge, study, "y", identical: identical[at]) }
  }

  study
}

test "closing waits for any unfinished judge, but only if that could save the study"
    with scenarios {
  with_server(() => {
    scene = gray_panel(4)
    lost = scene.open_and_answer(["yyyy", "nnnn", "nnnn", "yyy"])
    expect scene.close(lost).text_at("status") == "inconclusive"

    doomed = scene.open_and_answer(["yyyy", "yyyy", "nnnn", "nnn"])
    scene.expect_refusal(doomed)
    fill_in(scene.judges[3], doomed, "y", identical: "nnnn")
    expect scene.close(doomed).text_at("status") == "inconclusive"

    abandoned = scene.open_and_answer(["yyyy", "yyyy", "nnnn", ""])
    scene.expect_refusal(abandoned)
    expect scene.cancel(abandoned).text_at("status") == "canceled"
  })
}

type Jury = List<Juror> where 3 <= it.size <= 6

// The votes are drawn too, and have no part in what's expected.
test "whatever the votes, a study is only given up once nobody on its panel could save it" (
  jury: Jury,
) with scenarios {
  set_time_limit(5m)
  with_server(() => {
    scene = gray_panel(jury.size)
    study = scene.open(["50.5 0 0"])
    for at, juror in jury { juror.answer_as(scene.judges[at], study) }

    kept = jury.count(juror => juror.conduct.is_kept)
    finished = jury.count(juror => juror.conduct.has_finished)
    if kept >= 3 {
      expect scene.close(study).text_at("status") == "closed"
    } else if finished >= 3 and kept + (jury.size - finished) < 3 {
      expect scene.close(study).text_at("status") == "inconclusive"
    } else {
      scene.expect_refusal(study)
    }
  })
}

test "whatever fails, a closing is saved whole or not at all" with scenarios {
  set_time_limit(5m)
  with_server(() => {
    scene = set_up(["ann", "bo", "cy"])
    _ = scene.agree(scene.open(["79 0 80"]), "y")
    batch = scene.submit("81 0 80")
    study = scene.review([batch])
    for judge in scene.judges { fill_in(judge, study, "y") }

    reply = simulate(() => scene.close(study))
    is_closed = scene.lab.get(study_path(study)).text_at("status") == "closed"
    if reply.end is :status(200) { expect is_closed }
    expect (scene.lab.get("{scene.color}/tolerances/2").status() == 200) == is_closed
    expect (verdict(scene.lab.get(batch_path(batch))) == "passed panel_accepted v2") == is_closed

    expect scene.close(study).status() == if is_closed { 409 } else { 200 }
    power_loss()
    start([])
    expect scene.lab.get("{scene.color}/tolerances").int_at("tolerances.size") == 2
    expect scene.lab.get(batch_path(batch)).int_at("earlier_verdicts.size") == 1
  })
}
