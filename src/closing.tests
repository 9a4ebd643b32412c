// Scenes in which a study is closed before all of its judges have finished.
import server/scenarios { Reply }
import ./scenes/jurors { Juror }
import ./scenes/server { with_server }
import ./scenes/steps { Scene, gray_panel, fill_in, listed, set_up, study_path }

// Every early closing gets this same reply, and leaves the study as it was.
fn Scene.expect_refusal(self, study: Reply) {
  before = @lab.get(study_path(study))
  refusal = @close(study)
  expect refusal.status() == 409
  expect refusal.body == `{"error":"too_few_finished","message":"more judges have to finish first"}`
  expect @lab.get(study_path(study)).body == before.body
}

test "closing waits for the judges who could make up for an erratic one" with scenarios {
  with_server(() => {
    scene = gray_panel(5)
    study = scene.open(["50.5 0 0"])
    for at, identical in ["yyyy", "yyyy", "nnnn", "yyy", "yyy"] {
      fill_in(scene.judges[at], study, "y", identical: identical)
    }

    scene.expect_refusal(study)

    fill_in(scene.judges[3], study, "y")
    closed = scene.close(study)
    expect listed(closed, "panel", "standing")
      == ["kept", "kept", "rejected_identical", "kept", "unfinished"]
    expect closed.json_at("trials.0.votes") == `{"accepts":3,"rejects":0}`
    expect closed.text_at("trials.0.consensus") == "accepted"
  })
}

// Has a string for each of four judges, of their answers to the identical pairs. One with an empty
// string answers nothing.
fn Scene.open_and_answer(self, identical: [Str]) -> Reply {
  study = @open(["50.5 0 0"])
  for at, judge in @judges {
    if not identical[at].is_empty() { fill_in(judge, study, "y", identical: identical[at]) }
  }

  study
}

test "closing waits for any unfinished judge, but only if that could save the study"
    with scenarios {
  with_server(() => {
    scene = gray_panel(4)
    lost = scene.open_and_answer(["yyyy", "nnnn", "nnnn", "yyy"])
    expect scene.close(lost).text_at("status") == "inconclusive"

    doomed = scene.open_and_answer(["yyyy", "yyyy", "nnnn", "nnn"])
    scene.expect_refusal(doomed)
    fill_in(scene.judges[3], doomed, "y", identical: "nnnn")
    expect scene.close(doomed).text_at("status") == "inconclusive"

    abandoned = scene.open_and_answer(["yyyy", "yyyy", "nnnn", ""])
    scene.expect_refusal(abandoned)
    expect scene.cancel(abandoned).text_at("status") == "canceled"
  })
}

type Jury = List<Juror> where 3 <= it.size <= 6

// The votes are drawn too, and have no part in what's expected.
test "whatever the votes, a study is only given up once nobody on its panel could save it" (
  jury: Jury,
) with scenarios {
  set_time_limit(5m)
  with_server(() => {
    scene = gray_panel(jury.size)
    study = scene.open(["50.5 0 0"])
    for at, juror in jury { juror.answer_as(scene.judges[at], study) }

    kept = jury.count(juror => juror.conduct.is_kept)
    finished = jury.count(juror => juror.conduct.has_finished)
    if kept >= 3 {
      expect scene.close(study).text_at("status") == "closed"
    } else if finished >= 3 and kept + (jury.size - finished) < 3 {
      expect scene.close(study).text_at("status") == "inconclusive"
    } else {
      scene.expect_refusal(study)
    }
  })
}
