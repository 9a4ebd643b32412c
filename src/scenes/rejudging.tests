// Judging a color's referred batches again.
import tasks
import server/scenarios { Reply, anonymous, power_loss, start }
import ./server { with_old_server, with_server }
import ./steps {
  Scene, batch_path, fill_in, gray_after_first_study, gray_panel, listed, old_gray, set_up, verdict,
}

fn summary(reply: Reply) -> Text {
  (version, referred) = (reply.int_at("tolerance_version"), reply.int_at("referred"))
  (passed, failed) = (listed(reply, "passed", "label"), listed(reply, "failed", "label"))
  "v{version} passed [{passed.join(" ")}] failed [{failed.join(" ")}] left {referred}"
}

fn bodies(batches: Map<Text, Reply>) -> List<Text> { batches.map((_, batch) => copy batch.body) }

test "only the lab judges again, and only a color that has a tolerance" with scenarios {
  with_server(() => {
    scene = set_up(["ann"])
    expect scene.rejudge().status() == 409
    expect scene.judges[0].post("{scene.color}/rejudge", "").status() == 403
    expect anonymous().post("{scene.color}/rejudge", "").status() == 401
    expect scene.lab.post("/colors/missing/rejudge", "").status() == 404
  })
}

test "judging again by the version that referred the batches decides nothing" with scenarios {
  with_server(() => {
    scene = gray_after_first_study()
    lots = scene.submit_lots()
    reply = scene.rejudge()
    expect reply.status() == 200
    expect reply.body == `{"tolerance_version":1,"passed":[],"failed":[],"referred":8}`
    expect bodies(scene.reread(lots)) == bodies(lots)
  })
}

test "judging again decides what a new batch would be, outside an open study" with scenarios {
  with_server(() => {
    scene = gray_after_first_study()
    before = scene.run_second_study()
    expect verdict(before["A"]) == "referred between_limits v1"

    third = scene.review([before["B"]])
    keyed = scene.with_key("first")
    reply = keyed.rejudge()
    expect summary(reply) == "v2 passed [A D E] failed [C] left 4"
    expect reply.json_at("failed") == "[\{\"id\":{before["C"].json_at("id")},\"label\":\"C\"}]"

    after = scene.reread(before)
    for label in ["A", "D", "E"] { expect verdict(after[label]) == "passed within_limits v2" }
    expect verdict(after["C"]) == "failed beyond_limit v2"
    expect after["C"].json_at("verdict.directions") == `["lighter"]`
    for label in ["A", "C", "D", "E"] {
      expect after[label].json_at("earlier_verdicts") == "[{before[label].json_at("verdict")}]"
    }

    for label in ["B", "F", "G", "H", "I"] { expect after[label].body == before[label].body }

    expect keyed.rejudge().body == reply.body
    again = scene.with_key("second").rejudge()
    expect summary(again) == "v2 passed [] failed [] left 4"

    _ = scene.cancel(third)
    expect summary(scene.rejudge()) == "v2 passed [B] failed [] left 3"

    last = scene.reread(before)
    power_loss()
    start([])
    expect bodies(scene.reread(before)) == bodies(last)
    expect listed(scene.lab.get("{scene.color}/batches?outcome=referred"), "batches", "label")
      == ["F", "G", "H"]
    expect scene.review([before["A"]]).status() == 409

    // I stayed passed, though the second study lowered its limit.
    expect verdict(scene.submit("49 0 0")) == "referred between_limits v2"
  })
}

// A gray whose two referred batches its second version would pass and fail.
fn with_two_to_decide(run: fn(Scene, [Reply])) {
  with_server(() => {
    scene = gray_panel(3)
    _ = scene.agree(scene.open(["50.5 0 0"]), "y")
    batches = ["50.8 0 0", "53 0 0"].map(reading => scene.submit(reading))
    _ = scene.agree(scene.open(["51 0 0", "52 0 0"]), "yn")
    run(scene, batches)
  })
}

fn verdicts(scene: Scene, batches: [Reply]) -> List<Text> {
  batches.map(batch => {
    now = scene.lab.get(batch_path(batch))
    "{verdict(now)} after {now.int_at("earlier_verdicts.size")}"
  })
}

const undecided: List<Text> = List.filled(2, "referred between_limits v1 after 0")
const decided: List<Text> = ["passed within_limits v2 after 1", "failed beyond_limit v2 after 1"]

test "judging one color again leaves another's batches" with scenarios {
  with_two_to_decide((scene, batches) => {
    other = scene.with_gray()
    _ = other.agree(other.open(["54 0 0"]), "y")
    expect summary(other.rejudge()) == "v1 passed [] failed [] left 0"
    expect verdicts(scene, batches) == undecided
  })
}

test "whatever fails, judging again is saved whole or not at all, and once" with scenarios {
  set_time_limit(5m)
  with_two_to_decide((scene, batches) => {
    keyed = scene.with_key("only")
    reply = simulate(() => keyed.rejudge())
    if verdicts(scene, batches) != decided {
      expect verdicts(scene, batches) == undecided and reply.end is not :status(200)
    }

    expect summary(keyed.rejudge()) == "v2 passed [50.8 0 0] failed [53 0 0] left 0"
    power_loss()
    start([])
    expect verdicts(scene, batches) == decided
  })
}

test "when a study opens as two calls judge again, each batch goes to just one" with scenarios {
  with_two_to_decide((scene, batches) => {
    replies = simulate(only: [], () => {
      tasks.map_index(3, i => if i == 0 { scene.review(batches[..1]) } else { scene.rejudge() })
    })

    expect replies[1..].sum(reply => reply.int_at("failed.size")) == 1
    passed = replies[1..].sum(reply => reply.int_at("passed.size"))
    expect (replies[0].status(), passed) is (201, 0) | (409, 1)
    if passed == 1 { return }

    _ = scene.agree(replies[0], "n")
    expect verdicts(scene, batches) == ["failed panel_rejected v3 after 1", decided[1]]
  })
}

test "a batch that's judged again as its study closes gets the panel's verdict" with scenarios {
  with_two_to_decide((scene, batches) => {
    study = scene.review(batches[..1])
    for judge in scene.judges { fill_in(judge, study, "y") }
    replies = simulate(only: [], () => {
      tasks.map_index(2, i => if i == 0 { scene.close(study) } else { scene.rejudge() })
    })

    expect verdicts(scene, batches) == [
      "passed panel_accepted v3 after 1",
      "failed beyond_limit v{replies[1].int_at("tolerance_version")} after 1",
    ]
  })
}

test "an older server's batches are judged again, and its versions still round" with scenarios {
  with_old_server(() => {
    scene = old_gray()

    // An exact sum would pass the saved batch, which reads the same as a rejected trial.
    expect summary(scene.rejudge()) == "v1 passed [] failed [] left 1"

    darker = scene.submit("49.5 0 0")
    _ = scene.agree(scene.open(["49 0 0"]), "y")
    expect summary(scene.rejudge()) == "v2 passed [49.5 0 0] failed [] left 1"
    expect verdicts(scene, [darker]) == ["passed within_limits v2 after 1"]
  })
}

test "neither the plan nor judging again depends on an open study's answers" with scenarios {
  var seen = List<Text>()
  for votes in ["", "yy", "yn", "nn"] {
    with_two_to_decide((scene, batches) => {
      study = scene.review([batches[0], scene.submit("51.4 0 0")])
      if votes != "" {
        for judge in scene.judges { fill_in(judge, study, votes) }
      }

      seen.push("{scene.plan().body} {summary(scene.rejudge())} {verdicts(scene, batches)}")
    })
  }

  expect seen[0].contains("v2 passed [] failed [53 0 0] left 2")
  expect seen.all(each => each == seen[0])
}
