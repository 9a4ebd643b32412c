// What nobody may learn. Each scene runs twice with different secrets, and compares what
// outsiders see.
import server/scenarios { anonymous }
import server/two_worlds
import ./server { with_server }
import ./steps { answer, change_password, fill_in, sample, set_role, set_up, sign_up, study_path }

test "a judge can't tell what's on the cards" with scenarios {
  set_time_limit(5m)
  two_worlds.run(with_server, worlds => {
    (scene, dee) = (set_up(["ann", "bo", "cy"]), sign_up("dee"))
    study = worlds.secretly_either(
      owner: scene.lab,
      outsiders: scene.judges + [dee, anonymous()],
      () => scene.open(["79 0 80", "80 1 80"]),
      () => scene.open(["80 0 85", "70 -3 80"]),
    )

    _ = scene.add_judge(study, "dee")
    for judge in scene.judges + [dee] {
      fill_in(judge, study, "yn")
      _ = judge.post("{study_path(study)}/panel", `{"name":"dee"}`)
      _ = judge.post("{study_path(study)}/close", "")
      _ = judge.post("{scene.color}/batches", sample("79 0 80"))
      _ = judge.post("{scene.color}/rejudge", "")
      _ = change_password(judge, "{judge.name} password", "a new password")
    }

    _ = change_password(anonymous(), "ann password", "a new password")
  })
}

test "nobody else can tell which answer a judge gave" with scenarios {
  set_time_limit(5m)
  two_worlds.run(with_server, worlds => {
    scene = set_up(["ann", "bo", "cy"])
    (ann, study) = (scene.judges[0], scene.open(["79 0 80"]))
    (code, dee) = (study.text_at("trials.0.code"), sign_up("dee"))
    _ = worlds.secretly_either(
      owner: ann,
      outsiders: [scene.lab, scene.judges[1], dee, anonymous()],
      () => answer(ann, study, code, "accept"),
      () => answer(ann, study, code, "reject"),
    )

    _ = scene.add_judge(study, "dee")
    _ = scene.close(study)
    _ = scene.submit("79 0 80")
    _ = scene.rejudge()
    _ = set_role(scene.lab, "ann", "lab")

    // The other outsiders try the lab's writes too.
    for outsider in [scene.judges[1], dee, anonymous()] {
      _ = outsider.post("{study_path(study)}/panel", `{"name":"dee"}`)
      _ = outsider.post("{study_path(study)}/close", "")
      _ = outsider.post("{scene.color}/batches", sample("79 0 80"))
      _ = outsider.post("{scene.color}/rejudge", "")
      _ = set_role(outsider, "ann", "lab")
    }

    for outsider in [scene.lab, scene.judges[1], dee, anonymous()] {
      _ = change_password(outsider, "ann password", "a new password")
    }
  })
}
