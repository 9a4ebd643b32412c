// Opening, canceling and listing studies.
import server/scenarios { Reply }
import ./server { with_server }
import ./steps {
  Scene, answer, gray_panel, listed, pages, set_up, sheet_path, study_body, study_path,
}

test "a color has one open study at a time, and only the lab sees its key" with scenarios {
  with_server(() => {
    scene = set_up(["ann", "bo", "cy"])
    study = scene.open(["79 0 80", "80 -0.5 80"])
    expect study.json_at("trials.1.difference") == `{"lightness":0.00,"intensity":0.00,"hue":0.50}`
    expect study.json_at("trials.1.tests") == `["hue_plus"]`
    expect scene.lab.get(study_path(study)).body == study.body
    expect scene.judges[0].get(study_path(study)).status() == 403
    expect scene.open(["78 0 80"]).status() == 409

    expect scene.cancel(study).text_at("status") == "canceled"
    expect scene.cancel(study).status() == 409
    expect scene.open(["78 0 80"]).status() == 201
    expect scene.lab.get("{scene.color}/studies").text_at("studies.1.status") == "open"
  })
}

test "a study needs real trials, and three different people from outside the lab" with scenarios {
  with_server(() => {
    scene = set_up(["ann", "bo", "cy"])
    expect scene.open([]).status() == 400
    expect scene.open(["80 0 80"]).status() == 400
    expect scene.open(List.filled(101, "79 0 80"[..])).status() == 400
    for names in ["ann bo", "ann bo ANN", "ann bo head", "ann bo nobody"] {
      body = study_body(["79 0 80"], names.words().map(name => "{name}"))
      expect scene.lab.post("{scene.color}/studies", body).status() == 400
    }
  })
}

// A gray with three studies of one trial, of which the first and the third closed. The lab canceled
// the second, in which ann had rejected one card.
fn with_three_studies(run: fn(Scene, [Reply])) {
  with_server(() => {
    scene = gray_panel(3)
    first = scene.agree(scene.open(["50.5 0 0"]), "y")
    second = scene.open(["51 0 0"])
    _ = answer(scene.judges[0], second, second.text_at("trials.0.code"), "reject")
    _ = scene.cancel(second)
    third = scene.agree(scene.open(["49.5 0 0"]), "y")
    expect third.int_at("tolerance_version") == 2
    run(scene, [first, second, third])
  })
}

test "studies are listed oldest first, and sheets and tolerances newest first" with scenarios {
  with_three_studies((scene, studies) => {
    ids = studies.map(study => study.text_at("id"))
    expect pages(scene.lab, "{scene.color}/studies?limit=2", "studies", "id")
      == [[ids[0], ids[1]], [ids[2]]]
    expect pages(scene.judges[0], "/sheets?limit=2", "sheets", "id") == [[ids[2], ids[1]], [ids[0]]]
    expect pages(scene.lab, "{scene.color}/tolerances?limit=1", "tolerances", "version")
      == [["2"], ["1"]]
  })
}

test "a canceled study shows a judge their answers, and the lab only how many" with scenarios {
  with_three_studies((scene, studies) => {
    sheet = scene.judges[0].get(sheet_path(studies[1]))
    expect sheet.json_at("is_open") == "false"
    expect listed(sheet, "pairs", "answer").sorted()
      == ["null", "null", "null", "null", "null", "reject"]

    canceled = scene.lab.get(study_path(studies[1]))
    expect canceled.json_at("panel.0") == `{"name":"ann","answered":1}`
    for field in [`"standing"`, `"votes"`, `"consensus"`] { expect not canceled.contains(field) }
  })
}
