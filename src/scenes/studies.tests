// Opening, canceling and listing studies.
import server/scenarios
import ./server { with_server }
import ./steps { set_up, study_body, study_path }

test "a color has one open study at a time, and only the lab sees its key" with scenarios {
  with_server(() => {
    scene = set_up(["ann", "bo", "cy"])
    study = scene.open(["79 0 80", "80 -0.5 80"])
    expect study.json_at("trials.1.difference") == `{"lightness":0.00,"intensity":0.00,"hue":0.50}`
    expect study.json_at("trials.1.tests") == `["hue_plus"]`
    expect scene.lab.get(study_path(study)).body == study.body
    expect scene.judges[0].get(study_path(study)).status() == 403
    expect scene.open(["78 0 80"]).status() == 409

    expect scene.cancel(study).text_at("status") == "canceled"
    expect scene.cancel(study).status() == 409
    expect scene.open(["78 0 80"]).status() == 201
    expect scene.lab.get("{scene.color}/studies").text_at("studies.1.status") == "open"
  })
}

test "a study needs real trials, and three different people from outside the lab" with scenarios {
  with_server(() => {
    scene = set_up(["ann", "bo", "cy"])
    expect scene.open([]).status() == 400
    expect scene.open(["80 0 80"]).status() == 400
    expect scene.open(List.filled(101, "79 0 80"[..])).status() == 400
    for names in ["ann bo", "ann bo ANN", "ann bo head", "ann bo nobody"] {
      body = study_body(["79 0 80"], names.words().map(name => "{name}"))
      expect scene.lab.post("{scene.color}/studies", body).status() == 400
    }
  })
}
