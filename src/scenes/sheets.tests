// A judge's sheet, and their answers.
import tasks
import server/scenarios
import ./server { with_server }
import ./steps { answer, codes_of, set_up, sheet_path, sign_up, study_path }

test "a card can be anywhere on a judge's sheet, wherever it is on another's" with scenarios {
  with_server(() => {
    scene = set_up(["ann", "bo", "cy"])
    var places = Set<(Int, Int, Int)>(), gaps = Set<(Int, Int)>()
    for _ in 0..120 {
      study = scene.open(["79 0 80"])
      cards = [study.text_at("trials.0.code"), study.text_at("trials.0.repeat_code")]
        + List.filled_by(4, at => study.text_at("identical_codes.{at}"))
      sheets = scene.judges.map(judge => codes_of(judge, study))

      for card, code in cards {
        found = sheets.map(sheet => sheet.find(code) else panic("it's on every sheet"))
        for judge, place in found {
          places.add((judge, card, place))
          gaps.add((judge, (place - found[(judge + 1) % 3]).floor_mod(6)))
        }
      }

      _ = scene.cancel(study)
    }

    expect places.size == 3 * 6 * 6 and gaps.size == 3 * 6
  })
}

test "a judge answers each of their cards once, and only they see the answer" with scenarios {
  with_server(() => {
    scene = set_up(["ann", "bo", "cy"])
    (ann, bo, stranger) = (scene.judges[0], scene.judges[1], sign_up("dee"))
    study = scene.open(["79 0 80"])
    code = ann.get(sheet_path(study)).text_at("pairs.0.code")
    for _ in 0..2 { expect answer(ann, study, code, "reject").status() == 204 }
    expect answer(ann, study, code, "accept").status() == 409
    expect answer(ann, study, "0", "accept").status() == 404
    expect answer(stranger, study, code, "accept").status() == 404
    expect answer(scene.lab, study, code, "accept").status() == 404
    expect stranger.get(sheet_path(study)).status() == 404

    expect ann.get(sheet_path(study)).text_at("pairs.0.answer") == "reject"
    expect ann.get("/sheets").int_at("sheets.0.answered") == 1
    expect not bo.get(sheet_path(study)).contains("reject")
    expect scene.lab.get(study_path(study)).json_at("panel.0") == `{"name":"ann","answered":1}`

    _ = scene.cancel(study)
    expect answer(bo, study, code, "accept").status() == 409
  })
}

test "when a judge sends both answers at once, one of them stands" with scenarios {
  with_server(() => {
    scene = set_up(["ann", "bo", "cy"])
    (ann, study) = (scene.judges[0], scene.open(["79 0 80"]))
    code = ann.get(sheet_path(study)).text_at("pairs.0.code")
    words = ["accept", "reject"]
    statuses =
      simulate(only: [], () => tasks.map_index(2, i => answer(ann, study, code, words[i]).status()))
    expect statuses.sorted() == [204, 409]
    expect ann.get(sheet_path(study)).text_at("pairs.0.answer")
      == words[if statuses[0] == 204 { 0 } else { 1 }]
  })
}
