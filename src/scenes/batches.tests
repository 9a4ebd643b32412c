// A batch's first verdict, and the one that another viewing gives it.
import tasks
import server/scenarios { Reply, move_clock }
import ./server { with_server }
import ./steps {
  Scene, batch_path, fill_in, gray_panel, ladder, ladder_votes, pages, set_up, verdict,
}

test "a batch is passed, failed or referred by the direction of its error" with scenarios {
  with_server(() => {
    scene = set_up(["ann", "bo", "cy"])
    expect scene.submit("80 0 80").status() == 409
    _ = scene.agree(scene.open(ladder), ladder_votes)

    expect verdict(scene.submit("80 0 80")) == "passed within_limits v1"
    expect verdict(scene.submit("79 0 80")) == "passed within_limits v1"
    expect verdict(scene.submit("77.5 0 80")) == "referred between_limits v1"

    greener = scene.submit("79 -0.8 80")
    expect verdict(greener) == "failed beyond_limit v1"
    expect greener.json_at("verdict.directions") == `["hue_plus"]`

    redder = scene.submit("79 0.01 80")
    expect verdict(redder) == "referred untested_direction v1"
    expect redder.json_at("verdict.directions") == `["hue_minus"]`

    expect scene.lab.get("{scene.color}/batches").int_at("batches.size") == 5
    referred = scene.lab.get("{scene.color}/batches?outcome=referred")
    expect referred.int_at("batches.size") == 2 and referred.json_at("batches.1") == redder.body
  })
}

test "a new version leaves earlier verdicts as they were" with scenarios {
  with_server(() => {
    scene = set_up(["ann", "bo", "cy"])
    _ = scene.agree(scene.open(ladder), ladder_votes)
    earlier = scene.submit("79 0 80")
    _ = scene.agree(scene.open(["79.5 0 80"]), "n")

    expect verdict(scene.submit("79 0 80")) == "referred between_limits v2"
    expect verdict(scene.lab.get(batch_path(earlier))) == "passed within_limits v1"
  })
}

test "a batch that arrives as a study closes is judged by the version that it names"
    with scenarios {
  with_server(() => {
    scene = set_up(["ann", "bo", "cy"])
    _ = scene.agree(scene.open(ladder), ladder_votes)
    study = scene.open(["81 0 80"])
    for judge in scene.judges { fill_in(judge, study, "y") }

    replies = simulate(only: [], () => {
      tasks.map_index(3, i => if i == 0 { scene.submit("81 0 80") } else { scene.close(study) })
    })

    expect verdict(replies[0]) is "referred untested_direction v1" | "passed within_limits v2"
    expect replies[1..].map(reply => reply.status()).sorted() == [200, 409]
  })
}

test "another viewing decides referred batches, and teaches the tolerance" with scenarios {
  with_server(() => {
    scene = set_up(["ann", "bo", "cy", "dee"])
    _ = scene.agree(scene.open(ladder), ladder_votes)
    batches = ["81 0 80", "80 0.5 80", "77.5 0 80"].map(reading => scene.submit(reading))
    study = scene.review(batches)
    for at, judge in scene.judges {
      fill_in(judge, study, if at < 2 { "yny" } else { "ynn" })
    }

    _ = scene.close(study)

    decided = batches.map(batch => scene.lab.get(batch_path(batch)))
    expect decided.map(batch => verdict(batch))
      == ["passed panel_accepted v2", "failed panel_rejected v2", "referred panel_split v2"]
    expect decided[0].json_at("earlier_verdicts") == "[{batches[0].json_at("verdict")}]"
    expect scene.lab.get("{scene.color}/batches?outcome=referred").int_at("batches.size") == 1
    expect verdict(scene.submit("80.5 0 80")) == "passed within_limits v2"

    // The one that split the panel can be viewed yet again.
    _ = scene.agree(scene.review(batches[2..]), "n")
    last = scene.lab.get(batch_path(batches[2]))
    expect verdict(last) == "failed panel_rejected v3" and last.int_at("earlier_verdicts.size") == 2
  })
}

test "only a color's own referred batches are viewed again, and each once" with scenarios {
  with_server(() => {
    scene = set_up(["ann", "bo", "cy"])
    _ = scene.agree(scene.open(ladder), ladder_votes)
    (failed, referred) = (scene.submit("70 0 80"), scene.submit("81 0 80"))
    expect scene.review([failed]).status() == 409
    expect scene.review([referred, referred]).status() == 400
    expect Scene { ..scene, color: set_up([]).color }.review([referred]).status() == 400

    // A viewing that comes to nothing leaves the batch as it was.
    study = scene.review([referred])
    for judge in scene.judges { fill_in(judge, study, "y", repeats: "n") }
    expect scene.close(study).text_at("status") == "inconclusive"
    expect scene.lab.get(batch_path(referred)).body == referred.body
  })
}

// A gray that passes up to 1 and fails from 2, both as lighter and as stronger. Its batches are A
// to E, in that order.
fn with_five_batches(run: fn(Scene, [Reply])) {
  with_server(() => {
    scene = gray_panel(3)
    _ = scene.agree(scene.open(["51 0 0", "50 0 1", "52 0 0", "50 0 2"]), "yynn")
    run(scene, [
      scene.submit("51.5 0 0.1", "A"),
      scene.submit("52 0 2", "B"),
      scene.submit("50.5 0 0.5", "C"),
      scene.submit("52 0 1.5", "D"),
      scene.submit("49 0.1 2", "E"),
    ])
  })
}

test "a verdict names the directions behind it" with scenarios {
  with_five_batches((_, batches) => {
    expect batches.map(batch => "{verdict(batch)} {batch.json_at("verdict.directions")}") == [
      `referred between_limits v1 ["lighter","stronger"]`,
      `failed beyond_limit v1 ["lighter","stronger"]`,
      `passed within_limits v1 []`,
      `failed beyond_limit v1 ["lighter"]`,
      `referred untested_direction v1 ["darker","hue_minus"]`,
    ]
  })
}

fn Scene.labels_by_page(self, query: Str) -> List<List<Text>> {
  pages(@lab, "{@color}/batches?{query}", "batches", "label")
}

test "batches are listed by their latest outcome, oldest first" with scenarios {
  with_five_batches((scene, batches) => {
    expect scene.labels_by_page("outcome=passed") == [["C"]]
    expect scene.labels_by_page("outcome=failed&limit=1") == [["B"], ["D"]]
    expect scene.lab.get("{scene.color}/batches?outcome=split").status() == 400
    expect scene.lab.get("{scene.color}/batches?limit=101").text_at("field") == "limit"

    _ = scene.agree(scene.review(batches[..1]), "n")
    viewed = scene.lab.get(batch_path(batches[0]))
    expect verdict(viewed) == "failed panel_rejected v2"
    expect viewed.json_at("verdict.directions") == "[]"
    expect viewed.json_at("earlier_verdicts.0.directions") == `["lighter","stronger"]`
    expect scene.labels_by_page("outcome=failed") == [["A", "B", "D"]]
    expect scene.labels_by_page("outcome=referred") == [["E"]]
  })
}

test "a batch can be sent again with its key for a day, and then becomes another" with scenarios {
  with_server(() => {
    scene = gray_panel(3)
    _ = scene.agree(scene.open(["51 0 0"]), "y")
    keyed = scene.with_key("only")
    first = keyed.submit("50.5 0 0")

    move_clock(23h)
    repeat = keyed.submit("50.5 0 0")
    expect repeat.status() == 201 and repeat.body == first.body

    move_clock(2h)
    late = keyed.submit("50.5 0 0")
    expect late.status() == 201 and late.text_at("id") != first.text_at("id")
    expect scene.lab.get("{scene.color}/batches").int_at("batches.size") == 2
  })
}
