// Planning a color's next study. ../planning.tests compares plans with a slow model.
import server/scenarios { Reply, anonymous }
import ../cielab { Direction }
import ./server { with_old_server, with_server }
import ./steps {
  Scene, fill_in, gray_after_first_study, gray_panel, listed, old_gray, set_up, verdict,
}

// A line for each direction, such as "lighter 3: 0.83 1.16", where 3 are waiting.
fn outline(plan: Reply) -> List<Text> {
  headings = listed(plan, "directions", "direction waiting")
  List.filled_by(headings.size, at => {
    (["{headings[at]}:"] + listed(plan, "directions.{at}.trials", "amount")).join(" ")
  })
}

// The directions in which batches wait, such as "stronger 3, lighter 2".
fn waiting_in(plan: Reply) -> Text {
  outline(plan).map(line => "{line.cut(':').0}").filter(line => not line.ends_with(" 0")).join(", ")
}

fn path_to(plan: Reply, direction: Direction) -> Text {
  at = listed(plan, "directions", "direction").find(direction.name)
    else panic("a plan has every direction")

  "directions.{at}"
}

// Each is "L a b".
fn targets(plan: Reply, direction: Direction) -> List<Text> {
  listed(plan, "{path_to(plan, direction)}.trials", "target.l target.a target.b")
}

// The label of each trial's batch, or "-" if it has none.
fn Scene.stand_ins(self, direction: Direction) -> Text {
  plan = @plan()
  labels = listed(plan, "{path_to(plan, direction)}.trials", "batch").map(id => {
    if id == "null" { "-" } else { @lab.get("/batches/{id}").text_at("label") }
  })

  labels.join(", ")
}

test "only the lab sees a plan, and only of a color that exists" with scenarios {
  with_server(() => {
    scene = set_up(["ann"])
    expect scene.judges[0].get("{scene.color}/plan").status() == 403
    expect anonymous().get("{scene.color}/plan").status() == 401
    expect scene.lab.get("/colors/missing/plan").status() == 404
  })
}

test "a new color's plan is a study that tests each direction twice" with scenarios {
  with_server(() => {
    scene = set_up(["ann", "bo", "cy", "dee"])
    plan = scene.plan()
    expect plan.json_at("tolerance_version") == "null" and plan.int_at("decidable") == 0
    order = ["lighter", "darker", "stronger", "duller", "hue_plus", "hue_minus"]
    expect outline(plan) == order.map(name => "{name} 0: 0.40 1.00")
    expect plan.json_at("directions.0.waiting") == "0"
    expect plan.json_at("directions.0.trials.0")
      == `{"amount":0.40,"target":{"l":80.40,"a":0.00,"b":80.00},"batch":null}`
    expect Direction.all.map(each => targets(plan, each)[1]) == [
      "81.00 0.00 80.00",
      "79.00 0.00 80.00",
      "80.00 0.00 81.00",
      "80.00 0.00 79.00",
      "80.00 -1.00 79.99",
      "80.00 1.00 79.99",
    ]

    for direction in Direction.all { expect scene.stand_ins(direction) == "-, -" }

    readings = Direction.all.flat_map(each => targets(plan, each))
    study = scene.open(readings.map(each => each[..]))
    for at in 0..12 {
      expect study.json_at("trials.{at}.tests") == "[\"{order[at / 2]}\"]"
    }
  })
}

test "a target follows its standard's hue, and is left out if nobody could mix it" with scenarios {
  with_server(() => {
    scene = set_up(["ann", "bo", "cy", "dee"])
    orange = scene.with_standard("45 30 40").plan()
    expect targets(orange, :stronger)[1] == "45.00 30.60 40.80"
    expect targets(orange, :hue_plus)[1] == "45.00 29.19 40.59"
    expect targets(orange, :hue_minus)[1] == "45.00 30.79 39.39"
    expect orange.text_at("{path_to(orange, :hue_plus)}.looks") == "yellower"

    white = scene.with_standard("99.5 0 2").plan()
    expect targets(white, :lighter) == ["99.90 0.00 2.00"]
    expect targets(white, :hue_plus) == ["99.50 -0.40 2.00", "99.50 -1.00 2.00"]

    faint = scene.with_standard("50 3 4")
    _ = faint.agree(faint.open(["50 0.48 0.64"]), "y")
    expect outline(faint.plan())[3] == "duller 0: 4.60"
    expect targets(faint.plan(), :duller) == ["50.00 0.24 0.32"]
  })
}

test "a plan looks between the limits, and starts where the most batches wait" with scenarios {
  with_server(() => {
    scene = gray_after_first_study()
    expect outline(scene.plan()) == [
      "lighter 0: 0.83 1.16",
      "darker 0:",
      "stronger 0: 0.56 0.63",
      "duller 0: 0.90 1.50",
      "hue_plus 0: 0.40 1.00",
      "hue_minus 0: 0.40 1.00",
    ]

    _ = scene.submit_lots()
    plan = scene.plan()
    expect plan.int_at("tolerance_version") == 1 and plan.int_at("decidable") == 0
    expect outline(plan) == [
      "hue_plus 4: 0.40 1.00",
      "lighter 3: 0.83 1.16",
      "stronger 1: 0.56 0.63",
      "darker 0:",
      "duller 0: 0.90 1.50",
      "hue_minus 0: 0.40 1.00",
    ]
  })
}

test "a batch that the latest version would decide is no longer waiting" with scenarios {
  with_server(() => {
    scene = gray_after_first_study()
    lots = scene.run_second_study()
    plan = scene.plan()
    expect plan.int_at("tolerance_version") == 2 and plan.int_at("decidable") == 5
    expect outline(plan)[..4] == [
      "hue_plus 2: 0.77 1.35",
      "stronger 1: 0.56 0.63",
      "lighter 0: 1.00 1.10",
      "darker 0: 0.40 1.09",
    ]

    _ = scene.review([lots["B"]])
    expect scene.plan().int_at("decidable") == 4
    _ = scene.rejudge()
    expect scene.plan().int_at("decidable") == 0 and outline(scene.plan()) == outline(plan)
  })
}

test "a plan names a waiting batch that's near a trial, unless it's in a study or split one"
    with scenarios {
  with_server(() => {
    scene = gray_after_first_study()
    f = scene.submit_lots()["F"]
    before = scene.plan()
    expect Direction.all.map(each => scene.stand_ins(each))
      == ["A, -", "", "H, -", "-, -", "D, F", "-, -"]

    without_f = before.body.replace(f.json_at("id"), "null")
    canceled = scene.review([f])
    expect scene.plan().body == without_f
    _ = scene.cancel(canceled)
    expect scene.plan().body == before.body

    study = scene.open_second_study(f)
    expect scene.plan().body == without_f
    scene.answer_second_study(study)
    expect scene.plan().body == without_f

    _ = scene.close(study)
    _ = scene.rejudge()
    expect scene.stand_ins(:hue_plus) == "-, -"
  })
}

test "the nearest batch wins, then the oldest, and the smaller amount picks first" with scenarios {
  with_server(() => {
    scene = gray_after_first_study()
    for reading in ["50.93 0 0", "50.73 0 0", "51.25 0 0", "51.1 0 0"] { _ = scene.submit(reading) }
    expect scene.stand_ins(:lighter) == "50.93 0 0, 51.1 0 0"

    // The amounts are 0.56 and 0.63.
    for reading in ["50 0 0.69", "50 0 0.63"] { _ = scene.submit(reading) }
    expect scene.stand_ins(:stronger) == "50 0 0.63, 50 0 0.69"
  })
}

test "an older server's color has a plan" with scenarios {
  with_old_server(() => {
    plan = old_gray().plan()
    expect plan.int_at("tolerance_version") == 1 and plan.int_at("decidable") == 0

    // Its one batch is referred for the sum of its errors, of which lighter is the largest.
    expect outline(plan)[..2] == ["lighter 1: 1.10 1.70", "darker 0: 0.40 1.00"]
  })
}

// Runs a study. `votes` has a y or an n for each trial, or an s to split two against two.
fn Scene.find(self, readings: [Str], votes: Str) {
  study = @open(readings)
  for at, judge in @judges {
    fill_in(judge, study, votes.replace("s", if at < 2 { "y" } else { "n" }))
  }

  expect @close(study).text_at("status") == "closed"
}

test "a plan works in from both sides of a disputed range, until its batch passes" with scenarios {
  with_server(() => {
    scene = gray_panel(4)
    scene.find(["52 0 0", "50.3 0 0"], "yn")
    expect verdict(scene.submit("50.2 0 0")) == "referred between_limits v1"
    expect outline(scene.plan())[0] == "lighter 1: 0.15 2.40"
    expect scene.stand_ins(:lighter) == "50.2 0 0, -"

    scene.find(["50.15 0 0", "52.4 0 0"], "yn")
    expect outline(scene.plan())[0] == "lighter 1: 0.22 2.20"
    expect scene.stand_ins(:lighter) == "50.2 0 0, -"

    scene.find(["50.22 0 0", "52.2 0 0"], "yn")
    expect outline(scene.plan())[0] == "lighter 0: 2.10"
    expect scene.stand_ins(:lighter) == "-"
    expect scene.rejudge().text_at("passed.0.label") == "50.2 0 0"
  })
}

test "a plan names no batch in a disputed range, and stops 0.12 short of each side" with scenarios {
  with_server(() => {
    scene = gray_panel(4)
    scene.find(["50.5 0 0", "50.62 0 0", "50.74 0 0"], "ysn")
    expect verdict(scene.submit("50.62 0 0")) == "referred between_limits v1"
    expect outline(scene.plan())[0] == "lighter 1: 0.56 0.68"
    expect scene.stand_ins(:lighter) == "-, -"

    scene.find(["50.51 0 0", "50.73 0 0"], "yn")
    expect outline(scene.plan())[0] == "lighter 1:"
  })
}

test "a trial that tests two directions can end a disputed range, but can't start one"
    with scenarios {
  with_server(() => {
    scene = gray_panel(4)
    scene.find(["49 0 0", "49.2 0 0", "48.81 0 0"], "ynn")
    expect outline(scene.plan())[1] == "darker 0: 0.40 1.09"
    expect scene.stand_ins(:darker) == "-, -"

    other = scene.with_gray()
    other.find(["50.5 0 0", "51.5 0 0", "50.8 0 0.8"], "yns")
    expect outline(other.plan())[0] == "lighter 0: 0.83 1.16"
    other.find(["50.7 0 0"], "s")
    expect outline(other.plan())[0] == "lighter 0: 0.60 1.15"
    expect other.stand_ins(:lighter) == "-, -"
  })
}

test "a batch that's referred for its sum waits where it uses most of a limit" with scenarios {
  with_server(() => {
    scene = gray_panel(4)
    scene.find(["52 0 0", "50 0 1"], "yy")
    var counts = List<Text>()
    for reading in ["51.6 0 0.8", "51.4 0 0.9", "51.2 0 0.95", "52.1 0 0.5", "51.9 0 1.1"] {
      expect verdict(scene.submit(reading)) == "referred between_limits v1"
      counts.push(waiting_in(scene.plan()))
    }

    expect counts == [
      "lighter 1",
      "lighter 1, stronger 1",
      "stronger 2, lighter 1",
      "lighter 2, stronger 2",
      "stronger 3, lighter 2",
    ]
  })
}

test "a batch that only waits for its sum is never shown instead of a trial" with scenarios {
  with_server(() => {
    scene = gray_panel(4)
    scene.find(["51 0 0", "50 0 0.5", "51.2 0 0"], "yyn")
    expect verdict(scene.submit("50.99 0 0.2")) == "referred between_limits v1"
    expect outline(scene.plan())[0] == "lighter 1: 1.06 1.13"
    expect scene.stand_ins(:lighter) == "-, -"
  })
}

test "fractions of a limit are compared with nothing rounded" with scenarios {
  with_server(() => {
    scene = gray_panel(4)
    scene.find(["90 0 0", "50 0 40.01"], "yy")

    // Squared and rounded up to millionths, 39.99 / 40 and 40 / 40.01 are the same.
    _ = scene.submit("89.99 0 40")
    expect waiting_in(scene.plan()) == "stronger 1"
  })
}
