// Adding a judge to a study that's already open.
import tasks
import server/scenarios { Reply, anonymous, move_clock, power_loss, start }
import ./jurors { Juror }
import ./server { start_with_head, with_old_server, with_server }
import ./steps {
  Scene, codes_of, fill_in, gray_panel, invite, listed, log_in, old_gray, set_role, set_up,
  sheet_path, sign_up, study_body, study_path,
}

test "an added judge gets the same cards, and lets a stuck study close" with scenarios {
  with_server(() => {
    (scene, dee) = (gray_panel(3), sign_up("dee"))
    study = scene.open(["50.5 0 0", "51.5 0 0"])
    for judge in scene.judges[..2] { fill_in(judge, study, "yn") }
    fill_in(scene.judges[2], study, "", identical: "y")
    expect scene.close(study).status() == 409
    expect dee.get(sheet_path(study)).status() == 404
    sheets = scene.judges.map(judge => judge.get(sheet_path(study)).body)

    added = scene.add_judge(study, "DEE")
    expect added.status() == 200 and added.body == scene.lab.get(study_path(study)).body
    expect listed(added, "panel", "name answered") == ["ann 8", "bob 8", "cyd 1", "dee 0"]
    for field in ["trials", "identical_codes"] {
      expect added.json_at(field) == study.json_at(field)
    }

    expect scene.judges.map(judge => judge.get(sheet_path(study)).body) == sheets
    expect dee.get("/sheets").json_at("sheets")
      == `[{"id":"` + study.text_at("id") + `","is_open":true,"pairs":8,"answered":0}]`
    expect codes_of(dee, study).sorted() == codes_of(scene.judges[0], study).sorted()

    fill_in(dee, study, "yn")
    closed = scene.close(study)
    expect listed(closed, "panel", "name standing")
      == ["ann kept", "bob kept", "cyd unfinished", "dee kept"]
    expect closed.json_at("trials.0.votes") == `{"accepts":3,"rejects":0}`
    expect closed.json_at("trials.1.votes") == `{"accepts":0,"rejects":3}`
    expect closed.text_at("trials.0.consensus") == "accepted"
    expect closed.text_at("trials.1.consensus") == "rejected"
    expect scene.limits(1, "lighter") == "0.50 / 1.50"
  })
}

test "added judges are screened too, and one who comes back can still finish" with scenarios {
  with_server(() => {
    (scene, dee, eve) = (gray_panel(3), sign_up("dee"), sign_up("eve"))
    study = scene.open(["50.8 0 0"])
    for judge in scene.judges[..2] { fill_in(judge, study, "y") }
    for name in ["dee", "eve"] { expect scene.add_judge(study, name).status() == 200 }
    fill_in(dee, study, "n")
    fill_in(eve, study, "y", identical: "yynn")
    fill_in(scene.judges[2], study, "n")

    closed = scene.close(study)
    expect listed(closed, "panel", "name standing")
      == ["ann kept", "bob kept", "cyd kept", "dee kept", "eve rejected_identical"]
    expect closed.json_at("trials.0.votes") == `{"accepts":2,"rejects":2}`
    expect closed.text_at("trials.0.consensus") == "split"
  })
}

test "only the lab adds a judge, and only a panelist who isn't on the panel yet" with scenarios {
  with_server(() => {
    (scene, dee) = (gray_panel(3), sign_up("dee"))
    study = scene.open(["50.5 0 0"])
    (path, _) = ("{study_path(study)}/panel", invite(scene.lab, "flo"))
    expect scene.add_judge(study, "ANN").status() == 409
    for name in ["nobody", "flo", "", "dee\u{0}", "d".repeat(250_000)] {
      refused = scene.add_judge(study, name)
      expect refused.status() == 400 and refused.contains("nobody of that name has joined")
    }

    in_lab = scene.add_judge(study, "head")
    expect in_lab.status() == 400 and in_lab.contains("they're in the lab")
    expect scene.lab.post(path, `{}`).status() == 400
    expect scene.judges[0].post(path, `{"name":"dee"}`).status() == 403
    expect anonymous().post(path, `{"name":"dee"}`).status() == 401

    expect scene.lab.get(study_path(study)).body == study.body
    expect dee.get(sheet_path(study)).status() == 404
    expect scene.lab.post("/studies/missing/panel", `{"name":"dee"}`).status() == 404
  })
}

test "a study that has ended takes no judge" with scenarios {
  status = each("closed", "canceled", "inconclusive")
  with_server(() => {
    (scene, dee) = (gray_panel(3), sign_up("dee"))
    study = scene.open(["50.5 0 0"])
    for judge in scene.judges {
      fill_in(judge, study, "y", repeats: if status == "closed" { "y" } else { "n" })
    }

    ended = if status == "canceled" { scene.cancel(study) } else { scene.close(study) }
    expect ended.text_at("status") == status
    for name in ["dee", "nobody"] { expect scene.add_judge(study, name).status() == 409 }
    expect scene.lab.get(study_path(study)).body == ended.body
    expect dee.get(sheet_path(study)).status() == 404
  })
}

test "adding a judge can be retried, and outlasts a restart" with scenarios {
  with_server(() => {
    (scene, dee) = (gray_panel(3), sign_up("dee"))
    study = scene.open(["50.5 0 0"])
    replies = ["first", "first", "second"].map(key => scene.with_key(key).add_judge(study, "dee"))
    expect replies.map(reply => reply.status()) == [200, 200, 409]
    expect replies[1].body == replies[0].body

    fill_in(dee, study, "n", identical: "")
    sheet = dee.get(sheet_path(study))
    power_loss()
    start([])
    expect listed(scene.lab.get(study_path(study)), "panel", "name answered")
      == ["ann 0", "bob 0", "cyd 0", "dee 2"]
    expect dee.get(sheet_path(study)).body == sheet.body
  })
}

test "a panel grows to 100 judges, and no further" with scenarios {
  set_time_limit(5m)
  with_server(() => {
    names = List.filled_by(101, i => "judge{i}")
    scene = set_up(names.map(name => name[..])).with_gray()
    study = scene.lab.post("{scene.color}/studies", study_body(["50.5 0 0"], names[..99]))
    full = scene.add_judge(study, names[99])
    expect full.status() == 200 and full.int_at("panel.size") == 100
    expect scene.add_judge(study, names[100]).status() == 409
    expect scene.add_judge(study, "nobody").status() == 400
    expect scene.lab.get(study_path(study)).body == full.body

    opened_full = Scene { ..scene, judges: scene.judges[..100] }.with_gray().open(["50.5 0 0"])
    expect scene.add_judge(opened_full, names[100]).status() == 409
  })
}

fn has_seen_key(refusal: Reply) -> Bool {
  refusal.status() == 400 and refusal.contains("were in the lab while this study was open")
}

test "someone who was in the lab during a study can't be added to it, but can to a later one"
    with scenarios {
  (joins_lab_first, clock_step) = (each(true, false), each(0s, -2h))
  with_server(() => {
    (scene, lee) = (gray_panel(3), sign_up("lee"))
    if joins_lab_first { _ = set_role(scene.lab, "lee", "lab") }
    study = scene.open(["50.5 0 0"])
    _ = set_role(scene.lab, "lee", "lab")
    expect lee.get(study_path(study)).body == study.body

    move_clock(clock_step)
    expect set_role(scene.lab, "lee", "panelist").status() == 204
    start([])
    expect has_seen_key(scene.add_judge(study, "lee"))
    expect lee.get(sheet_path(study)).status() == 404

    move_clock(clock_step)
    later = scene.with_gray().open(["50.5 0 0"])
    expect scene.add_judge(later, "lee").status() == 200
    expect has_seen_key(scene.add_judge(study, "lee"))
  })
}

test "going back to the lab, however briefly, keeps someone out of the studies since they left"
    with scenarios {
  with_server(() => {
    (scene, _) = (gray_panel(3), sign_up("lee"))
    for role in ["lab", "panelist"] { _ = set_role(scene.lab, "lee", role) }
    study = scene.open(["50.5 0 0"])
    for role in ["lab", "panelist"] { _ = set_role(scene.lab, "lee", role) }
    expect has_seen_key(scene.add_judge(study, "lee"))
  })
}

test "a head who was replaced during a study can't be added to it" with scenarios {
  with_server(() => {
    var scene = gray_panel(3)
    study = scene.open(["50.5 0 0"])
    start_with_head("pat")
    scene.lab = log_in("pat")
    expect has_seen_key(scene.add_judge(study, "head"))
    expect scene.add_judge(scene.with_gray().open(["50.5 0 0"]), "head").status() == 200
  })
}

test "an older server's heads are kept out too, if they're replaced during a study" with scenarios {
  with_old_server(() => {
    var scene = old_gray().with_gray()
    study = scene.open(["50.5 0 0"])
    start_with_head("sam")
    scene.lab = log_in("sam")
    for name in ["head", "pat"] { expect has_seen_key(scene.add_judge(study, name)) }
    expect scene.add_judge(study, "dee@example.com").status() == 400
  })
}

type Step = open | cancel(study: u8) | join_lab | leave_lab | add(study: u8) | restart
type Steps = List<Step> where it.size <= 16

data Watched {
  study: Reply,
  is_open: Bool = true,
  key_was_read: Bool = false,
  is_judged: Bool = false,
}

// After every step, lee tries to read each study's key.
test "whatever happens, a judge is added exactly if they could never read the study's key" (
  steps: Steps,
) with scenarios {
  set_time_limit(5m)
  with_server(() => {
    (scene, lee) = (gray_panel(3), sign_up("lee"))
    var watched = List<Watched>()
    for step in [Step.open] + steps + [Step.leave_lab, Step.add(0), Step.add(1)] {
      match step {
        :open => watched.push(Watched { study: scene.with_gray().open(["50.5 0 0"]) })
        :cancel(at) => {
          edit chosen = watched[at % watched.size]
          _ = scene.cancel(chosen.study)
          chosen.is_open = false
        }
        :join_lab => expect set_role(scene.lab, "lee", "lab").status()
          == if watched.any(one => one.is_open and one.is_judged) { 409 } else { 204 }
        :leave_lab => expect set_role(scene.lab, "lee", "panelist").status() == 204
        :add(at) => {
          edit chosen = watched[at % watched.size]
          status = scene.add_judge(chosen.study, "lee").status()
          expect status
            == if not chosen.is_open or chosen.is_judged {
              409
            } else if chosen.key_was_read {
              400
            } else {
              200
            }

          if status == 200 { chosen.is_judged = true }
        }
        :restart => {
          power_loss()
          start([])
        }
      }

      for edit one in watched {
        if lee.get(study_path(one.study)).status() == 200 { one.key_was_read = true }
        expect (lee.get(sheet_path(one.study)).status() == 200) == one.is_judged
        expect not (one.is_open and one.is_judged and one.key_was_read)
      }
    }
  })
}

test "an added judge's order is their own" with scenarios {
  with_server(() => {
    (scene, dee) = (gray_panel(3), sign_up("dee"))
    study = scene.open(List.filled(10, "50.5 0 0"[..]))
    _ = scene.add_judge(study, "dee")
    expect Set.of((scene.judges + [dee]).map(judge => codes_of(judge, study))).size == 4
  })
}

type Latecomers = List<Juror> where it.size <= 3

// All that a closing decided, apart from the ids and codes that differ between studies.
fn Scene.outcome_of_closing(self, study: Reply) -> List<Text> {
  reply = @close(study)
  if reply.status() != 200 { return [reply.body] }
  screening = [reply.text_at("status"), reply.json_at("panel")]
  if reply.text_at("status") != "closed" { return screening }
  screening + [0, 1].map(at => reply.json_at("trials.{at}.votes")) + [@limits(1, "lighter")]
}

test "a study closes the same whether its judges were added or were there from the start" (
  third: Juror,
  added: Latecomers,
) with scenarios {
  set_time_limit(5m)
  typical = Juror { conduct: :careful, accepts: [true, false] }
  jurors = [typical, typical, third] + added
  with_server(() => {
    whole = gray_panel(jurors.size)
    grown = Scene { ..whole, judges: whole.judges[..3] }.with_gray()
    trials: List<Str> = ["50.5 0 0", "51.5 0 0"]
    (whole_study, grown_study) = (whole.open(trials), grown.open(trials))
    for at, judge in whole.judges {
      if at >= 3 {
        expect grown.add_judge(grown_study, judge.name).status() == 200
      }

      for study in [whole_study, grown_study] { jurors[at].answer_as(judge, study) }
    }

    expect grown.outcome_of_closing(grown_study) == whole.outcome_of_closing(whole_study)
  })
}

test "when judges are added at once, each is seated once" with scenarios {
  with_server(() => {
    (scene, _, _) = (gray_panel(3), sign_up("dee"), sign_up("eve"))
    (study, names) = (scene.open(["50.5 0 0"]), ["dee", "DEE", "eve"])
    statuses =
      simulate(only: [], () => tasks.map_index(3, i => scene.add_judge(study, names[i]).status()))
    expect statuses[..2].sorted() == [200, 409] and statuses[2] == 200

    panel = listed(scene.lab.get(study_path(study)), "panel", "name answered").join(", ")
    expect panel is "ann 0, bob 0, cyd 0, dee 0, eve 0" | "ann 0, bob 0, cyd 0, eve 0, dee 0"
  })
}

test "someone who's added as they join the lab gets one or the other" with scenarios {
  with_server(() => {
    (scene, dee) = (gray_panel(3), sign_up("dee"))
    study = scene.open(["50.5 0 0"])
    statuses = simulate(only: [], () => {
      tasks.map_index(2, i => if i == 0 {
        scene.add_judge(study, "dee").status()
      } else {
        set_role(scene.lab, "dee", "lab").status()
      })
    })

    reads = [sheet_path(study), study_path(study)].map(path => dee.get(path).status())
    expect statuses + reads is [200, 409, 200, 403] | [400, 204, 404, 200]
  })
}

test "a judge who's added as the study closes is screened, or isn't seated" with scenarios {
  with_server(() => {
    (scene, _) = (gray_panel(3), sign_up("dee"))
    study = scene.open(["50.5 0 0"])
    for judge in scene.judges { fill_in(judge, study, "y") }
    replies = simulate(only: [], () => {
      tasks.map_index(2, i => if i == 0 {
        scene.add_judge(study, "dee")
      } else {
        scene.close(study)
      })
    })

    expect scene.lab.get(study_path(study)).body == replies[1].body
    panel = listed(replies[1], "panel", "name standing")
    expect panel[..3] == ["ann kept", "bob kept", "cyd kept"]
    expect (replies[0].status(), panel[3..].join(", ")) is (200, "dee unfinished") | (409, "")
  })
}

test "whatever fails, a judge gets both a seat and a sheet, or neither" with scenarios {
  set_time_limit(5m)
  with_server(() => {
    (scene, dee) = (gray_panel(3), sign_up("dee"))
    study = scene.open(["50.5 0 0"])
    reply = simulate(() => scene.add_judge(study, "dee"))
    is_seated = scene.lab.get(study_path(study)).int_at("panel.size") == 4
    if reply.end is :status(200) { expect is_seated }
    expect dee.get(sheet_path(study)).status() == if is_seated { 200 } else { 404 }
    expect scene.add_judge(study, "dee").status() == if is_seated { 409 } else { 200 }
  })
}
