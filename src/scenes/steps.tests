// Steps that the scenes share.
import json
import server/scenarios { Reply, TestClient, anonymous, as_user }

// Reads some fields of each item of a list in a reply. For the list "panel" and the fields
// "name standing", that's ["ann kept", "bob unfinished"].
pub fn listed(reply: Reply, list: Str, fields: Str) -> List<Text> {
  List.filled_by(reply.int_at("{list}.size"), at => {
    fields.words().map(field => reply.text_at("{list}.{at}.{field}")).join(" ")
  })
}

// Follows a list's `next` to its end, and reads each page as `listed` does. The path has a query.
pub fn pages(client: TestClient, path: Str, list: Str, fields: Str) -> List<List<Text>> {
  var page = client.get(path), found: List<List<Text>> = [listed(page, list, fields)]
  while page.contains(`"next":`) {
    page = client.get("{path}&from={page.text_at("next")}")
    found.push(listed(page, list, fields))
  }

  found
}

pub fn invite(head: TestClient, name: Str) -> Reply {
  head.post("/invitations", json.object().put("name", name).finish())
}

pub fn join(invitation: Reply, password: Str) -> Reply {
  body = json.object().put("code", invitation.text_at("code")).put("password", password)
  anonymous().post("/join", body.finish())
}

pub fn try_log_in(name: Str, password: Str) -> Reply {
  anonymous().post("/login", json.object().put("name", name).put("password", password).finish())
}

pub fn admit(head: TestClient, name: Str) -> TestClient {
  as_user(name).with_login(join(invite(head, name), "{name} password"))
}

pub fn sign_up(name: Str) -> TestClient { admit(log_in("head"), name) }

pub fn log_in(name: Str) -> TestClient {
  as_user(name)
    .with_login(anonymous().post("/login", "name={name}&password={name}+password", :form))
}

pub fn change_password(member: TestClient, from: Str, to: Str) -> Reply {
  member.post("/password", json.object().put("old_password", from).put("new_password", to).finish())
}

pub fn set_role(head: TestClient, name: Str, role: Str) -> Reply {
  head.put("/members/{name}/role", json.object().put("role", role).finish())
}

pub fn all_members(head: TestClient) -> List<Text> {
  pages(head, "/members?limit=2", "members", "name role").flat_map(page => copy page)
}

pub const yellow = `{"name":"Cadmium Yellow","standard":{"l":80,"a":0,"b":80}}`

// Takes a reading as "L a b", which is its label too unless there's another.
pub fn sample(reading: Str, label: Str? = none) -> Text {
  [l, a, b] = reading.words().list() else panic("a reading has three numbers")
  "\{\"label\":\"{label else reading}\",\"measured\":\{\"l\":{l},\"a\":{a},\"b\":{b}}}"
}

// A lab with one color, and some people who have joined.
pub data Scene { lab: TestClient, color: Text, judges: List<TestClient> }

pub fn set_up(names: [Str]) -> Scene {
  lab = log_in("head")
  color = "/colors/{lab.post("/colors", yellow).text_at("id")}"
  Scene { lab, color, judges: names.map(name => admit(lab, name)) }
}

// The gray that `with_old_server` starts with, and its three judges.
pub fn old_gray() -> Scene {
  lab = log_in("head")
  color = "/colors/{lab.get("/colors").text_at("colors.1.id")}"
  Scene { lab, color, judges: ["ann", "bo", "cy"].map(name => log_in(name)) }
}

// The same scene, in which the lab sends this `Idempotency-Key`.
pub fn Scene.with_key(self, key: Str) -> Scene {
  Scene { ..self, lab: @lab.with_header("Idempotency-Key", key) }
}

pub fn study_body(readings: [Str], names: [Text]) -> Text {
  "\{\"trials\":[{readings.map(each => sample(each)).join(",")}],\"panel\":{json.encode(names)}}"
}

pub fn Scene.open(self, readings: [Str]) -> Reply {
  @lab.post("{@color}/studies", study_body(readings, @judges.map(judge => judge.name)))
}

pub fn study_path(study: Reply) -> Text { "/studies/{study.text_at("id")}" }

pub fn sheet_path(study: Reply) -> Text { "/sheets/{study.text_at("id")}" }

// The codes on a judge's sheet, in its order.
pub fn codes_of(judge: TestClient, study: Reply) -> List<Text> {
  listed(judge.get(sheet_path(study)), "pairs", "code")
}

pub fn answer(judge: TestClient, study: Reply, code: Str, word: Str) -> Reply {
  judge.put("{sheet_path(study)}/pairs/{code}", json.object().put("answer", word).finish())
}

// Answers every card. Each string has a y or an n for each trial, or for each identical pair.
pub fn fill_in(
  judge: TestClient,
  study: Reply,
  votes: Str,
  repeats: Str? = none,
  identical: Str = "yyyy",
) {
  for (letters, list, field) in [
    (votes, "trials"[..], ".code"[..]),
    (repeats else votes, "trials"[..], ".repeat_code"[..]),
    (identical, "identical_codes"[..], ""[..]),
  ] {
    for at, letter in letters.bytes {
      code = study.text_at("{list}.{at}{field}")
      expect answer(judge, study, code, if letter == 'y' { "accept" } else { "reject" }).status()
        == 204
    }
  }
}

pub fn Scene.add_judge(self, study: Reply, name: Str) -> Reply {
  @lab.post("{study_path(study)}/panel", json.object().put("name", name).finish())
}

pub fn Scene.close(self, study: Reply) -> Reply { @lab.post("{study_path(study)}/close", "") }

pub fn Scene.cancel(self, study: Reply) -> Reply { @lab.post("{study_path(study)}/cancel", "") }

// Has every judge vote the same way, and closes the study.
pub fn Scene.agree(self, study: Reply, votes: Str) -> Reply {
  for judge in @judges { fill_in(judge, study, votes) }
  @close(study)
}

// Two darker yellows and two greener ones. Of each, `ladder_votes` accepts the nearer.
pub const ladder: List<Str> = ["78 0 80", "77 0 80", "80 -0.4 80", "80 -0.8 80"]
pub const ladder_votes = "ynyn"

// A direction's `pass_up_to` and `fail_from` in one version, such as "1.50 / null".
pub fn Scene.limits(self, version: Int, direction: Str) -> Text {
  reply = @lab.get("{@color}/tolerances/{version}")
  ["pass_up_to", "fail_from"].map(field => reply.json_at("limits.{direction}.{field}")).join(" / ")
}

pub fn Scene.submit(self, reading: Str, label: Str? = none) -> Reply {
  @lab.post("{@color}/batches", sample(reading, label))
}

// Such as "failed beyond_limit v1".
pub fn verdict(batch: Reply) -> Text {
  (outcome, reason) = (batch.text_at("verdict.outcome"), batch.text_at("verdict.reason"))
  "{outcome} {reason} v{batch.int_at("verdict.tolerance_version")}"
}

pub fn batch_path(batch: Reply) -> Text { "/batches/{batch.text_at("id")}" }

// Opens another viewing of these batches. Any other trials come before them.
pub fn Scene.review(self, batches: [Reply], readings: [Str] = []) -> Reply {
  ids = json.encode(batches.map(batch => batch.text_at("id")))
  rest = study_body(readings, @judges.map(judge => judge.name)).trim_prefix("\{")
  @lab.post("{@color}/studies", "\{\"batches\":{ids},{rest}")
}

pub fn Scene.plan(self) -> Reply { @lab.get("{@color}/plan") }

pub fn Scene.rejudge(self) -> Reply { @lab.post("{@color}/rejudge", "") }

// The same lab and judges, with a new color.
pub fn Scene.with_standard(self, reading: Str) -> Scene {
  color =
    @lab.post("/colors", sample(reading).replace("label", "name").replace("measured", "standard"))
  Scene { ..self, color: "/colors/{color.text_at("id")}" }
}

pub fn Scene.with_gray(self) -> Scene { @with_standard("50 0 0") }

const judge_names: List<Str> = ["ann", "bob", "cyd", "dee", "eve", "flo"]

// A gray, with this many of those judges.
pub fn gray_panel(size: Size) -> Scene { set_up(judge_names[..size]).with_gray() }

// A gray with four judges, whose first study leaves hue untested.
pub fn gray_after_first_study() -> Scene {
  scene = gray_panel(4)
  accepted: List<Str> = ["50.5 0 0", "49 0 0", "50 0 0.5", "50 0 -0.5"]
  _ = scene.agree(scene.open(accepted + ["51.5 0 0", "48.81 0 0", "50 0 0.7"]), "yyyynnn")
  scene
}

const lots: List<(Str, Str)> = [
  ("A", "50.8 0 0"),
  ("B", "50.86 0 0"),
  ("C", "51.3 0 0"),
  ("D", "50 -0.5 0"),
  ("E", "50 -0.48 0.3"),
  ("F", "50 -0.95 0"),
  ("G", "50 -1.11 0"),
  ("H", "50 0 0.6"),
  ("I", "49 0 0"),
]

// Returns the replies by label. That first study passes I, and refers the rest.
pub fn Scene.submit_lots(self) -> Map<Text, Reply> {
  Map.of(lots, ((label, reading)) => ("{label}", @submit(reading, label)))
}

pub fn Scene.open_second_study(self, f: Reply) -> Reply {
  @review([f], ["50.9 0 0", "50 -0.6 0", "51.2 0 0", "49.2 0 0"])
}

// The judges accept two trials, reject two, and split on the batch.
pub fn Scene.answer_second_study(self, study: Reply) {
  for at, judge in @judges {
    fill_in(judge, study, if at < 2 { "yynny" } else { "yynnn" })
  }
}

// Returns the lots as they read after both studies.
pub fn Scene.run_second_study(self) -> Map<Text, Reply> {
  submitted = @submit_lots()
  study = @open_second_study(submitted["F"])
  @answer_second_study(study)
  _ = @close(study)
  @reread(submitted)
}

pub fn Scene.reread(self, batches: Map<Text, Reply>) -> Map<Text, Reply> {
  Map.of_pairs(batches.map((label, batch) => (copy label, @lab.get(batch_path(batch)))))
}
