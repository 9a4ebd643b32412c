// Plans for 10,000 referred batches of one color on the built server, and judges them again. Then
// it kills the server, and repeats that request.
import exec
import json { Json }
import settings
import tasks
import web
import ./harness { Hundredths, Made, NewColor, NewStudy, Reading, Sample, Study }

data PlannedTrial { amount: Hundredths, batch: Text? }
data DirectionPlan { direction: Text, waiting: Int, trials: List<PlannedTrial> }
data Plan is Json { decidable: Int, directions: List<DirectionPlan> }
data Rejudged is Json { passed: List<Made>, failed: List<Made>, referred: Int }

const names: List<Text> = ["ann", "bo", "cy", "dee"]
const batch_count = 10_000

// No label is longer in JSON, where each of these characters takes six bytes.
fn sample(lightness: Hundredths) -> Sample {
  Sample { label: "\u{1}".repeat(100), measured: Reading { l: lightness } }
}

// The study shows one reading as often as it can, which makes its version as large as any.
fn accept(lab: web.Client, judges: [web.Client], color: Str, lightness: Hundredths) {
  new = NewStudy { trials: List.filled(100, sample(lightness)), panel: names }
  study = lab.post_json<Study>("/colors/{color}/studies", json.encode(new))
  codes = study.identical_codes
    + study.trials.map(trial => trial.code)
    + study.trials.map(trial => trial.repeat_code)

  for judge in judges {
    _ = tasks.map(codes, max_tasks: 32, code => {
      request = web.Request { method: "PUT", body: :json(`{"answer":"accept"}`) }
      _ = judge.request("/sheets/{study.id}/pairs/{code}", request)
    })
  }

  _ = lab.request("/studies/{study.id}/close", web.Request { method: "POST" })
}

fn timed(lab: web.Client, name: Str, path: Url, request: web.Request) -> Text {
  started = Clock.monotonic()
  body = lab.request(path, request).body.utf8_lossy()
  taken = Clock.monotonic() - started
  Console.print("{name} took {taken}, for {body.size} bytes.")
  if taken > 1s { panic("a route took over a second") }
  body
}

fn plan(lab: web.Client, color: Str) -> Plan {
  json.decode<Plan>(timed(lab, "Planning", "/colors/{color}/plan", web.Request {}))
}

fn rejudge(lab: web.Client, color: Str) -> Text {
  request = web.Request { method: "POST", headers: [("idempotency-key", "only")] }
  timed(lab, "Judging again", "/colors/{color}/rejudge", request)
}

fn main() {
  url = settings.url("URL") else panic("URL isn't set")
  var server = harness.start()
  lab = harness.log_in_as_head(url)
  judges = names.map(name => harness.admit(url, lab, name))

  gray = NewColor { name: "Gray", standard: Reading { l: 50 } }
  color = lab.post_json<Made>("/colors", json.encode(gray)).id
  accept(lab, judges, color, 50.5)

  lot = json.encode(sample(50.8))
  oldest = lab.post_json<Made>("/colors/{color}/batches", lot)
  others = tasks.map(List.filled(batch_count - 1, 0), max_tasks: 32, _ => {
    lab.post_json<Made>("/colors/{color}/batches", lot)
  })

  lighter = DirectionPlan {
    direction: "lighter",
    waiting: batch_count,
    trials: [
      PlannedTrial { amount: 0.9, batch: oldest.id },
      PlannedTrial { amount: 1.5, batch: none },
    ],
  }

  if plan(lab, color).directions[0] != lighter { panic("the plan doesn't name the oldest batch") }
  accept(lab, judges, color, 51)
  if plan(lab, color).decidable != batch_count { panic("not every batch is decidable") }

  reply = rejudge(lab, color)
  all = [oldest] + others.sorted_by(each => each.id[..])
  if json.decode<Rejudged>(reply) != (Rejudged { passed: all, failed: [], referred: 0 }) {
    panic("not every batch passed")
  }

  _ = exec.stop(server, :kill, 0s)
  server = harness.start()
  if rejudge(lab, color) != reply { panic("a repeat got another reply") }
  after = plan(lab, color)
  if after.decidable + after.directions[0].waiting > 0 { panic("a verdict is lost") }
  if exec.stop(server, :term, 10s) is not :exited(0) { panic("the server didn't stop cleanly") }
}
