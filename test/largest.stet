// Runs the largest study, and the largest history of a color, through the built server. Then it
// kills the server, and checks that the verdicts are still there.
import exec
import json { Json }
import random
import settings
import tasks
import web
import ./harness { Difference, Hundredths, Made, NewColor, NewStudy, Reading, Sample, Study }

data Closed is Json { tolerance_version: Int }
data Verdict { outcome: Text, tolerance_version: Int }
data Batch is Json { id: Text, verdict: Verdict }

const yellow = Reading { l: 80, a: 0, b: 80 }

// These judges mind an error of hue three times as much as one of lightness.
fn is_acceptable(off: Difference) -> Bool {
  (off.lightness / 1.5).powi(2) + off.intensity.powi(2) + (off.hue / 0.5).powi(2) <= 1.0
}

fn fill_in(judge: web.Client, study: Study) {
  var cards = study.identical_codes.map(code => (copy code, true))
  for trial in study.trials {
    cards.push((trial.code, is_acceptable(trial.difference)))
    cards.push((trial.repeat_code, is_acceptable(trial.difference)))
  }

  _ = tasks.map(cards, max_tasks: 32, ((code, accepts)) => {
    body = json.object().put("answer", if accepts { "accept" } else { "reject" }).finish()
    _ = judge.request("/sheets/{study.id}/pairs/{code}", web.Request {
      method: "PUT",
      body: :json(body),
    })
  })
}

fn add_judge(lab: web.Client, study: Study, name: Str) {
  (body, started) = (json.object().put("name", name).finish(), Clock.monotonic())
  if lab.post_json<Study>("/studies/{study.id}/panel", body) != study { panic("a card changed") }
  Console.print("Adding the last judge took {Clock.monotonic() - started}.")
}

fn random_trial(edit rng: random.Rng) -> Sample {
  measured = Reading {
    // Odd, so never the standard's.
    l: yellow.l + Hundredths.units(2 * rng.between(-100, 100) + 1),
    a: yellow.a + Hundredths.units(rng.between(-100, 100)),
    b: yellow.b + Hundredths.units(rng.between(-150, 150)),
  }

  Sample { label: "🎨".repeat(100), measured }
}

fn main() {
  url = settings.url("URL") else panic("URL isn't set")
  var server = harness.start(), rng = random.new(1)
  lab = harness.log_in_as_head(url)
  names = List.filled_by(100, i => "judge{i}")
  judges = tasks.map(names, max_tasks: 2, name => harness.admit(url, lab, name))

  color =
    lab.post_json<Made>("/colors", json.encode(NewColor { name: "Yellow", standard: yellow })).id

  for version in 1..=100 {
    seats = if version == 100 { 100 } else { 3 }
    new = NewStudy {
      trials: List.filled_by(100, _ => random_trial(edit rng)),
      panel: copy names[..min(seats, 99)],
    }

    study = lab.post_json<Study>("/colors/{color}/studies", json.encode(new))
    for at, judge in judges[..seats] {
      if at == new.panel.size { add_judge(lab, study, names[at]) }
      fill_in(judge, study)
    }

    started = Clock.monotonic()
    closed = lab.post_json<Closed>("/studies/{study.id}/close", json.object().finish())
    if closed.tolerance_version != version { panic("a version is missing") }
    if version == 100 {
      Console.print("The largest closing took {Clock.monotonic() - started}.")
    }
  }

  one_more = NewStudy { trials: [random_trial(edit rng)], panel: names[..3] }
  request = web.Request { method: "POST", body: :json(json.encode(one_more)) }
  if lab.send("/colors/{color}/studies", request)
      is not :response(web.Response { status: 409, .. }) {
    panic("a color took more than 10,000 trials")
  }

  Console.print(lab.get("/colors/{color}/tolerances/100").body.utf8_lossy())
  asked = Clock.monotonic()
  Console.print(lab.get("/colors/{color}/plan").body.utf8_lossy())
  planning = Clock.monotonic() - asked
  Console.print("Planning from 10,000 trials took {planning}.")
  if planning > 1s { panic("planning took over a second") }

  darker = Sample { label: "darker", measured: Reading { ..yellow, l: 79.2 } }
  greener = Sample { label: "greener", measured: Reading { ..yellow, a: -0.8 } }
  batches = [darker, greener].map(
    each => lab.post_json<Batch>("/colors/{color}/batches", json.encode(each))
  )
  if batches[0].verdict.outcome != "passed" { panic("a slightly darker yellow didn't pass") }
  if batches[1].verdict.outcome != "failed" { panic("a slightly greener yellow didn't fail") }

  _ = exec.stop(server, :kill, 0s)
  server = harness.start()
  for batch in batches {
    if lab.get_json<Batch>("/batches/{batch.id}") != batch { panic("a verdict is lost") }
  }

  if exec.stop(server, :term, 10s) is not :exited(0) { panic("the server didn't stop cleanly") }
}
