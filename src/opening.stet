// Opening a study: what it may show, and when a color has room for it.
import error
import json { Json }
import server/saved_state { Tx }
import ./seating
import ./state { is_referred, State }
import ./study { Entry, max_trials, new_study, Sample, Study }

pub data NewStudy { trials: List<Sample> = [], batches: List<Text> = [], panel: List<Text> }
pub NewStudy is Json

// Each closing fits all of a color's trials again, and other writers wait for it.
const max_trials_per_color = 10_000

// Returns the study's id.
pub fn open(edit state: State, edit tx: Tx, color_id: Str, new: NewStudy) -> Text {
  color = error.found(state.colors.get(color_id))
  count = new.trials.size + new.batches.size
  error.check(1 <= count <= max_trials, "a study has 1 to {max_trials} trials and batches")
  error.check(
    new.trials.all(sample => sample.measured != color.standard),
    "a trial has to differ from the standard",
  )

  if state.findings(color_id).size + count > max_trials_per_color {
    fail error.conflict("a color has at most {max_trials_per_color} trials", code: "too_many")
  }

  entries = new.trials.map(sample => Entry { sample }) + referred(state, color_id, new.batches)
  study = new_study(color_id, entries, seating.seat(tx, new.panel))
  study_id = tx.new_id()
  begin(edit state, study_id, study)
  study_id
}

fn begin(edit state: State, study_id: Str, study: Study) {
  proved require study.has_each_batch_once() and state.has_referred_batches(study)

  claim if succeeds and (old state).has_one_open_study_each() { state.has_one_open_study_each() }
  claim if succeeds and (old state).views_only_referrals() { state.views_only_referrals() }

  // The study is new, and the only sheets that change are new ones for it.
  claim if succeeds {
    (old state).studies.row(study_id) is none and state.studies.row(study_id) == some(study)
  }

  claim every key: (Text, Text) {
    identical(state.sheets.row(key), (old state).sheets.row(key))
      or (key.1 == study_id and (old state).sheets.row(key) is none)
  }

  if state.studies.count_by(it => it.open_color, study.color) > 0 {
    fail error.conflict("this color already has an open study", code: "study_open")
  }

  for judge in study.panel { state.sheets.insert((judge.id, study_id), study.new_sheet()) }
  state.studies.insert(study_id, study)
}

fn referred(state: State, color_id: Str, batch_ids: [Text]) -> List<Entry> {
  claim if succeeds {
    result.size == batch_ids.size and every at, entry in result {
      entry.batch == some(batch_ids[at])
        and is_referred(state.batches.row(batch_ids[at]), color_id, entry.sample)
        and every earlier in 0..at { batch_ids[earlier] != batch_ids[at] }
    }
  }

  var entries = List<Entry>()
  for at, id in batch_ids {
    batch = state.batches.get(id) else fail error.bad_request("batches[{at}] wasn't found")
    error.check(batch.color == color_id, "batches[{at}] is of another color")
    error.check(not batch_ids[..at].has(id), "batches[{at}] is listed twice")
    if batch.verdict.reason.outcome is not :referred {
      fail error.conflict("batches[{at}] has already been decided", code: "not_referred")
    }

    entries.push(Entry { sample: batch.sample, batch: id })
  }

  entries
}
