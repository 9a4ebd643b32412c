// The stored data. Every change to it has to pass the rules in rules/.
part rules/accounts, rules/blindness, rules/studies, rules/verdicts, rules/versions
part provenance, validity

import error
import server/private_rows { Private }
import server/saved_state { Tx }
import server/store
import ./ballot_box { has_standings, has_tallies }
import ./cielab { Difference, difference, Reading }
import ./fit { Finding, is_safe_fit }
import ./panel { Answer }
import ./roles { Role }
import ./study { Name, Report, Sample, Sheet, Study }
import ./tolerance { after_viewing, Outcome, Reason, Tolerance }

pub data Color { name: Name, standard: Reading }

// A published tolerance. It was fitted to these findings and to those of every earlier version.
pub data Version { study: Text, published: Moment, findings: List<Finding>, tolerance: Tolerance }

pub data Verdict { version: Int, reason: Reason, at: Moment }

pub data Batch {
  color: Text,
  sample: Sample,
  difference: Difference,
  verdict: Verdict,
  earlier: List<Verdict> = [],
}

pub data BatchIndexes { color: store.Index<Text>, outcome: store.Index<(Text, Text)> }

pub BatchIndexes is store.Indexes<Text, Batch> {
  fn add_keys(edit self, _id: Text, batch: Batch) {
    @color.add(batch.color)
    @outcome.add((batch.color, batch.verdict.reason.outcome.name))
  }
}

pub data StudyIndexes {
  color: store.Index<Text>,
  open_color: store.Index<Text>,
  open_batch: store.Index<Text>,
}

pub StudyIndexes is store.Indexes<Text, Study> {
  fn add_keys(edit self, _id: Text, study: Study) {
    claim every key: Text {
      @color.has(key) == ((old @color).has(key) or key == study.color)
    }

    claim every key: Text {
      @open_color.has(key)
        == ((old @open_color).has(key) or (study.status is :open and key == study.color))
    }

    claim every key: Text {
      @open_batch.has(key) == ((old @open_batch).has(key) or study.is_showing(key))
    }

    @color.add(study.color)
    if study.status is not :open { return }
    @open_color.add_unique(study.color)
    for trial in study.trials {
      if trial.batch is some(batch_id) { @open_batch.add(batch_id) }
    }
  }
}

// An invitation isn't an account, so nobody can seat it or give it a role.
pub data Invitation { name: Text, ends: Moment }

pub type State {
  pub colors: store.Table<Text, Color> = store.Table(),
  pub studies: store.Table<Text, Study, store.InMemory, StudyIndexes> = store.Table(),
  pub sheets: store.Table<(Text, Text), Sheet> = store.Table(),  // by judge and study

  // By study, judge and code.
  pub answers: store.Table<(Text, Text, Text), Private<Answer>> = store.Table(),

  // By color and number, counting from 1.
  pub versions: store.Table<(Text, Int), Version> = store.Table(),
  pub batches: store.Table<Text, Batch, store.InMemory, BatchIndexes> = store.Table(),
  pub invitations: store.Table<[u8; 32], Invitation> = store.Table(),  // by the code's SHA-256

  // When each member last left the lab, as a `tx.new_id()`. It sorts among the studies' ids in the
  // order that things happened, even if the clock is set back.
  pub left_lab: store.Table<Text, Text> = store.Table(),

  // When each member joined, in the same form. Those who joined under an older build have no row.
  pub joined: store.Table<Text, Text> = store.Table(),
}

pub State is store.Tables

pub const database = saved_state.Database<State>.new()

pub fn State.color_of(self, study: Study) -> Color {
  @colors.get(study.color) else panic("a study's color is never removed")
}

pub fn State.batch(self, id: Str) -> Batch {
  @batches.get(id) else panic("a batch is never removed")
}

pub fn State.is_open(self, study_id: Str) -> Bool {
  @studies.get(study_id) is some(study) and study.status is :open
}

pub fn State.is_in_open_study(self, batch_id: Str) -> Bool {
  claim result == @has_open_study_of(batch_id)

  @studies.count_by(it => it.open_batch, batch_id) > 0
}

// What `is_in_open_study` has to find, stated by the rows and not by the index.
pub spec fn State.has_open_study_of(self, batch_id: Str) -> Bool {
  any id: Text {
    @studies.row(id) is some(study) and study.is_showing(batch_id)
  }
}

pub fn State.is_judging(self, member_id: Str) -> Bool {
  claim result == any key: (Text, Text) {
    key.0 == member_id
      and @sheets.row(key) is not none
      and @studies.row(key.1) is some(study)
      and study.status is :open
  }

  @sheets.all().under(member_id).keys().any(((_, study_id)) => @is_open(study_id))
}

pub fn State.has_left_lab_since(self, member_id: Str, study_id: Str) -> Bool {
  @left_lab.get(member_id) is some(left) and study_id < left
}

pub fn State.open_study(self, id: Str) -> Study {
  study = error.found(@studies.get(id))
  if study.status is not :open {
    fail error.conflict("the study has ended", code: "study_ended")
  }

  study
}

pub fn State.is_on_sheet(self, judge_id: Str, study_id: Str, code: Str) -> Bool {
  @sheets.get((judge_id, study_id)) is some(sheet) and sheet.codes.has(code)
}

pub fn State.answered(self, study_id: Str, judge_id: Str) -> Int {
  @answers.count_under((study_id, judge_id))
}

// Returns 0 if the color has no tolerance yet.
pub fn State.latest_version(self, color_id: Str) -> Int { @versions.count_under(color_id) }

// Returns the number and the limits of the version that batches are judged by.
pub fn State.latest_tolerance(self, color_id: Str) -> (Int, Tolerance) {
  number = @latest_version(color_id)
  version = @versions.get((color_id, number))
    else fail error.conflict("the color has no tolerance yet", code: "no_tolerance")

  (number, version.tolerance)
}

// The oldest comes first.
pub fn State.referred_ids(self, color_id: Str) -> List<Text> {
  claim every id: Text {
    result.has(id)
      == (@batches.row(id) is some(batch)
        and batch.color == color_id
        and batch.verdict.reason.outcome is :referred)
  }

  claim every at, id in result {
    every earlier in 0..at { result[earlier] != id }
  }

  @batches.all_with_key(it => it.outcome, (color_id, Outcome.referred.name)).keys()
}

pub fn State.findings(self, color_id: Str) -> List<Finding> {
  claim is_all_evidence(result, @versions, color_id)

  versions = @versions.all().under(color_id).values()
  prove every key: (Text, Int) {
    if key.0 == color_id and @versions.row(key) is some(version) { versions.has(version) }
  }

  prove every version in versions {
    any key: (Text, Int) { key.0 == color_id and @versions.row(key) == some(version) }
  }

  versions.flat_map(version => version.findings)
}

pub State is saved_state.Stored {
  keeps_members = true

  fn rules(before: State, after: State, edit tx: Tx) {
    // A new table won't compile until it's listed here, so that its rules aren't forgotten.
    State {
      colors: _,
      studies: _,
      sheets: _,
      answers: _,
      versions: _,
      batches: _,
      invitations: _,
      left_lab: _,
      joined: _,
    } = after

    apply_account_rules(before, after, edit tx)
    apply_study_rules(before, after, edit tx)
    apply_blindness_rules(before, after, edit tx)
    apply_version_rules(before, after, edit tx)
    apply_new_batch_rules(before, after, edit tx)
    apply_verdict_rules(before, after, edit tx)

    // The rest are only proved. Checking them on each write would do the work a second time.
    if not tx.skips_proof {
      proved require if before.is_valid() { after.is_valid() }
      proved require after.has_opened_fairly(before)
      proved require after.has_added_fairly(before)
      proved require after.has_counted_fairly(before)
      proved require after.has_used_all_evidence(before)
    }
  }
}

fn is_by_lab(tx: Tx) -> Bool { tx.role >= Role.lab.rank }
