// The stored data, and the rules that every change to it has to pass.
part provenance, validity

import error
import server/private_rows { Private }
import server/saved_state { Tx }
import server/store
import ./ballot_box { has_standings, has_tallies }
import ./cielab { Difference, difference, Reading }
import ./fit { Finding, is_safe_fit }
import ./panel { Answer }
import ./roles { Role }
import ./study { Name, Report, Sample, Sheet, Study }
import ./tolerance { after_viewing, Outcome, Reason, Tolerance }

pub data Color { name: Name, standard: Reading }

// A published tolerance. It was fitted to these findings and to those of every earlier version.
pub data Version { study: Text, published: Moment, findings: List<Finding>, tolerance: Tolerance }

pub data Verdict { version: Int, reason: Reason, at: Moment }

pub data Batch {
  color: Text,
  sample: Sample,
  difference: Difference,
  verdict: Verdict,
  earlier: List<Verdict> = [],
}

pub data BatchIndexes { color: store.Index<Text>, outcome: store.Index<(Text, Text)> }

pub BatchIndexes is store.Indexes<Text, Batch> {
  fn add_keys(edit self, _id: Text, batch: Batch) {
    @color.add(batch.color)
    @outcome.add((batch.color, batch.verdict.reason.outcome.name))
  }
}

pub data StudyIndexes {
  color: store.Index<Text>,
  open_color: store.Index<Text>,
  open_batch: store.Index<Text>,
}

pub StudyIndexes is store.Indexes<Text, Study> {
  fn add_keys(edit self, _id: Text, study: Study) {
    claim every key: Text {
      @color.has(key) == ((old @color).has(key) or key == study.color)
    }

    claim every key: Text {
      @open_color.has(key)
        == ((old @open_color).has(key) or (study.status is :open and key == study.color))
    }

    claim every key: Text {
      @open_batch.has(key) == ((old @open_batch).has(key) or study.is_showing(key))
    }

    @color.add(study.color)
    if study.status is not :open { return }
    @open_color.add_unique(study.color)
    for trial in study.trials {
      if trial.batch is some(batch_id) { @open_batch.add(batch_id) }
    }
  }
}

// An invitation isn't an account, so nobody can seat it or give it a role.
pub data Invitation { name: Text, ends: Moment }

pub type State {
  pub colors: store.Table<Text, Color> = store.Table(),
  pub studies: store.Table<Text, Study, store.InMemory, StudyIndexes> = store.Table(),
  pub sheets: store.Table<(Text, Text), Sheet> = store.Table(),  // by judge and study

  // By study, judge and code.
  pub answers: store.Table<(Text, Text, Text), Private<Answer>> = store.Table(),

  // By color and number, counting from 1.
  pub versions: store.Table<(Text, Int), Version> = store.Table(),
  pub batches: store.Table<Text, Batch, store.InMemory, BatchIndexes> = store.Table(),
  pub invitations: store.Table<[u8; 32], Invitation> = store.Table(),  // by the code's SHA-256

  // When each member last left the lab, as a `tx.new_id()`. It sorts among the studies' ids in the
  // order that things happened, even if the clock is set back.
  pub left_lab: store.Table<Text, Text> = store.Table(),

  // When each member joined, in the same form. Those who joined under an older build have no row.
  pub joined: store.Table<Text, Text> = store.Table(),
}

pub State is store.Tables

pub const database = saved_state.Database<State>.new()

pub fn State.color_of(self, study: Study) -> Color {
  @colors.get(study.color) else panic("a study's color is never removed")
}

pub fn State.batch(self, id: Str) -> Batch {
  @batches.get(id) else panic("a batch is never removed")
}

pub fn State.is_open(self, study_id: Str) -> Bool {
  @studies.get(study_id) is some(study) and study.status is :open
}

pub fn State.is_in_open_study(self, batch_id: Str) -> Bool {
  claim result == any id: Text {
    @studies.row(id) is some(study) and study.is_showing(batch_id)
  }

  @studies.count_by(it => it.open_batch, batch_id) > 0
}

pub fn State.is_judging(self, member_id: Str) -> Bool {
  claim result == any key: (Text, Text) {
    key.0 == member_id
      and @sheets.row(key) is not none
      and @studies.row(key.1) is some(study)
      and study.status is :open
  }

  @sheets.all().under(member_id).keys().any(((_, study_id)) => @is_open(study_id))
}

pub fn State.has_left_lab_since(self, member_id: Str, study_id: Str) -> Bool {
  @left_lab.get(member_id) is some(left) and study_id < left
}

pub fn State.open_study(self, id: Str) -> Study {
  study = error.found(@studies.get(id))
  if study.status is not :open {
    fail error.conflict("the study has ended", code: "study_ended")
  }

  study
}

fn State.is_seated(self, judge_id: Str, study_id: Str) -> Bool {
  @studies.get(study_id) is some(study) and study.has_judge(judge_id)
}

pub fn State.is_on_sheet(self, judge_id: Str, study_id: Str, code: Str) -> Bool {
  @sheets.get((judge_id, study_id)) is some(sheet) and sheet.codes.has(code)
}

pub fn State.answered(self, study_id: Str, judge_id: Str) -> Int {
  @answers.count_under((study_id, judge_id))
}

// Returns 0 if the color has no tolerance yet.
pub fn State.latest_version(self, color_id: Str) -> Int { @versions.count_under(color_id) }

// Returns the number and the limits of the version that batches are judged by.
pub fn State.latest_tolerance(self, color_id: Str) -> (Int, Tolerance) {
  number = @latest_version(color_id)
  version = @versions.get((color_id, number))
    else fail error.conflict("the color has no tolerance yet", code: "no_tolerance")

  (number, version.tolerance)
}

// The oldest comes first.
pub fn State.referred_ids(self, color_id: Str) -> List<Text> {
  claim every id: Text {
    result.has(id)
      == (@batches.row(id) is some(batch)
        and batch.color == color_id
        and batch.verdict.reason.outcome is :referred)
  }

  claim every at, id in result {
    every earlier in 0..at { result[earlier] != id }
  }

  @batches.all_with_key(it => it.outcome, (color_id, Outcome.referred.name)).keys()
}

pub fn State.findings(self, color_id: Str) -> List<Finding> {
  claim is_all_evidence(result, @versions, color_id)

  versions = @versions.all().under(color_id).values()
  prove every key: (Text, Int) {
    if key.0 == color_id and @versions.row(key) is some(version) { versions.has(version) }
  }

  prove every version in versions {
    any key: (Text, Int) { key.0 == color_id and @versions.row(key) == some(version) }
  }

  versions.flat_map(version => version.findings)
}

pub fn are_findings_of(findings: [Finding], color: Color, study: Study, report: Report) -> Bool {
  claim never panics

  findings.size == study.trials.size == report.tallies.size and every at, trial in study.trials {
    findings[at].difference == difference(color.standard, trial.sample.measured)
      and findings[at].consensus == report.tallies[at].consensus()
  }
}

fn State.has_panels_verdicts(self, study: Study, report: Report, version: Int) -> Bool {
  study.trials.size == report.tallies.size and every at, trial in study.trials {
    trial.batch is not some(id)
      or (@batches.get(id) is some(batch)
        and batch.verdict.version == version
        and batch.verdict.reason == after_viewing(report.tallies[at].consensus()))
  }
}

// A panel's verdict names a version that's published in the same change. Judging again names one
// that was already there.
fn State.has_version_of(self, batch: Batch) -> Bool {
  @versions.has((batch.color, batch.verdict.version))
}

pub State is saved_state.Stored {
  keeps_members = true

  fn rules(before: State, after: State, edit tx: Tx) {
    // A new table won't compile until it's listed here.
    State { colors, studies, sheets, answers, versions, batches, invitations, left_lab, joined } =
      after
    by_lab = tx.role >= Role.lab.rank

    head_invites = invitations.all_changes(before.invitations, (_, _, now) => {
      now is none or tx.role >= Role.head.rank
    })

    kept_head_invites = tx.keeps_rule("only the head makes or changes an invitation", head_invites)
    proved require kept_head_invites

    colors_are_fixed = colors.all_changes(before.colors, (_, was, _) => by_lab and was is none)
    kept_colors_are_fixed =
      tx.keeps_rule("only the lab adds a color, and its standard never changes", colors_are_fixed)
    proved require kept_colors_are_fixed

    studies_grow_or_end = studies.all_changes(before.studies, (_, was, now) => {
      study = now else return false
      earlier = was else return by_lab and colors.has(study.color)
      if study.status is not :open {
        return by_lab and Study { ..study, status: :open } == earlier
      }

      by_lab and Study { ..study, panel: study.panel.first_items(earlier.panel.size) } == earlier
    })

    kept_studies_grow_or_end = tx.keeps_rule(
      "only the lab opens a study, and all it can do then is add judges or end it",
      studies_grow_or_end,
    )
    proved require kept_studies_grow_or_end

    sheets_are_fixed = sheets.all_changes(before.sheets, ((judge_id, study_id), was, _) => {
      is_added = after.is_seated(judge_id, study_id) and not before.is_seated(judge_id, study_id)
      was is none and studies.has(study_id) and (not before.studies.has(study_id) or is_added)
    })

    kept_sheets_are_fixed =
      tx.keeps_rule("a sheet is made as its judge is seated, and never changes", sheets_are_fixed)
    proved require kept_sheets_are_fixed

    // The lab can see what's behind each code, so these four keep it apart from every open panel.
    judges_are_panelists = sheets.all_changes(before.sheets, ((judge_id, _), _, _) => {
      tx.members.get(judge_id)?.role == some(Role.panelist.rank)
    })

    tx.guard_rule("only a panelist is seated", judges_are_panelists)

    judges_stay_panelists = tx.members.new_roles().all(new => {
      new.role == Role.panelist.rank or not after.is_judging(new.id)
    })

    tx.guard_rule("a judge can't join the lab while their study is open", judges_stay_panelists)

    judges_are_blind = sheets.all_changes(before.sheets, ((judge_id, study_id), _, _) => {
      // This reads the row for itself, and not by the route's `has_left_lab_since`.
      left_lab.get(judge_id) is not some(left) or left <= study_id
    })

    tx.guard_rule("nobody is seated who left the lab after the study opened", judges_are_blind)

    leavings_are_kept = left_lab.all_changes(before.left_lab, (_, was, now) => {
      left = now else return false
      was is not some(earlier) or earlier <= left
    })

    tx.guard_rule("leaving the lab is never forgotten, or moved earlier", leavings_are_kept)

    joinings_are_fixed = joined.all_changes(before.joined, (_, was, _) => was is none)
    tx.guard_rule("when a member joined never changes", joinings_are_fixed)

    answers_are_own = answers.all_changes(
      before.answers,
      ((study_id, judge_id, code), was, now) => {
        // This reads the rows for itself, and not by the route's `is_on_sheet`.
        stored = now else return false
        sheet = before.sheets.get((judge_id, study_id)) else return false
        study = before.studies.get(study_id) else return false
        was is none
          and judge_id == tx.user_id
          and stored.owner == tx.user_id
          and sheet.codes.has(code)
          and study.status is :open
      },
    )

    kept_answers_are_own =
      tx.keeps_rule("a judge answers their own cards, once, in an open study", answers_are_own)
    proved require kept_answers_are_own

    versions_are_fixed = versions.all_changes(before.versions, (_, was, _) => was is none)
    kept_versions_are_fixed =
      tx.keeps_rule("a published tolerance never changes", versions_are_fixed)
    proved require kept_versions_are_fixed

    versions_have_studies = versions.all_changes(before.versions, ((color_id, number), _, now) => {
      version = now else return true
      study = studies.get(version.study) else return false
      before.is_open(version.study)
        and study.color == color_id
        and study.status is :closed(_, published)
        and published == number
        and number == before.latest_version(color_id) + 1
    })

    kept_versions_have_studies = tx.keeps_rule(
      "each version is the next, and comes from closing a study",
      versions_have_studies,
    )
    proved require kept_versions_have_studies

    findings_are_the_panels = versions.all_changes(before.versions, (_, _, now) => {
      version = now else return true
      study = studies.get(version.study) else return false
      color = colors.get(study.color) else return false
      study.status is :closed(report, _) and are_findings_of(version.findings, color, study, report)
    })

    kept_findings_are_the_panels = tx.keeps_rule(
      "a version's findings are what the panel made of each trial",
      findings_are_the_panels,
    )
    proved require kept_findings_are_the_panels

    new_batches_are_measured = batches.all_changes(before.batches, (_, was, now) => {
      if was is not none { return true }
      batch = now else return true
      color = colors.get(batch.color) else return false
      batch.difference == difference(color.standard, batch.sample.measured)
    })

    kept_new_batches_are_measured = tx.keeps_rule(
      "a batch's difference is that of its reading from the standard",
      new_batches_are_measured,
    )
    proved require kept_new_batches_are_measured

    new_batches_use_latest = batches.all_changes(before.batches, (_, was, now) => {
      if was is not none { return true }
      batch = now else return true
      batch.verdict.version == after.latest_version(batch.color)
    })

    kept_new_batches_use_latest =
      tx.keeps_rule("a new batch is judged by the latest version", new_batches_use_latest)
    proved require kept_new_batches_use_latest

    verdicts_are_kept = batches.all_changes(before.batches, (_, was, now) => {
      batch = now else return false
      previous = was else return by_lab and batch.earlier.is_empty()
      by_lab
        and previous.verdict.reason.outcome is :referred
        and batch == Batch {
          ..previous,
          verdict: batch.verdict,
          earlier: previous.earlier + [previous.verdict],
        }
    })

    tx.guard_rule(
      "verdicts are the lab's, are kept, and only a referral gets another",
      verdicts_are_kept,
    )

    verdicts_name_versions = batches.all_changes(before.batches, (id, _, now) => {
      batch = now else return true
      version = versions.get((batch.color, batch.verdict.version)) else return false
      reason = batch.verdict.reason
      if batch.earlier.is_empty() or before.has_version_of(batch) {
        return reason == version.tolerance.judge(batch.difference)
      }

      study = studies.get(version.study) else return false
      before.is_open(version.study)
        and study.trials.any(trial => trial.batch == some(id))
        and version.findings.any(
          each => each.difference == batch.difference and reason == after_viewing(each.consensus)
        )
    })

    tx.guard_rule("a verdict is what the version that it names says", verdicts_name_versions)

    rejudging_decides = batches.all_changes(before.batches, (id, was, now) => {
      batch = now else return true
      if was is none or not before.has_version_of(batch) { return true }
      batch.verdict.version == after.latest_version(batch.color)
        and batch.verdict.reason.outcome is not :referred
        and not before.is_in_open_study(id)
    })

    tx.guard_rule(
      "judging again passes or fails a batch by the latest version, unless it's in an open study",
      rejudging_decides,
    )

    closings_are_whole = studies.all_changes(before.studies, (id, was, now) => {
      study = now else return true
      if was is none { return study.status is :open }
      if study.status is not :closed(report, number) { return true }
      versions.get((study.color, number)) is some(version)
        and version.study == id
        and after.has_panels_verdicts(study, report, number)
    })

    tx.guard_rule(
      "a study starts open, and closes with its version and its batches' verdicts",
      closings_are_whole,
    )

    // The proofs of those four rest on what earlier changes left, which is in validity.stet.
    if not tx.skips_proof {
      proved require if before.is_valid() { after.is_valid() }
      proved require if before.is_valid() { verdicts_are_kept }
      proved require if before.is_valid() { verdicts_name_versions }
      proved require if before.is_valid() { rejudging_decides }
      proved require if before.is_valid() { closings_are_whole }

      // Checking these on each write would do the work a second time.
      proved require after.has_planned_fairly(before)
      proved require after.has_added_fairly(before)
      proved require after.has_counted_fairly(before)
      proved require after.has_used_all_evidence(before)
    }
  }
}
