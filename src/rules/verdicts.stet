// The store's rules about batches and their verdicts.
part of state

fn apply_new_batch_rules(before: State, after: State, edit tx: Tx) {
  kept_new_batches_are_measured = tx.keeps_rule(
    "a batch's difference is that of its reading from the standard",
    new_batches_are_measured(before, after),
  )
  proved require kept_new_batches_are_measured

  kept_new_batches_use_latest = tx.keeps_rule(
    "a new batch is judged by the latest version",
    new_batches_use_latest(before, after),
  )
  proved require kept_new_batches_use_latest
}

fn new_batches_are_measured(before: State, after: State) -> Bool {
  after.batches.all_changes(before.batches, (_, was, now) => {
    if was is not none { return true }
    batch = now else return true
    color = after.colors.get(batch.color) else return false
    batch.difference == difference(color.standard, batch.sample.measured)
  })
}

fn new_batches_use_latest(before: State, after: State) -> Bool {
  after.batches.all_changes(before.batches, (_, was, now) => {
    if was is not none { return true }
    batch = now else return true
    batch.verdict.version == after.latest_version(batch.color)
  })
}

fn apply_verdict_rules(before: State, after: State, edit tx: Tx) {
  are_kept = verdicts_are_kept(before, after, tx)
  tx.guard_rule("verdicts are the lab's, are kept, and only a referral gets another", are_kept)

  name_versions = verdicts_name_versions(before, after)
  tx.guard_rule("a verdict is what the version that it names says", name_versions)

  decides = rejudging_decides(before, after)
  tx.guard_rule(
    "judging again passes or fails a batch by the latest version, unless it's in an open study",
    decides,
  )

  are_whole = closings_are_whole(before, after)
  tx.guard_rule(
    "a study starts open, and closes with its version and its batches' verdicts",
    are_whole,
  )

  // Each proof rests on what earlier changes left, which is in validity.stet.
  if not tx.skips_proof {
    proved require if before.is_valid() { are_kept }
    proved require if before.is_valid() { name_versions }
    proved require if before.is_valid() { decides }
    proved require if before.is_valid() { are_whole }
  }
}

fn verdicts_are_kept(before: State, after: State, tx: Tx) -> Bool {
  after.batches.all_changes(before.batches, (_, was, now) => {
    if not is_by_lab(tx) { return false }
    batch = now else return false
    previous = was else return batch.earlier.is_empty()
    previous.verdict.reason.outcome is :referred
      and batch == Batch {
        ..previous,
        verdict: batch.verdict,
        earlier: previous.earlier + [previous.verdict],
      }
  })
}

fn verdicts_name_versions(before: State, after: State) -> Bool {
  after.batches.all_changes(before.batches, (id, _, now) => {
    batch = now else return true
    version = after.versions.get((batch.color, batch.verdict.version)) else return false
    reason = batch.verdict.reason
    if batch.earlier.is_empty() or is_judged_again(batch, before) {
      return reason == version.tolerance.judge(batch.difference)
    }

    study = after.studies.get(version.study) else return false
    before.is_open(version.study)
      and study.trials.any(trial => trial.batch == some(id))
      and version.findings.any(
        each => each.difference == batch.difference and reason == after_viewing(each.consensus)
      )
  })
}

fn rejudging_decides(before: State, after: State) -> Bool {
  after.batches.all_changes(before.batches, (id, was, now) => {
    batch = now else return true
    if was is none or not is_judged_again(batch, before) { return true }
    batch.verdict.version == after.latest_version(batch.color)
      and batch.verdict.reason.outcome is not :referred
      and not before.is_in_open_study(id)
  })
}

// Whether a batch that's getting another verdict has it from judging again, and not from a panel.
// Judging again names a version that was already there. A panel's is published in the same change.
fn is_judged_again(batch: Batch, before: State) -> Bool {
  before.versions.has((batch.color, batch.verdict.version))
}

fn closings_are_whole(before: State, after: State) -> Bool {
  after.studies.all_changes(before.studies, (id, was, now) => {
    study = now else return true
    if was is none { return study.status is :open }
    if study.status is not :closed(report, number) { return true }
    after.versions.get((study.color, number)) is some(version)
      and version.study == id
      and after.has_panels_verdicts(study, report, number)
  })
}

fn State.has_panels_verdicts(self, study: Study, report: Report, version: Int) -> Bool {
  study.trials.size == report.tallies.size and every at, trial in study.trials {
    trial.batch is not some(id)
      or (@batches.get(id) is some(batch)
        and batch.verdict.version == version
        and batch.verdict.reason == after_viewing(report.tallies[at].consensus()))
  }
}
