// Closing a study: screening its judges, publishing the color's next tolerance, and deciding the
// referred batches that it showed.
import error
import server/saved_state { Tx }
import ./ballot_box
import ./cielab { difference }
import ./fit { Finding, fit }
import ./panel { quorum, Standing, Tally }
import ./state { is_all_evidence, State, Verdict, Version }
import ./study { Study }
import ./tolerance { after_viewing }
import ./verdicts { give_verdict, has_new_verdict }

pub fn close(edit state: State, tx: Tx, study_id: Str) {
  var study = state.open_study(study_id)
  report = ballot_box.count(state, study_id, study)

  // Both reasons get one reply. Two would show whether the first judge to finish was erratic.
  if is_too_early(report.standings) {
    fail error.conflict("more judges have to finish first", code: "too_few_finished")
  }

  if report.standings.count(standing => standing is :kept) < quorum {
    // The tallies would give away the answers of the one or two who are left.
    study.status = :inconclusive(report.standings)
  } else {
    findings = findings_of(state, study, report.tallies)
    number = publish(edit state, tx, study.color, study_id, findings)
    decide_batches(edit state, tx, study, report.tallies, number)
    study.status = :closed(report, number)
  }

  state.studies.put(study_id, study)
}

// An early close would throw away the answers so far.
fn is_too_early(standings: [Standing]) -> Bool {
  finished = standings.count(standing => standing is not :unfinished)
  kept = standings.count(standing => standing is :kept)
  could_be_kept = standings.count(standing => standing is :kept | :unfinished)
  finished < quorum or kept < quorum <= could_be_kept
}

fn findings_of(state: State, study: Study, tallies: [Tally]) -> List<Finding> {
  standard = state.color_of(study).standard
  List.filled_by(study.trials.size, at => Finding {
    difference: difference(standard, study.trials[at].sample.measured),
    consensus: tallies[at].consensus(),
  })
}

// Fits the new findings together with all of the color's earlier ones. Returns the version's
// number.
fn publish(edit state: State, tx: Tx, color: Text, study_id: Str, findings: [Finding]) -> Int {
  claim result == (old state).latest_version(color) + 1
  claim (old state).versions.row((color, result)) is none
  claim state.versions.differs_only_at((old state).versions, (color, result))
  claim state.versions.row((color, result)) is some(added)
    and added.study == study_id
    and added.findings == findings
    and any used: List<Finding> {
      is_all_evidence(used, state.versions, color) and added.tolerance == fit(used)
    }

  claim state.has_used_all_evidence(old state)

  evidence = state.findings(color) + findings
  number = state.latest_version(color) + 1
  version = Version { study: study_id, published: tx.now, findings, tolerance: fit(evidence) }
  state.versions.insert((color, number), version)
  prove is_all_evidence(evidence, state.versions, color)
  number
}

// Each is still referred, since only a color's one open study can decide its batches.
fn decide_batches(edit state: State, tx: Tx, study: Study, tallies: [Tally], version: Int) {
  claim has_decided(state, old state, study, tallies, version, tx.now, study.trials.size)
  claim every id: Text {
    (state.batches.row(id) is none) == ((old state).batches.row(id) is none)
  }

  for at, trial in study.trials {
    // No batch comes or goes.
    invariant every other: Text {
      (state.batches.row(other) is none) == ((old state).batches.row(other) is none)
    }

    // Only the batches of the trials so far have changed.
    invariant has_decided(state, old state, study, tallies, version, tx.now, at)

    id = trial.batch else continue
    reason = after_viewing(tallies[at].consensus())
    give_verdict(edit state, id, Verdict { version, reason, at: tx.now })
  }
}

// The batches of the first `done` trials have the panel's verdict, and no other has changed.
spec fn has_decided(
  state: State,
  was: State,
  study: Study,
  tallies: [Tally],
  version: Int,
  now: Moment,
  done: Int,
) -> Bool {
  if study.has_each_batch_once()
      and done <= study.trials.size
      and study.trials.size == tallies.size {
    (every at in 0..done {
      if study.trials[at].batch is some(id) {
        reason = after_viewing(tallies[at].consensus())
        has_new_verdict(state, was, id, Verdict { version, reason, at: now })
      }
    })
      and every id: Text {
        identical(state.batches.row(id), was.batches.row(id))
          or any at in 0..done { study.trials[at].batch == some(id) }
      }
  }
}
