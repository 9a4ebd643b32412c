// Where a study's results have to come from. `State.rules` proves these of every change, and none
// of this runs.
part of state

// A new study seats each judge once, and gives each card a code of its own.
pub spec fn State.has_opened_fairly(self, before: State) -> Bool {
  every id: Text {
    if @studies.row(id) is some(study) and before.studies.row(id) is none {
      study.has_each_judge_once() and study.has_each_code_once()
    }
  }
}

// Adding judges never seats one twice.
pub spec fn State.has_added_fairly(self, before: State) -> Bool {
  every id: Text {
    if @studies.row(id) is some(study) and before.studies.row(id) is some(earlier) {
      if earlier.has_each_judge_once() { study.has_each_judge_once() }
    }
  }
}

// A study ends with the count of its saved answers, once three judges have finished. It has tallies
// exactly when three are kept, since those of one or two would give away their answers. It's only
// given up when the judges who haven't finished couldn't make up the three.
pub spec fn State.has_counted_fairly(self, before: State) -> Bool {
  every id: Text {
    if @studies.row(id) is some(ended)
        and before.studies.row(id) is some(study)
        and study.status is :open {
      match ended.status {
        :open | :canceled => true
        :inconclusive(standings) => has_standings(standings, before, id, study)
          and standings.count(standing => standing is not :unfinished) >= 3
          and standings.count(standing => standing is :kept | :unfinished) < 3
        :closed(report, _) => has_standings(report.standings, before, id, study)
          and report.standings.count(standing => standing is :kept) >= 3
          and has_tallies(report.tallies, before, id, study)
      }
    }
  }
}

// A new version's tolerance answers to its findings and to all the color's earlier ones. A rule
// can't call `fit`, so it's closing.stet that proves that the tolerance is exactly their fit.
pub spec fn State.has_used_all_evidence(self, before: State) -> Bool {
  every key: (Text, Int) {
    if @versions.row(key) is some(version) and before.versions.row(key) is none {
      any evidence: List<Finding> {
        is_all_evidence(evidence, @versions, key.0) and is_safe_fit(version.tolerance, evidence)
      }
    }
  }
}

// None of the color's findings is left out, and there are no others.
pub spec fn is_all_evidence(
  evidence: [Finding],
  versions: store.Table<(Text, Int), Version>,
  color_id: Str,
) -> Bool {
  (every key: (Text, Int) {
    if key.0 == color_id and versions.row(key) is some(version) {
      every finding in version.findings { evidence.has(finding) }
    }
  })
    and every finding in evidence {
      any key: (Text, Int) {
        key.0 == color_id and versions.row(key) is some(version) and version.findings.has(finding)
      }
    }
}
