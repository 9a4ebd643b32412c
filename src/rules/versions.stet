// The store's rules about published tolerances.
part of state

fn apply_version_rules(before: State, after: State, edit tx: Tx) {
  kept_versions_are_fixed =
    tx.keeps_rule("a published tolerance never changes", versions_are_fixed(before, after))
  proved require kept_versions_are_fixed

  kept_versions_have_studies = tx.keeps_rule(
    "each version is the next, and comes from closing a study",
    versions_have_studies(before, after),
  )
  proved require kept_versions_have_studies

  kept_findings_are_the_panels = tx.keeps_rule(
    "a version's findings are what the panel made of each trial",
    findings_are_the_panels(before, after),
  )
  proved require kept_findings_are_the_panels
}

fn versions_are_fixed(before: State, after: State) -> Bool {
  after.versions.all_changes(before.versions, (_, was, _) => was is none)
}

fn versions_have_studies(before: State, after: State) -> Bool {
  after.versions.all_changes(before.versions, ((color_id, number), _, now) => {
    version = now else return true
    study = after.studies.get(version.study) else return false
    before.is_open(version.study)
      and study.color == color_id
      and study.status is :closed(_, published)
      and published == number
      and number == before.latest_version(color_id) + 1
  })
}

fn findings_are_the_panels(before: State, after: State) -> Bool {
  after.versions.all_changes(before.versions, (_, _, now) => {
    version = now else return true
    study = after.studies.get(version.study) else return false
    color = after.colors.get(study.color) else return false
    study.status is :closed(report, _) and are_findings_of(version.findings, color, study, report)
  })
}

fn are_findings_of(findings: [Finding], color: Color, study: Study, report: Report) -> Bool {
  claim never panics

  findings.size == study.trials.size == report.tallies.size and every at, trial in study.trials {
    findings[at].difference == difference(color.standard, trial.sample.measured)
      and findings[at].consensus == report.tallies[at].consensus()
  }
}
