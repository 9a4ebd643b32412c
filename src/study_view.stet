// A study as the lab sees it. This has the key to the codes, so it's never sent to a panelist.
import error
import json { Json }
import ./cielab { Difference, difference, Direction, Reading }
import ./panel { Consensus, Standing, Tally }
import ./state { State }

pub data TrialView {
  label: Text,
  batch: Text?,
  measured: Reading,
  difference: Difference,
  tests: List<Direction>,
  code: Text,
  repeat_code: Text,
  votes: Tally?,
  consensus: Consensus?,
}

pub data JudgeView { name: Text, answered: Int, standing: Standing? }

pub data StudyView {
  id: Text,
  color: Text,
  status: Text,
  tolerance_version: Int?,
  trials: List<TrialView>,
  identical_codes: List<Text>,
  panel: List<JudgeView>,
}

pub StudyView is Json

pub fn of(state: State, id: Str) -> StudyView {
  study = error.found(state.studies.get(id))
  standard = state.color_of(study).standard

  var standings = List<Standing>(), tallies = List<Tally>(), tolerance_version: Int? = none
  match study.status {
    :open | :canceled => {}
    :inconclusive(screened) => standings = screened
    :closed(report, version) => {
      standings = report.standings
      tallies = report.tallies
      tolerance_version = version
    }
  }

  trials = List.filled_by(study.trials.size, at => {
    trial = study.trials[at]
    off = difference(standard, trial.sample.measured)
    TrialView {
      label: trial.sample.label,
      batch: trial.batch,
      measured: trial.sample.measured,
      difference: off,
      tests: Direction.all.filter(direction => off.tests(direction)),
      code: trial.code,
      repeat_code: trial.repeat_code,
      votes: tallies.get(at),
      consensus: tallies.get(at)?.consensus(),
    }
  })

  judges = List.filled_by(study.panel.size, at => {
    judge = study.panel[at]
    JudgeView {
      name: judge.name,
      answered: state.answered(id, judge.id),
      standing: standings.get(at),
    }
  })

  StudyView {
    id,
    color: study.color,
    status: study.status.word(),
    tolerance_version,
    trials,
    identical_codes: study.identical_codes,
    panel: judges,
  }
}
