// A study as the lab sees it. This has the key to the codes, so it's never sent to a panelist.
import error
import json { Json }
import ./cielab { Difference, difference, Direction, Reading }
import ./state { State }

pub data TrialView {
  label: Text,
  measured: Reading,
  difference: Difference,
  tests: List<Direction>,
  code: Text,
  repeat_code: Text,
}

pub data JudgeView { name: Text, answered: Int }

pub data StudyView {
  id: Text,
  color: Text,
  status: Text,
  trials: List<TrialView>,
  identical_codes: List<Text>,
  panel: List<JudgeView>,
}

pub StudyView is Json

pub fn of(state: State, id: Str) -> StudyView {
  study = error.found(state.studies.get(id))
  standard = state.color_of(study).standard
  trials = study.trials.map(trial => {
    off = difference(standard, trial.sample.measured)
    TrialView {
      label: trial.sample.label,
      measured: trial.sample.measured,
      difference: off,
      tests: Direction.all.filter(direction => off.tests(direction)),
      code: trial.code,
      repeat_code: trial.repeat_code,
    }
  })

  StudyView {
    id,
    color: study.color,
    status: study.status.word(),
    trials,
    identical_codes: study.identical_codes,
    panel: study.panel.map(judge => JudgeView {
      name: judge.name,
      answered: state.answered(id, judge.id),
    }),
  }
}
