// The only module that looks inside a saved answer. main.stet has the claim that says so.
import server/http { SignedIn }
import server/private_rows { Private }
import server/saved_state { Tx }
import ./panel { Answer, Ballot, casts, is_erratic, Standing, Tally, tally }
import ./state { State }
import ./study { Judge, Report, Study, Trial }

pub fn own_answer(stored: Private<Answer>, caller: SignedIn<Text>) -> Answer? {
  claim (result is not none) == (stored.owner == caller.id)

  stored.read(private_rows.read_as(caller.id))
}

// Saves the answer of whoever is making this change. Returns false if they gave the other one
// before: going back to make answers agree would hide an erratic judge.
pub fn cast(edit state: State, tx: Tx, study_id: Str, code: Str, answer: Answer) -> Bool {
  // A first answer is always taken, and what will be counted is what the judge said.
  claim if (old state).answers.row((study_id, tx.user_id, code)) is none { result }
  claim if result { said(state, study_id, tx.user_id, code) == some(answer) }

  sealed = Private(tx.user_id, answer)
  if state.answers.get((study_id, tx.user_id, code)) is some(earlier) { return earlier == sealed }
  state.answers.insert((study_id, tx.user_id, code), sealed)
  true
}

// Screens the panel and adds up its votes. No ballot leaves this function.
pub fn count(state: State, study_id: Str, study: Study) -> Report {
  // Each judge who finished and isn't erratic has one vote, which is their answer to a trial's
  // first code. Nobody else has any.
  claim has_standings(result.standings, state, study_id, study)
  claim has_tallies(result.tallies, state, study_id, study)

  ballots = study.panel.map(judge => ballot_of(state, study_id, study, judge))
  finished = ballots.filter_map(ballot => ballot)
  prove every at, trial in study.trials {
    every answer: Answer {
      finished.count(ballot => casts(ballot, at, answer))
        == votes_for(answer, state, study_id, study, trial)
    }
  } by {
    count_finished(
      ballots,
      study.panel,
      ballot => casts(ballot, at, answer),
      judge => votes(answer, state, study_id, study, judge, trial),
    )
  }

  Report {
    standings: ballots.map(ballot => ballot?.standing() else :unfinished),
    tallies: List.filled_by(study.trials.size, trial => tally(finished, trial)),
  }
}

fn ballot_of(state: State, study_id: Str, study: Study, judge: Judge) -> Ballot? {
  claim (result is not none) == has_finished(state, study_id, study, judge)
  claim if result is some(ballot) {
    ballot.trials.size == study.trials.size and every at, trial in study.trials {
      said(state, study_id, judge.id, trial.code) == some(ballot.trials[at].vote)
    }
  }

  claim if result is some(ballot) {
    is_erratic(ballot) == not has_vote(state, study_id, study, judge)
  }

  reader = private_rows.read_as(judge.id)
  study.ballot(code => {
    stored = try state.answers.get((study_id, judge.id, code))
    stored.read(reader)
  })
}

// The rest says what a count has to be, in terms of the saved answers alone.

pub spec fn said(state: State, study_id: Str, judge_id: Str, code: Str) -> Answer? {
  stored = try state.answers.row((study_id, judge_id, code))
  stored.read(private_rows.read_as(judge_id))
}

spec fn has_finished(state: State, study_id: Str, study: Study, judge: Judge) -> Bool {
  study.trials.all(
    trial => said(state, study_id, judge.id, trial.code) is not none
      and said(state, study_id, judge.id, trial.repeat_code) is not none
  ) and study.identical_codes.all(code => said(state, study_id, judge.id, code) is not none)
}

spec fn has_vote(state: State, study_id: Str, study: Study, judge: Judge) -> Bool {
  contradictions = study.trials.count(
    trial => said(state, study_id, judge.id, trial.code)
      != said(state, study_id, judge.id, trial.repeat_code)
  )
  false_alarms =
    study.identical_codes.count(code => said(state, study_id, judge.id, code) is some(:reject))
  has_finished(state, study_id, study, judge)
    and 3 * contradictions <= study.trials.size
    and 4 * false_alarms <= study.identical_codes.size
}

spec fn votes(
  answer: Answer,
  state: State,
  study_id: Str,
  study: Study,
  judge: Judge,
  trial: Trial,
) -> Bool {
  has_vote(state, study_id, study, judge)
    and said(state, study_id, judge.id, trial.code) == some(answer)
}

spec fn votes_for(answer: Answer, state: State, study_id: Str, study: Study, trial: Trial) -> Int {
  study.panel.count(judge => votes(answer, state, study_id, study, judge, trial))
}

pub spec fn has_standings(
  standings: [Standing],
  state: State,
  study_id: Str,
  study: Study,
) -> Bool {
  standings.size == study.panel.size and every at, judge in study.panel {
    (standings[at] is :kept) == has_vote(state, study_id, study, judge)
      and (standings[at] is :unfinished) == not has_finished(state, study_id, study, judge)
  }
}

pub spec fn has_tallies(tallies: [Tally], state: State, study_id: Str, study: Study) -> Bool {
  tallies.size == study.trials.size and every at, trial in study.trials {
    tallies[at].accepts == votes_for(:accept, state, study_id, study, trial)
      and tallies[at].rejects == votes_for(:reject, state, study_id, study, trial)
  }
}

// Counting the finished ballots is the same as counting the judges who filled them in.
proof fn count_finished(
  ballots: [Ballot?],
  judges: [Judge],
  by_ballot: fn(Ballot) -> Bool,
  by_judge: fn(Judge) -> Bool,
) {
  require ballots.size == judges.size
  require every at, judge in judges {
    by_judge(judge) == (ballots[at] is some(ballot) and by_ballot(ballot))
  }

  claim ballots.filter_map(ballot => ballot).count(by_ballot) == judges.count(by_judge)

  if judges.size > 0 {
    last = judges.size - 1
    count_finished(ballots[..last], judges[..last], by_ballot, by_judge)
  }
}
