// The only module that looks inside a saved answer. main.stet has the claim that says so.
import server/http { SignedIn }
import server/private_rows { Private }
import server/saved_state { Tx }
import ./panel { Answer, tally }
import ./state { State }
import ./study { Report, Study }

pub fn own_answer(stored: Private<Answer>, caller: SignedIn<Text>) -> Answer? {
  claim if result is not none { stored.owner == caller.id }

  stored.read(private_rows.read_as(caller.id))
}

// Saves the answer of whoever is making this change. Returns false if they gave the other one
// before: going back to make answers agree would hide an erratic judge.
pub fn cast(edit state: State, tx: Tx, study_id: Str, code: Str, answer: Answer) -> Bool {
  sealed = Private(tx.user_id, answer)
  if state.answers.get((study_id, tx.user_id, code)) is some(earlier) { return earlier == sealed }
  state.answers.insert((study_id, tx.user_id, code), sealed)
  true
}

// Screens the panel and adds up its votes. No ballot leaves this function.
pub fn count(state: State, study_id: Str, study: Study) -> Report {
  ballots = study.panel.map(judge => {
    reader = private_rows.read_as(judge.id)
    study.ballot(code => {
      stored = try state.answers.get((study_id, judge.id, code))
      stored.read(reader)
    })
  })

  finished = ballots.filter_map(ballot => ballot)
  Report {
    standings: ballots.map(ballot => ballot?.standing() else :unfinished),
    tallies: List.filled_by(study.trials.size, trial => tally(finished, trial)),
  }
}
