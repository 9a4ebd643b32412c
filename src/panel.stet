// Screening the judges, and counting the votes of those who are kept.
import json { Json }

pub type Answer = accept | reject

// A judge sees each trial twice. One answer is their vote, and the other only checks it.
pub data Showings { vote: Answer, repeat: Answer }

// All that one judge answered, with the trials in the study's order.
pub data Ballot { trials: List<Showings>, identical: List<Answer> }

pub type Standing = kept | contradicted_self | rejected_identical | unfinished

pub fn Ballot.contradictions(self) -> Int { @trials.count(trial => trial.vote != trial.repeat) }

pub fn Ballot.false_alarms(self) -> Int { @identical.count(answer => answer is :reject) }

// Anyone wavers over a close call, so a few slips are allowed.
pub fn Ballot.standing(self) -> Standing {
  if 4 * @false_alarms() > @identical.size { return :rejected_identical }
  if 3 * @contradictions() > @trials.size { return :contradicted_self }
  :kept
}

pub spec fn is_erratic(ballot: Ballot) -> Bool {
  ballot.trials.count(trial => trial.vote != trial.repeat) > ballot.trials.size / 3
    or ballot.identical.count(answer => answer is :reject) > ballot.identical.size / 4
}

pub spec fn casts(ballot: Ballot, trial: Int, answer: Answer) -> Bool {
  not is_erratic(ballot) and 0 <= trial < ballot.trials.size and ballot.trials[trial].vote == answer
}

pub data Tally { accepts: Size = 0, rejects: Size = 0 }
pub Tally is Json

pub fn tally(ballots: [Ballot], trial: Size) -> Tally {
  require ballots.all(ballot => trial < ballot.trials.size)

  // Each judge who isn't erratic counts exactly once, and nobody else counts at all.
  claim result.accepts + result.rejects == ballots.count(ballot => not is_erratic(ballot))
  claim result.accepts == ballots.count(ballot => casts(ballot, trial, :accept))
  claim result.rejects == ballots.count(ballot => casts(ballot, trial, :reject))

  var votes = Tally {}
  for ballot in ballots {
    if ballot.standing() is not :kept { continue }
    match ballot.trials[trial].vote {
      :accept => votes.accepts += 1
      :reject => votes.rejects += 1
    }
  }

  votes
}

pub const quorum = 3

pub type Consensus = accepted | rejected | split

// It takes two thirds of the votes to decide either way.
pub fn Tally.consensus(self) -> Consensus {
  // The claims spell out the quorum, so that they don't follow a change to the constant.
  claim (result is :accepted)
    == (@accepts + @rejects >= 3 and 3 * @accepts >= 2 * (@accepts + @rejects))
  claim (result is :rejected)
    == (@accepts + @rejects >= 3 and 3 * @rejects >= 2 * (@accepts + @rejects))

  // No judge decides alone, or against the majority.
  claim if result is :accepted { @accepts > max(@rejects, 1) }
  claim if result is :rejected { @rejects > max(@accepts, 1) }

  if @accepts + @rejects < quorum { return :split }
  if @accepts >= 2 * @rejects { return :accepted }
  if @rejects >= 2 * @accepts { :rejected } else { :split }
}
