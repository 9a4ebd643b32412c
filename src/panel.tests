// A ballot of six trials and four identical pairs, which votes the same way on every trial.
fn ballot(vote: Answer, contradictions: Int = 0, false_alarms: Int = 0) -> Ballot {
  other: Answer = if vote is :accept { :reject } else { :accept }
  Ballot {
    trials: List.filled_by(6, i => Showings {
      vote,
      repeat: if i < contradictions { other } else { vote },
    }),
    identical: List.filled_by(4, i => if i < false_alarms { Answer.reject } else { Answer.accept }),
  }
}

test "a judge may waver on a third of the trials, and reject a quarter of the identical pairs" {
  expect ballot(:accept, contradictions: 2, false_alarms: 1).standing() == :kept
  expect ballot(:accept, contradictions: 3).standing() == :contradicted_self
  expect ballot(:reject, false_alarms: 2).standing() == :rejected_identical
}

test "a repeat isn't a vote, and an erratic judge has none" {
  ballots = [
    ballot(:accept),
    ballot(:accept, contradictions: 2),
    ballot(:reject),
    ballot(:reject, contradictions: 3),
    ballot(:reject, false_alarms: 4),
  ]

  expect tally(ballots, each(0..6)) == Tally { accepts: 2, rejects: 1 }
}

test "two thirds of at least three judges decide" {
  expect Tally { accepts: 2, rejects: 1 }.consensus() == :accepted
  expect Tally { accepts: 2, rejects: 4 }.consensus() == :rejected
  expect Tally { accepts: 3, rejects: 2 }.consensus() == :split
  expect Tally { accepts: 2, rejects: 2 }.consensus() == :split
  expect Tally { accepts: 2 }.consensus() == :split
  expect Tally {}.consensus() == :split
}
