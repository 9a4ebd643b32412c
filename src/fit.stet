// Fitting a tolerance to what panels made of their trials.
//
// Each `pass_up_to` starts at the largest error that was accepted. `narrow` lowers them until no
// rejected or split trial would pass, and `fail_from_for` then finds where each direction fails.
//
// Nothing is interpolated: each limit is an amount that a panel really saw.
part fit_proofs, fit_specs

import ./cielab { Amount, Difference, Direction }
import ./panel { Consensus }
import ./tolerance {
  adds_up_to_at_most_one, is_all_tested, reaches_a_limit, Limit, Tolerance, worse_stays_outside,
}

// What a panel made of one trial.
pub data Finding { difference: Difference, consensus: Consensus }
  where Direction.all.any(direction => difference.tests(direction))

// For each of `Direction.all`, the smallest error among the rejected trials that test it. People
// are known to mind that much, so it's too large to be a trace.
type LeastRejections = List<Amount?> where it.size == Direction.all.size

pub fn fit(findings: [Finding]) -> Tolerance {
  claim never panics
  claim terminates
  claim is_safe_fit(result, findings)

  claim every direction: Direction {
    if result.limit(direction).fail_from is some(least) {
      result.limit(direction).pass_up_to < least
    }
  }

  claim every direction: Direction {
    every finding in findings {
      if finding.consensus is not :rejected { not result.is_beyond(finding.difference, direction) }
    }
  }

  // A direction only fails from a rejection that had no other direction to blame.
  claim every direction: Direction {
    if result.limit(direction).fail_from is some(least) {
      any finding in findings {
        finding.is_rejected_in(direction)
          and finding.difference.amount(direction) == least
          and has_no_other_suspect(findings, result, finding.difference, direction)
      }
    }
  }

  // And it does fail from every such rejection that's beyond all the trials which weren't rejected.
  claim every direction: Direction {
    every finding in findings {
      if is_clear_rejection(findings, result, finding, direction) {
        result.limit(direction).fail_from is some(least)
          and least <= finding.difference.amount(direction)
      }
    }
  }

  claim every direction: Direction {
    is_only_lowered_for_cause(findings, direction, result.limit(direction).pass_up_to)
  }

  tested = Direction.all.map(direction => findings.any(each => each.difference.tests(direction)))
  rejections: LeastRejections = Direction.all.map(direction => least_rejection(findings, direction))
  var passing = Tolerance.from_limits(direction => Limit {
    pass_up_to: largest_accepted(findings, direction, below: none),
  })

  narrow(edit passing, findings, rejections)
  Tolerance.from_limits(direction => Limit {
    is_tested: tested[Int(direction)],
    pass_up_to: passing.limit(direction).pass_up_to,
    fail_from: fail_from_for(findings, direction, passing, rejections),
  })
}

// Returns 0 if no such trial was accepted.
fn largest_accepted(findings: [Finding], direction: Direction, below: Amount?) -> Amount {
  claim was_accepted(findings, direction, result)
  claim if below is some(ceiling) { result == 0 or result < ceiling }
  claim every finding in findings {
    if finding.is_accepted_in(direction) {
      finding.difference.amount(direction) <= result
        or (below is some(ceiling) and finding.difference.amount(direction) >= ceiling)
    }
  }

  var largest: Amount = 0
  for finding in findings {
    if finding.consensus is not :accepted or not finding.difference.tests(direction) { continue }
    amount = finding.difference.amount(direction)
    if below is some(ceiling) and amount >= ceiling { continue }
    largest = max(largest, amount)
  }

  largest
}

// Returns none if no rejected trial tests the direction.
fn least_rejection(findings: [Finding], direction: Direction) -> Amount? {
  claim every finding in findings {
    if finding.is_rejected_in(direction) {
      result is some(least) and least <= finding.difference.amount(direction)
    }
  }

  claim if result is some(least) {
    any finding in findings {
      finding.is_rejected_in(direction) and finding.difference.amount(direction) == least
    }
  }

  findings
    .filter(each => each.consensus is :rejected and each.difference.tests(direction))
    .map(each => each.difference.amount(direction))
    .min()
}

// Lowers the limits until they leave out every trial that wasn't accepted. The trial that's deepest
// inside them goes first, and the direction that used most of its limit takes the blame.
fn narrow(edit fitted: Tolerance, findings: [Finding], rejections: LeastRejections) {
  proved require misses_no_rejection(findings, rejections)
  proved require every direction: Direction {
    was_accepted(findings, direction, fitted.limit(direction).pass_up_to)
      and is_only_lowered_for_cause(findings, direction, fitted.limit(direction).pass_up_to)
  }

  claim every direction: Direction {
    was_accepted(findings, direction, fitted.limit(direction).pass_up_to)
      and is_only_lowered_for_cause(findings, direction, fitted.limit(direction).pass_up_to)
  }

  claim every finding in findings {
    if finding.consensus is not :accepted { not fitted.is_within(finding.difference) }
  }

  loop {
    invariant every direction: Direction {
      was_accepted(findings, direction, fitted.limit(direction).pass_up_to)
        and is_only_lowered_for_cause(findings, direction, fitted.limit(direction).pass_up_to)
    }

    decreases room_in(fitted)

    off = deepest_doubt(findings, fitted, rejections) else return
    proof inside_is_unexplained(findings, fitted, rejections, off)
    blamed = Direction.all.max_by(
      direction => share_unless_trace(fitted, rejections, off, direction)
    ) else panic("there are six directions")
    prove any direction: Direction { off.tests(direction) }
    proof blame_has_room(fitted, rejections, off, blamed)
    spec room = room_in(fitted)
    fitted.limit(blamed).pass_up_to = largest_accepted(findings, blamed, below: off.amount(blamed))
    prove room_in(fitted) < room
    prove is_only_lowered_for_cause(findings, blamed, fitted.limit(blamed).pass_up_to)
  }
}

// Returns the trial that wasn't accepted and is deepest inside the limits, if any is inside.
fn deepest_doubt(
  findings: [Finding],
  fitted: Tolerance,
  rejections: LeastRejections,
) -> Difference? {
  claim if result is some(off) {
    is_inside(fitted, rejections, off) and any finding in findings {
      finding.consensus is not :accepted and finding.difference == off
    }
  }

  claim if result is none {
    every finding in findings {
      if finding.consensus is not :accepted { not fitted.is_within(finding.difference) }
    }
  }

  inside = findings.filter(
    each => each.consensus is not :accepted and is_inside(fitted, rejections, each.difference)
  )

  // The difference breaks a tie, so that the order of the trials doesn't matter.
  inside
    .map(each => each.difference)
    .min_by(off => (sum_of_shares(fitted, rejections, off), off.lightness, off.intensity, off.hue))
}

fn is_inside(fitted: Tolerance, rejections: LeastRejections, off: Difference) -> Bool {
  claim if fitted.is_within(off) { result }

  fitted.is_within(Difference.from_amounts(direction => {
    if is_trace(fitted, rejections, off, direction) { 0 } else { off.amount(direction) }
  }))
}

// A trace of an error in a direction that has no allowance would put any trial outside the limits.
// That mustn't explain away its rejection, so it counts for nothing here. An error as large as one
// that a panel rejected is no trace, however much larger the trial's other errors are.
fn is_trace(
  fitted: Tolerance,
  rejections: LeastRejections,
  off: Difference,
  direction: Direction,
) -> Bool {
  fitted.limit(direction).pass_up_to == 0
    and not off.tests(direction)
    and not (rejections[Int(direction)] is some(least) and off.amount(direction) >= least)
}

// How much of its limit an error uses, in placing blame.
fn share_unless_trace(
  fitted: Tolerance,
  rejections: LeastRejections,
  off: Difference,
  direction: Direction,
) -> Int {
  if is_trace(fitted, rejections, off, direction) { 0 } else { fitted.share_of(off, direction) }
}

// The lower this is, the deeper a trial is inside the limits. It's rounded, so it only ranks the
// trials that are inside.
fn sum_of_shares(fitted: Tolerance, rejections: LeastRejections, off: Difference) -> Int {
  Direction.all.sum(direction => share_unless_trace(fitted, rejections, off, direction))
}

// Returns the smallest error that was rejected with no other direction to blame, and that's larger
// than any which got by a panel or split it.
fn fail_from_for(
  findings: [Finding],
  direction: Direction,
  fitted: Tolerance,
  rejections: LeastRejections,
) -> Amount? {
  proved require misses_no_rejection(findings, rejections),
    has_only_rejections(findings, rejections)

  claim if result is some(least) {
    every finding in findings {
      if finding.consensus is not :rejected { finding.difference.amount(direction) < least }
    }
  }

  claim if result is some(least) {
    any finding in findings {
      finding.is_rejected_in(direction)
        and finding.difference.amount(direction) == least
        and has_no_other_suspect(findings, fitted, finding.difference, direction)
    }
  }

  claim every finding in findings {
    if is_clear_rejection(findings, fitted, finding, direction) {
      result is some(least) and least <= finding.difference.amount(direction)
    }
  }

  var survived: Amount = 0
  for finding in findings {
    invariant survived == 0 or any other in findings {
      other.consensus is not :rejected and other.difference.amount(direction) == survived
    }

    if finding.consensus is :rejected { continue }
    survived = max(survived, finding.difference.amount(direction))
  }

  prove every finding in findings {
    if finding.consensus is not :rejected { finding.difference.amount(direction) <= survived }
  }

  var least: Amount? = none
  for at, finding in findings {
    invariant every seen in 0..at {
      if is_clear_rejection(findings, fitted, findings[seen], direction) {
        least is some(found) and found <= findings[seen].difference.amount(direction)
      }
    }

    proof traces_are_overlooked(findings, fitted, rejections, finding.difference, direction)
    amount = finding.difference.amount(direction)
    if amount <= survived
        or not is_only_suspect(fitted, rejections, finding.difference, direction) {
      continue
    }

    least = min(least else amount, amount)
  }

  least
}

// Whether a rejection can only be blamed on this direction. Each of the trial's other errors would
// pass by itself or is a trace, so none of them explains it.
fn is_only_suspect(
  fitted: Tolerance,
  rejections: LeastRejections,
  off: Difference,
  direction: Direction,
) -> Bool {
  off.tests(direction) and Direction.all.all(other => {
    other == direction
      or off.amount(other) <= fitted.limit(other).pass_up_to
      or is_trace(fitted, rejections, off, other)
  })
}
