// The terms in which the fit's claims are stated. They're kept apart from the code that they check,
// and none of this runs.
part of fit

// The limits are exact. A direction is tested if a trial tested it, and passes up to an amount that
// was accepted. No trial would pass that wasn't accepted, or fail that wasn't rejected.
pub spec fn is_safe_fit(limits: Tolerance, findings: [Finding]) -> Bool {
  limits.is_exact
    and (every direction: Direction {
      limits.limit(direction).is_tested == findings.any(each => each.difference.tests(direction))
        and was_accepted(findings, direction, limits.limit(direction).pass_up_to)
    })
    and every finding in findings {
      (finding.consensus is :accepted or not limits.is_within(finding.difference))
        and (finding.consensus is :rejected
          or limits.judge(finding.difference).outcome is not :failed)
    }
}

// A panel rejected this trial, and it tests the direction.
spec fn Finding.is_rejected_in(self, direction: Direction) -> Bool {
  @consensus is :rejected and @difference.tests(direction)
}

// A panel accepted this trial, and it tests the direction.
spec fn Finding.is_accepted_in(self, direction: Direction) -> Bool {
  @consensus is :accepted and @difference.tests(direction)
}

// The trial doesn't test the direction, and no panel rejected so little in a trial that did.
spec fn is_slight(findings: [Finding], off: Difference, direction: Direction) -> Bool {
  not off.tests(direction) and every finding in findings {
    if finding.is_rejected_in(direction) {
      off.amount(direction) < finding.difference.amount(direction)
    }
  }
}

// No rejected trial tests a direction by less than `rejections` says.
spec fn misses_no_rejection(findings: [Finding], rejections: LeastRejections) -> Bool {
  every direction: Direction {
    every finding in findings {
      if finding.is_rejected_in(direction) {
        rejections[Int(direction)] is some(least) and least <= finding.difference.amount(direction)
      }
    }
  }
}

// Each amount in `rejections` is that of a rejected trial that tests its direction.
spec fn has_only_rejections(findings: [Finding], rejections: LeastRejections) -> Bool {
  every direction: Direction {
    if rejections[Int(direction)] is some(least) {
      any finding in findings {
        finding.is_rejected_in(direction) and finding.difference.amount(direction) == least
      }
    }
  }
}

spec fn is_clear_rejection(
  findings: [Finding],
  fitted: Tolerance,
  finding: Finding,
  direction: Direction,
) -> Bool {
  finding.is_rejected_in(direction)
    and has_no_other_suspect(findings, fitted, finding.difference, direction)
    and every other in findings {
      other.consensus is :rejected
        or other.difference.amount(direction) < finding.difference.amount(direction)
    }
}

// Each of the trial's other errors would pass by itself, or is a trace.
spec fn has_no_other_suspect(
  findings: [Finding],
  fitted: Tolerance,
  off: Difference,
  direction: Direction,
) -> Bool {
  every other: Direction {
    other == direction
      or off.amount(other) <= fitted.limit(other).pass_up_to
      or (fitted.limit(other).pass_up_to == 0 and is_slight(findings, off, other))
  }
}

// An accepted error is only left above the limit by a doubted trial that lies between the two, and
// that no error of its own explains.
spec fn is_only_lowered_for_cause(
  findings: [Finding],
  direction: Direction,
  limit: Amount,
) -> Bool {
  every good in findings {
    if good.is_accepted_in(direction) and good.difference.amount(direction) > limit {
      any doubted in findings {
        doubted.consensus is not :accepted
          and limit < doubted.difference.amount(direction) <= good.difference.amount(direction)
          and is_unexplained(findings, doubted.difference)
      }
    }
  }
}

// Each of the trial's errors is slight, or is no more than a panel accepted.
spec fn is_unexplained(findings: [Finding], off: Difference) -> Bool {
  every direction: Direction {
    is_slight(findings, off, direction) or any finding in findings {
      finding.is_accepted_in(direction)
        and finding.difference.amount(direction) >= off.amount(direction)
    }
  }
}

// A panel accepted a trial that tested the direction by this amount, unless it's no error at all.
spec fn was_accepted(findings: [Finding], direction: Direction, amount: Amount) -> Bool {
  amount == 0 or any finding in findings {
    finding.is_accepted_in(direction) and finding.difference.amount(direction) == amount
  }
}
