// The harms that a fit must never do, whatever the panels said and whatever batch comes. None of
// this runs.
part of fit

// A batch only passes for errors that a panel accepted, and is referred for an untested one.
pub proof fn nothing_passes_on_a_guess(findings: [Finding], batch: Difference) {
  claim every direction: Direction {
    if batch.amount(direction) > 0 and not findings.any(each => each.difference.tests(direction)) {
      fit(findings).judge(batch).outcome is :referred
    }
  }

  claim if fit(findings).judge(batch).outcome is :passed {
    every direction: Direction {
      batch.amount(direction) == 0 or any finding in findings {
        finding.is_accepted_in(direction)
          and finding.difference.amount(direction) >= batch.amount(direction)
      }
    }
  }
}

// Nothing passes that's at least as far off as a trial that wasn't accepted.
pub proof fn nothing_passes_past_a_doubt(findings: [Finding], doubted: Finding, batch: Difference) {
  require findings.has(doubted), doubted.consensus is not :accepted
  require every direction: Direction {
    doubted.difference.amount(direction) <= batch.amount(direction)
  }

  claim fit(findings).judge(batch).outcome is not :passed

  worse_stays_outside(fit(findings), doubted.difference, batch)
}

// A batch passes exactly when the lab's own sum says so, with nothing rounded either way.
pub proof fn passes_up_to_its_edge(findings: [Finding], batch: Difference) {
  claim (fit(findings).judge(batch).outcome is :passed)
    == (is_all_tested(fit(findings), batch) and adds_up_to_at_most_one(fit(findings), batch))
}

// A batch fails exactly when it reaches a `fail_from`, unless it's also off in an untested way.
pub proof fn fails_at_its_limits(findings: [Finding], batch: Difference) {
  claim (fit(findings).judge(batch).outcome is :failed)
    == (is_all_tested(fit(findings), batch) and reaches_a_limit(fit(findings), batch))
}

// Paint is only scrapped for an error at least as large as one that a panel rejected.
pub proof fn nothing_fails_on_a_guess(findings: [Finding], batch: Difference) {
  claim if fit(findings).judge(batch).outcome is :failed {
    any direction: Direction {
      any finding in findings {
        finding.is_rejected_in(direction)
          and finding.difference.amount(direction) <= batch.amount(direction)
      }
    }
  }
}

// Paint isn't scrapped for one error, on the word of a trial that would fail for another.
pub proof fn nothing_fails_for_another_error(findings: [Finding], direction: Direction) {
  claim if fit(findings).limit(direction).fail_from is some(least) {
    any finding in findings {
      finding.consensus is :rejected
        and finding.difference.amount(direction) == least
        and every other: Direction {
          other == direction or not fit(findings).is_beyond(finding.difference, other)
        }
    }
  }
}

// The rest are steps in the proofs of fit.stet's own claims.

spec fn room_in(fitted: Tolerance) -> Int {
  fitted.lighter.pass_up_to.units
    + fitted.darker.pass_up_to.units
    + fitted.stronger.pass_up_to.units
    + fitted.duller.pass_up_to.units
    + fitted.hue_plus.pass_up_to.units
    + fitted.hue_minus.pass_up_to.units
}

// The direction that takes the blame always has a limit to lower, so `narrow` comes to an end.
proof fn blame_has_room(
  fitted: Tolerance,
  rejections: LeastRejections,
  off: Difference,
  blamed: Direction,
) {
  require is_inside(fitted, rejections, off), any direction: Direction { off.tests(direction) }
  require every direction: Direction {
    share_unless_trace(fitted, rejections, off, direction)
      <= share_unless_trace(fitted, rejections, off, blamed)
  }

  claim 0 < off.amount(blamed) <= fitted.limit(blamed).pass_up_to
}

proof fn inside_is_unexplained(
  findings: [Finding],
  fitted: Tolerance,
  rejections: LeastRejections,
  off: Difference,
) {
  require misses_no_rejection(findings, rejections), is_inside(fitted, rejections, off)
  require every direction: Direction {
    was_accepted(findings, direction, fitted.limit(direction).pass_up_to)
  }

  claim is_unexplained(findings, off)
}

proof fn traces_are_overlooked(
  findings: [Finding],
  fitted: Tolerance,
  rejections: LeastRejections,
  off: Difference,
  direction: Direction,
) {
  require misses_no_rejection(findings, rejections), has_only_rejections(findings, rejections)

  claim is_only_suspect(fitted, rejections, off, direction)
    == (off.tests(direction) and has_no_other_suspect(findings, fitted, off, direction))
}
