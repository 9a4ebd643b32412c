// The sum that the lab works out by hand to check a verdict, and what follows from it. An exact
// tolerance is proved to agree with it. None of this runs.
part of tolerance

// (ΔL* / limit)² + (ΔC* / limit)² + (ΔH* / limit)² <= 1.
pub spec fn adds_up_to_at_most_one(limits: Tolerance, off: Difference) -> Bool {
  (l, c, h) = terms(limits, off)
  is_at_most_one(l, c, h)
}

spec fn terms(limits: Tolerance, off: Difference) -> (Term, Term, Term) {
  (
    term(off.lightness, limits.lighter, limits.darker),
    term(off.intensity, limits.stronger, limits.duller),
    term(off.hue, limits.hue_plus, limits.hue_minus),
  )
}

spec data Term { error: Int, limit: Int }

// Both are squared. No error has no share, even of a limit of 0.
spec fn term(error: Offset, plus: Limit, minus: Limit) -> Term {
  claim result.error >= 0
  claim if result.error <= result.limit {
    -minus.pass_up_to.units <= error.units <= plus.pass_up_to.units
  }

  claim if -minus.pass_up_to.units <= 2 * error.units <= plus.pass_up_to.units {
    is_quarter(result)
  }

  if error == 0 { return Term { error: 0, limit: 1 } }
  Term {
    error: error.units * error.units,
    limit: squared(if error > 0 { plus.pass_up_to } else { minus.pass_up_to }),
  }
}

spec fn is_at_most_one(a: Term, b: Term, c: Term) -> Bool {
  a.limit > 0
    and b.limit > 0
    and c.limit > 0
    and a.error * b.limit * c.limit + b.error * a.limit * c.limit + c.error * a.limit * b.limit
      <= a.limit * b.limit * c.limit
}

proof fn each_error_is_within(limits: Tolerance, off: Difference) {
  claim if adds_up_to_at_most_one(limits, off) {
    every direction: Direction { off.amount(direction) <= limits.limit(direction).pass_up_to }
  }
}

spec fn is_no_more(near: Term, far: Term) -> Bool {
  (near.error == 0 and near.limit == 1) or (near.limit == far.limit and near.error <= far.error)
}

proof fn less_still_fits(less: Term, a: Term, b: Term, c: Term) {
  require is_no_more(less, a), a.error >= 0
  claim if is_at_most_one(a, b, c) { is_at_most_one(b, c, less) }
}

proof fn quarters_fit(a: Term, b: Term, c: Term) {
  claim if is_quarter(a) and is_quarter(b) and is_quarter(c) { is_at_most_one(a, b, c) }
}

spec fn is_quarter(a: Term) -> Bool { a.limit > 0 and 4 * a.error <= a.limit }
