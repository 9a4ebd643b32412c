import ./cielab { Offset }

// People mind a greener yellow more than a darker one, and were never shown anything else.
const yellow = Tolerance {
  darker: Limit { is_tested: true, pass_up_to: 2, fail_from: 3 },
  hue_plus: Limit { is_tested: true, pass_up_to: 0.5, fail_from: 1 },
}

fn reason(lightness: Offset, intensity: Offset, hue: Offset) -> Reason {
  Tolerance { ..yellow, is_exact: each(true, false) }.judge(Difference {
    lightness,
    intensity,
    hue,
  })
}

test "each direction has its own limits, which include their ends" {
  expect reason(-2, 0, 0) == :within_limits
  expect reason(-2.01, 0, 0) == :between_limits
  expect reason(-2.99, 0, 0) == :between_limits
  expect reason(-3, 0, 0) == :beyond_limit
  expect reason(0, 0, 0.5) == :within_limits
  expect reason(0, 0, 1) == :beyond_limit
}

test "errors in several directions add up" {
  expect reason(-1.2, 0, 0.4) == :within_limits
  expect reason(-1.21, 0, 0.4) == :between_limits
  expect reason(-2, 0, 0.5) == :between_limits
}

test "any error in an untested direction refers the batch" {
  expect reason(0.01, 0, 0) == :untested_direction
  expect reason(-0.1, 0, -0.01) == :untested_direction
  expect reason(-9, 0.01, 0) == :untested_direction
  expect reason(0, 0, 0) == :within_limits
}

// A ninth and twice four ninths make exactly 1.
test "a batch on the edge passes, unless its version rounds each share up" {
  wide = Limit { is_tested: true, pass_up_to: 3 }
  is_exact = each(true, false)
  limits = Tolerance { lighter: wide, stronger: wide, hue_plus: wide, is_exact }
  expect limits.judge(Difference { lightness: 1, intensity: 2, hue: 2 })
    == if is_exact { :within_limits } else { :between_limits }
  expect limits.judge(Difference { lightness: 0.99, intensity: 2, hue: 2 }) == :within_limits
}
