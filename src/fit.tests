import ./cielab { Hundredths, Offset }

fn found(consensus: Consensus, lightness: Offset, intensity: Offset, hue: Offset) -> Finding {
  Finding { difference: Difference { lightness, intensity, hue }, consensus }
}

fn limit(pass_up_to: Amount, fail_from: Amount?) -> Limit {
  Limit { is_tested: true, pass_up_to, fail_from }
}

const exact = Tolerance { is_exact: true }

test "a greener yellow gets a tighter limit than a darker one" {
  fitted = fit([
    found(:accepted, -1, 0, 0),
    found(:accepted, -2, 0, 0),
    found(:rejected, -3, 0, 0),
    found(:accepted, 0, 0, 0.4),
    found(:split, 0, 0, 0.7),
    found(:rejected, 0, 0, 1),
    found(:rejected, 0, 0, 2),
  ])

  expect fitted == Tolerance { ..exact, darker: limit(2, 3), hue_plus: limit(0.4, 1) }
}

test "with nothing accepted nothing passes, and with nothing rejected nothing fails" {
  expect fit([]) == exact
  expect fit([found(:rejected, 1, 0, 0)]) == Tolerance { ..exact, lighter: limit(0, 1) }
  expect fit([found(:accepted, 1, 0, 0)]) == Tolerance { ..exact, lighter: limit(1, none) }
  expect fit([found(:split, 1, 0, 0)]) == Tolerance { ..exact, lighter: limit(0, none) }
}

test "where findings disagree, the whole disputed range is in doubt" {
  fitted = fit([
    found(:accepted, 0, 1, 0),
    found(:rejected, 0, 2, 0),
    found(:accepted, 0, 3, 0),
    found(:rejected, 0, 3, 0),
    found(:rejected, 0, 4, 0),
  ])

  expect fitted == Tolerance { ..exact, stronger: limit(1, 4) }
}

test "a rejection is blamed on the direction that explains it" {
  known = [found(:accepted, -3, 0, 0), found(:accepted, 0, 0, 0.5), found(:accepted, 0, 0, 0.2)]
  expect fit(known + [found(:rejected, -1.5, 0, 1)])
    == Tolerance { ..exact, darker: limit(3, none), hue_plus: limit(0.5, 1) }
  expect fit(known + [found(:rejected, -0.6, 0, 0.45)])
    == Tolerance { ..exact, darker: limit(3, none), hue_plus: limit(0.2, none) }
}

test "a rejection with two suspects sets no limit for failing" {
  expect fit([found(:rejected, -2, 0, 2)])
    == Tolerance { ..exact, darker: limit(0, none), hue_plus: limit(0, none) }
}

test "a trace of another error neither tests its direction nor explains a rejection" {
  fitted = fit([
    found(:accepted, -0.5, 0.02, 0),
    found(:rejected, -1, 0, 0.01),
    found(:accepted, -2, 0, 0.1),
    found(:rejected, -3, -0.03, 0.05),
  ])

  expect fitted == Tolerance { ..exact, darker: limit(0.5, 3) }
}

test "a rejection with two suspects still shows that an error is no trace" {
  expect fit([found(:rejected, 0, 0.8, 0.8), found(:rejected, -1.6, 0, 0.85)]) == Tolerance {
    ..exact,
    darker: limit(0, none),
    stronger: limit(0, none),
    hue_plus: limit(0, none),
  }
}

test "a rejection that doesn't test a direction says nothing about its traces" {
  expect fit([found(:rejected, 0, 3, 0.1), found(:rejected, -1.6, 0, 0.85)])
    == Tolerance { ..exact, darker: limit(0, 1.6), stronger: limit(0, 3) }
}

test "an error is no trace either where a rejection has lowered its limit to 0" {
  fitted = fit([
    found(:accepted, -1, 0, 0),
    found(:accepted, -2, 0, 0),
    found(:accepted, 0, 0, 1),
    found(:rejected, 0, 0, 0.5),
    found(:rejected, -1.6, 0, 0.5),
    found(:rejected, -3, 0, 0.5),
  ])

  expect fitted == Tolerance { ..exact, darker: limit(2, none), hue_plus: limit(0, none) }
}

test "one rejection may lower two directions" {
  fitted = fit([
    found(:accepted, -1, 0, 0),
    found(:accepted, -3, 0, 0),
    found(:accepted, 0, 0, 0.5),
    found(:rejected, -1.5, 0, 0.4),
  ])

  expect fitted == Tolerance { ..exact, darker: limit(1, none), hue_plus: limit(0, none) }
}

// With so few sizes, generated trials often tie and contradict each other.
type Step = Int where -4 <= it <= 4
data Trial { consensus: Consensus, l: Step, c: Step, h: Step }

fn findings_of(trials: [Trial]) -> List<Finding> {
  trials.filter(each => (each.l, each.c, each.h) != (0, 0, 0)).map(each => {
    found(
      each.consensus,
      Hundredths.units(each.l),
      Hundredths.units(each.c),
      Hundredths.units(each.h),
    )
  })
}

test "the order of the trials, or entering them twice, changes nothing" (trials: List<Trial>) {
  findings = findings_of(trials)
  expect fit(findings.reversed()) == fit(findings)
  expect fit(findings + findings) == fit(findings)
}

test "a direction's limit for failing is above its limit for passing" (trials: List<Trial>) {
  fitted = fit(findings_of(trials))
  for direction in Direction.all {
    each = fitted.limit(direction)
    if each.fail_from is some(least) { expect each.is_tested and least > each.pass_up_to }
  }
}

// A step in each of `Direction.all`.
const axes = [(1, 0, 0), (-1, 0, 0), (0, 1, 0), (0, -1, 0), (0, 0, 1), (0, 0, -1)]

fn along(direction: Direction, amount: Amount) -> Difference {
  (l, c, h) = axes[Int(direction)]
  Difference { lightness: amount * l, intensity: amount * c, hue: amount * h }
}

fn both(a: Difference, b: Difference) -> Difference {
  Difference {
    lightness: a.lightness + b.lightness,
    intensity: a.intensity + b.intensity,
    hue: a.hue + b.hue,
  }
}

type Slip = Amount where 0.01 <= it <= 0.04
data Doubt { is_rejected: Bool, amount: Slip }

test "a side error is overlooked only if it's below every rejection in its own direction" (
  main: Direction,
  slip: Slip,
  doubts: List<Doubt>,
) {
  is_trace = doubts.all(doubt => not doubt.is_rejected or slip < doubt.amount)
  for side in Direction.all {
    if Int(side) / 2 == Int(main) / 2 { continue }  // They're on the same axis.

    var findings = doubts.map(doubt => Finding {
      difference: along(side, doubt.amount),
      consensus: if doubt.is_rejected { :rejected } else { :split },
    })

    findings.push(Finding { difference: along(main, 1), consensus: :accepted })
    findings.push(Finding { difference: along(main, 2), consensus: :accepted })
    (near, far) =
      (both(along(main, 1.5), along(side, slip)), both(along(main, 3), along(side, slip)))
    expect fit(findings + [Finding { difference: far, consensus: :rejected }]).limit(main)
      == if is_trace { limit(2, 3) } else { limit(2, none) }
    for consensus in [Consensus.rejected, :split] {
      expect fit(findings + [Finding { difference: near, consensus }]).limit(main)
        == limit(if is_trace { 1 } else { 2 }, none)
    }
  }
}

// In each, the squares of the first three add up to the square of the last.
const edges = [
  (1, 2, 2, 3),
  (2, 3, 6, 7),
  (4, 4, 7, 9),
  (6, 6, 7, 11),
  (5, 12, 0, 13),
  (8, 9, 12, 17),
]

// One axis of an edge, in hundredths. The largest takes a limit close to the most there can be.
type Scale = Int where 1 <= it <= 3_500
data Axis { scale: Scale, is_plus: Bool }

fn Axis.times(self, steps: Int, and_then: Int = 0) -> Offset {
  Hundredths.units((steps * @scale + and_then) * if @is_plus { 1 } else { -1 })
}

test "the edge is inside and a hundredth past it is outside, for a batch and for a trial" (
  l: Axis,
  c: Axis,
  h: Axis,
) {
  for (x, y, z, radius) in edges {
    accepted = [
      found(:accepted, l.times(radius), 0, 0),
      found(:accepted, 0, c.times(radius), 0),
      found(:accepted, 0, 0, h.times(radius)),
    ]

    fitted = fit(accepted)
    for (dl, dc, dh) in [(0, 0, 0), (1, 0, 0), (0, 1, 0), (0, 0, 1), (-1, 0, 0), (0, -1, 0)] {
      doubted = found(:split, l.times(x, dl), c.times(y, dc), h.times(z, dh))
      is_inside = dl + dc + dh <= 0
      expect (fitted.judge(doubted.difference) is :within_limits) == is_inside
      expect (fit(accepted + [doubted]) != fitted) == is_inside
    }
  }
}

type Threshold = Int where 1 <= it <= 9

test "a panel's true thresholds are recovered from a ladder of trials" (
  thresholds: [Threshold; 6],
) {
  var findings = List<Finding>()
  for at, (l, c, h) in axes {
    for rung in 1..=10 {
      step = Hundredths.units(25 * rung)
      consensus: Consensus = if rung <= thresholds[at] { :accepted } else { :rejected }
      findings.push(found(consensus, step * l, step * c, step * h))
    }
  }

  fitted = fit(findings)
  for at, direction in Direction.all {
    last = Hundredths.units(25 * thresholds[at])
    expect fitted.limit(direction) == limit(last, last + 0.25)
  }
}
