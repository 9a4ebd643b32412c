import math { tau }

const yellow = Reading { l: 80, a: 0, b: 80 }
const gray = Reading { l: 50, a: 0, b: 0 }

fn directions_off(standard: Reading, sample: Reading) -> List<Text> {
  off = difference(standard, sample)
  Direction.all.filter(each => off.amount(each) > 0).map(each => standard.looks(each))
}

test "each error in a yellow has its own direction" {
  expect directions_off(yellow, yellow) == []
  expect directions_off(yellow, Reading { ..yellow, l: 80.01 }) == ["lighter"]
  expect directions_off(yellow, Reading { ..yellow, l: 79 }) == ["darker"]
  expect directions_off(yellow, Reading { ..yellow, b: 81 }) == ["stronger"]
  expect directions_off(yellow, Reading { ..yellow, b: 79 }) == ["duller"]
  expect directions_off(yellow, Reading { ..yellow, a: -0.5 }) == ["greener"]
  expect directions_off(yellow, Reading { ..yellow, a: 0.5 }) == ["redder"]
}

test "a gray's four tints are four directions" {
  expect directions_off(gray, Reading { ..gray, a: 1 }) == ["redder"]
  expect directions_off(gray, Reading { ..gray, a: -1 }) == ["greener"]
  expect directions_off(gray, Reading { ..gray, b: 1 }) == ["yellower"]
  expect directions_off(gray, Reading { ..gray, b: -1 }) == ["bluer"]
}

test "a red's hue wraps around at 0 degrees" {
  red = Reading { l: 45, a: 60, b: 0 }
  expect difference(red, Reading { ..red, b: -0.5 }).hue == -0.5
  expect directions_off(red, Reading { ..red, b: -0.5 }) == ["bluer"]
  expect directions_off(red, Reading { ..red, b: 0.5 }) == ["yellower"]
}

test "the farthest readings have a difference" {
  off = difference(Reading { l: 0, a: -200, b: -200 }, Reading { l: 100, a: 200, b: 200 })
  expect off == Difference { lightness: 100, intensity: 0, hue: 565.69 }
}

test "a trial tests only the directions that are a large part of it" {
  mostly_darker = Difference { lightness: -2, intensity: 0, hue: 1.15 }
  expect Direction.all.filter(each => mostly_darker.tests(each)) == [:darker]
  expect Difference { ..mostly_darker, hue: 1.16 }.tests(:hue_plus)
}

test "a sample that isn't the standard tests some direction" (standard: Reading, sample: Reading) {
  nudged = Reading {
    ..standard,
    a: if standard.a > 0 { standard.a - 0.01 } else { standard.a + 0.01 },
  }

  for other in [sample, nudged] {
    off = difference(standard, other)
    expect Direction.all.any(each => off.tests(each)) == (other != standard)
  }
}

test "differences agree with the textbook's formula, which uses hue angles" (
  standard: Reading,
  sample: Reading,
) {
  (a1, b1) = (F64(standard.a.units), F64(standard.b.units))
  (a2, b2) = (F64(sample.a.units), F64(sample.b.units))
  (c1, c2) = (a1.hypot(b1), a2.hypot(b2))
  if c1 < 500.0 { return }

  var turn = b2.atan2(a2) - b1.atan2(a1)
  turn -= tau * (turn / tau).round()
  hue = 2.0 * (c1 * c2).sqrt() * (turn / 2.0).sin()

  off = difference(standard, sample)
  expect (F64(off.intensity.units) - (c2 - c1)).abs() < 0.501

  // An exactly opposite hue is as far one way around as the other.
  is_opposite = a1 * b2 == b1 * a2 and a1 * a2 + b1 * b2 < 0.0
  expect (F64(off.hue.units) - if is_opposite { hue.abs() } else { hue }).abs() < 0.501
}

// The words for `hue_plus` and `hue_minus`.
fn hue_words(standard: Reading) -> Text {
  "{standard.looks(:hue_plus)} {standard.looks(:hue_minus)}"
}

test "an error of hue is named for the pigment that it leans to" {
  expect hue_words(Reading { l: 65, a: 50, b: 70 }) == "yellower redder"
  expect hue_words(Reading { l: 35, a: 40, b: -50 }) == "redder bluer"
  expect hue_words(Reading { l: 85, a: 5, b: 90 }) == "greener redder"
  expect hue_words(Reading { l: 45, a: 60, b: 40 }) == "yellower bluer"
  expect hue_words(Reading { l: 75, a: -30, b: 60 }) == "greener yellower"
  expect hue_words(Reading { l: 55, a: -30, b: -20 }) == "bluer greener"
  expect hue_words(Reading { l: 30, a: 25, b: -55 }) == "redder greener"
  expect hue_words(Reading { l: 40, a: 60, b: -15 }) == "redder bluer"
  expect hue_words(Reading { l: 50, a: 3, b: 3 }) == "greener redder"
}

test "a range of hues includes its start" {
  expect hue_words(Reading { l: 50, a: 40, b: 0 }) == "yellower bluer"
  expect hue_words(Reading { l: 50, a: 40, b: -0.01 }) == "redder bluer"
  expect hue_words(Reading { l: 50, a: 40, b: 40 }) == "yellower redder"
  expect hue_words(Reading { l: 50, a: 40, b: 39.99 }) == "yellower bluer"
  expect hue_words(Reading { l: 50, a: -40, b: 40 }) == "bluer yellower"
  expect hue_words(Reading { l: 50, a: -39.99, b: 40 }) == "greener yellower"
}

// A range of hues starts on the ray through (a, b). Whole numbers keep this apart from the code's
// trigonometry, and twelve digits are enough to put every reading on its true side.
data HueRange { a: Int, b: Int, words: Text }

const hue_ranges: List<HueRange> = [
  HueRange { a: 1, b: 0, words: "yellower bluer" },                                 // 0°
  HueRange { a: 1, b: 1, words: "yellower redder" },                                // 45°
  HueRange { a: 342_020_143_326, b: 939_692_620_786, words: "greener redder" },     // 70°
  HueRange { a: -342_020_143_326, b: 939_692_620_786, words: "greener yellower" },  // 110°
  HueRange { a: -1, b: 1, words: "bluer yellower" },                                // 135°
  HueRange { a: -939_692_620_786, b: -342_020_143_326, words: "bluer greener" },    // 200°
  HueRange { a: -500_000_000_000, b: -866_025_403_784, words: "redder greener" },   // 240°
  HueRange { a: 500_000_000_000, b: -866_025_403_784, words: "redder bluer" },      // 300°
]

fn expected_hue_words(standard: Reading) -> Text {
  (a, b) = (standard.a.units, standard.b.units)
  if a * a + b * b < 500 * 500 { return "greener redder" }

  is_past = hue_ranges.map(start => start.a * b >= start.b * a)
  for at, range in hue_ranges {
    if is_past[at] and not is_past[(at + 1) % hue_ranges.size] { return range.words }
  }

  panic("the ranges cover the circle")
}

test "every standard gets the words of its range of hues" (standard: Reading) {
  expect hue_words(standard) == expected_hue_words(standard)
}

test "the words change exactly at the start of each range of hues" {
  start = each(hue_ranges)
  longer = max(start.a.abs(), start.b.abs())
  for distance in 0..20_000 {
    (a, b) = (start.a * distance / longer, start.b * distance / longer)
    for (step_a, step_b) in [(0, 0), (1, 0), (-1, 0), (0, 1), (0, -1)] {
      standard = Reading { l: 50, a: Hundredths.units(a + step_a), b: Hundredths.units(b + step_b) }
      expect hue_words(standard) == expected_hue_words(standard)
    }
  }
}

test "a reading that's off in one direction stays in range, and within its standard's C*" {
  white = Reading { l: 99.5, a: 0, b: 2 }
  expect white.off_by(0.5, :lighter) == Reading { ..white, l: 100 }
  expect white.off_by(0.51, :lighter) is none
  expect white.off_by(3, :duller) == Reading { ..white, b: -1 }
  expect white.off_by(200.01, :hue_plus) is none

  faint = Reading { l: 50, a: 3, b: 4 }
  expect faint.off_by(5, :duller) == gray
  expect faint.off_by(5, :hue_plus) == Reading { l: 50, a: -1.96, b: 4.6 }
  expect faint.off_by(5.01, each(Direction.duller, Direction.hue_plus, Direction.hue_minus)) is none
  expect faint.off_by(10, :stronger) == Reading { l: 50, a: 9, b: 12 }

  // The second has an a* of 200.0015 before it's rounded.
  expect Reading { l: 50, a: 200, b: 0 }.off_by(0.01, :stronger) is none
  expect Reading { l: 50, a: 200, b: 0.8 }.off_by(1, :hue_minus)
    == Reading { l: 50, a: 200, b: -0.2 }
}

// L*, a* and b* in hundredths, by the textbook's hue angles and with nothing rounded.
fn textbook_target(standard: Reading, amount: Amount, direction: Direction) -> [F64; 3]? {
  (l, a, b) = (F64(standard.l.units), F64(standard.a.units), F64(standard.b.units))
  step = F64(amount.units) * if direction is :lighter | :stronger | :hue_plus { 1.0 } else { -1.0 }
  if direction is :lighter | :darker { return [l + step, a, b] }

  (chroma, angle) = ((a * a + b * b).sqrt(), b.atan2(a))
  is_hue = direction is :hue_plus | :hue_minus
  if chroma < 500.0 {
    return if is_hue { [l, a - step, b] } else { [l, a, b + step] }
  }

  if direction is not :stronger and step.abs() > chroma { return none }

  radius = if is_hue { chroma } else { chroma + step }
  turned = if is_hue { angle + 2.0 * (step / (2.0 * chroma)).asin() } else { angle }
  [l, radius * turned.cos(), radius * turned.sin()]
}

fn check_off_by(standard: Reading, amount: Amount, direction: Direction) {
  found = standard.off_by(amount, direction)
  [l, a, b] = textbook_target(standard, amount, direction) else {
    expect found is none
    return
  }

  target = found else {
    expect l < 0.0 or l > 10_000.0 or max(a.abs(), b.abs()) > 20_000.499_999
    return
  }

  expect F64(target.l.units) == l
  expect max((F64(target.a.units) - a).abs(), (F64(target.b.units) - b).abs()) < 0.500_001

  // No plan asks for less than a third of 0.20.
  if amount >= 0.06 { expect difference(standard, target).tests_only(direction) }
}

test "a target is the nearest reading to the textbook's, and tests just its direction" (
  standard: Reading,
  amount: Amount,
) {
  for direction in Direction.all { check_off_by(standard, amount, direction) }
}

test "rounding never makes a target test another direction, all around the circle" {
  chroma = each(499.0, 500.0, 501.0, 8_000.0, 19_999.0)
  for step in 0..720 {
    angle = tau * F64(step) / 720.0
    standard = Reading {
      l: 50,
      a: nearest_opponent(chroma * angle.cos()) else panic("it's in range"),
      b: nearest_opponent(chroma * angle.sin()) else panic("it's in range"),
    }

    // Rounding matters most to the smallest amounts, and to those that leave almost no chroma.
    most = standard.chroma_squared().isqrt()
    for units in [6, 7, 13, 40, 100, most - 2, most - 1, most, most + 1] {
      for direction in Direction.all { check_off_by(standard, Hundredths.units(units), direction) }
    }
  }
}
