// A color's limits, and what they say about a batch.
part hand_check

import ./cielab { Amount, Difference, Direction, directions_split_each_axis, Offset }
import ./panel { Consensus }

// What's known about one direction. An error between the two amounts is in doubt.
pub data Limit { is_tested: Bool = false, pass_up_to: Amount = 0, fail_from: Amount? = none }

pub data Tolerance {
  lighter: Limit = Limit {},
  darker: Limit = Limit {},
  stronger: Limit = Limit {},
  duller: Limit = Limit {},
  hue_plus: Limit = Limit {},
  hue_minus: Limit = Limit {},

  // False of versions that were published when shares were rounded up. They have to go on rounding,
  // since their fit may have left a rejected trial exactly on the edge.
  is_exact: Bool = false,
}

pub fn Tolerance.from_limits(limit_for: fn(Direction) -> Limit) -> Tolerance {
  Tolerance {
    lighter: limit_for(:lighter),
    darker: limit_for(:darker),
    stronger: limit_for(:stronger),
    duller: limit_for(:duller),
    hue_plus: limit_for(:hue_plus),
    hue_minus: limit_for(:hue_minus),
    is_exact: true,
  }
}

pub fn Tolerance.limit(self, direction: Direction) -> edit Limit {
  match direction {
    :lighter => @lighter
    :darker => @darker
    :stronger => @stronger
    :duller => @duller
    :hue_plus => @hue_plus
    :hue_minus => @hue_minus
  }
}

pub type Outcome = passed | failed | referred

pub table Reason     | outcome: Outcome {
  within_limits      | :passed
  beyond_limit       | :failed
  between_limits     | :referred
  untested_direction | :referred
  panel_accepted     | :passed
  panel_rejected     | :failed
  panel_split        | :referred
}

// A referred batch gets its next verdict from the people who viewed it.
pub table after_viewing(consensus: Consensus) -> Reason {
  :accepted => :panel_accepted
  :rejected => :panel_rejected
  :split    => :panel_split
}

// The store's rules read those two tables just as the code does, so only this checks them.
claim every consensus: Consensus {
  (after_viewing(consensus).outcome is :passed) == (consensus is :accepted)
    and (after_viewing(consensus).outcome is :failed) == (consensus is :rejected)
}

const whole_allowance = 1_000_000

// How much of the whole allowance an error uses: the square of its ratio to the limit, rounded up.
pub fn share(amount: Amount, limit: Amount) -> Int {
  claim 0 <= result <= whole_allowance + 1
  claim (result == 0) == (amount == 0)
  claim (result > whole_allowance) == (amount > limit)
  claim if 2 * amount.units <= limit.units { 4 * result <= whole_allowance }
  claim if 0 < amount <= limit {
    (result - 1) * squared(limit) < whole_allowance * squared(amount) <= result * squared(limit)
  }

  if amount == 0 { return 0 }
  if amount > limit { return whole_allowance + 1 }
  (whole_allowance * amount.units * amount.units).ceil_div(limit.units * limit.units)
}

spec fn squared(amount: Amount) -> Int { amount.units * amount.units }

pub fn Tolerance.share_of(self, off: Difference, direction: Direction) -> Int {
  share(off.amount(direction), @limit(direction).pass_up_to)
}

// Adding squares makes the passing region an ellipsoid, so errors that would each just pass alone
// don't pass together.
pub fn Tolerance.is_within(self, off: Difference) -> Bool {
  claim never panics
  claim result == has_room_for(self, off)
  claim if result {
    every direction: Direction { off.amount(direction) <= @limit(direction).pass_up_to }
  }

  if @is_exact { return @is_exactly_within(off) }
  Direction.all.sum(direction => @share_of(off, direction)) <= whole_allowance
}

fn Tolerance.is_exactly_within(self, off: Difference) -> Bool {
  claim never panics
  claim result == adds_up_to_at_most_one(self, off)
  claim if result {
    every direction: Direction { off.amount(direction) <= @limit(direction).pass_up_to }
  }

  proof each_error_is_within(self, off)
  sum = exact_share(off.lightness, @lighter, @darker)
    .plus(exact_share(off.intensity, @stronger, @duller))
    .plus(exact_share(off.hue, @hue_plus, @hue_minus))

  // The bottom is 0 if there's an error in a direction whose limit is 0.
  sum.bottom > 0 and sum.top <= sum.bottom
}

// A sum of three shares needs up to 97 bits.
data Fraction { top: i128, bottom: i128 }

fn Fraction.plus(self, other: Fraction) -> Fraction {
  Fraction { top: @top * other.bottom + other.top * @bottom, bottom: @bottom * other.bottom }
}

fn exact_share(error: Offset, plus: Limit, minus: Limit) -> Fraction {
  if error == 0 { return Fraction { top: 0, bottom: 1 } }
  limit = if error > 0 { plus.pass_up_to } else { minus.pass_up_to }
  Fraction { top: error.units * error.units, bottom: limit.units * limit.units }
}

pub fn Tolerance.is_untested(self, off: Difference, direction: Direction) -> Bool {
  off.amount(direction) > 0 and not @limit(direction).is_tested
}

pub fn Tolerance.is_beyond(self, off: Difference, direction: Direction) -> Bool {
  @limit(direction).fail_from is some(least) and off.amount(direction) >= least
}

pub fn Tolerance.judge(self, off: Difference) -> Reason {
  claim every direction: Direction {
    if off.amount(direction) > 0 and not @limit(direction).is_tested { result.outcome is :referred }
  }

  claim if result.outcome is :passed {
    every direction: Direction { off.amount(direction) <= @limit(direction).pass_up_to }
  }

  claim (result.outcome is :passed) == (is_all_tested(self, off) and has_room_for(self, off))
  claim (result.outcome is :failed)
    == (is_all_tested(self, off) and not has_room_for(self, off) and reaches_a_limit(self, off))

  // Only a viewing gives a verdict in the panel's name.
  claim result is not (:panel_accepted | :panel_rejected | :panel_split)

  // A batch that matches its standard always passes.
  claim if off.lightness == 0 and off.intensity == 0 and off.hue == 0 { result.outcome is :passed }

  if Direction.all.any(direction => @is_untested(off, direction)) { return :untested_direction }
  if @is_within(off) { return :within_limits }
  if Direction.all.any(direction => @is_beyond(off, direction)) { return :beyond_limit }
  :between_limits
}

pub spec fn is_all_tested(limits: Tolerance, off: Difference) -> Bool {
  every direction: Direction {
    off.amount(direction) == 0 or limits.limit(direction).is_tested
  }
}

spec fn has_room_for(limits: Tolerance, off: Difference) -> Bool {
  if limits.is_exact { return adds_up_to_at_most_one(limits, off) }

  share(off.amount(:lighter), limits.lighter.pass_up_to)
      + share(off.amount(:darker), limits.darker.pass_up_to)
      + share(off.amount(:stronger), limits.stronger.pass_up_to)
      + share(off.amount(:duller), limits.duller.pass_up_to)
      + share(off.amount(:hue_plus), limits.hue_plus.pass_up_to)
      + share(off.amount(:hue_minus), limits.hue_minus.pass_up_to)
    <= 1_000_000
}

pub spec fn reaches_a_limit(limits: Tolerance, off: Difference) -> Bool {
  any direction: Direction {
    limits.limit(direction).fail_from is some(least) and off.amount(direction) >= least
  }
}

// The directions that the lab should look at, to see why a batch didn't pass.
pub fn Tolerance.directions_behind(self, reason: Reason, off: Difference) -> List<Direction> {
  Direction.all.filter(direction => match reason {
    :within_limits | :panel_accepted | :panel_rejected | :panel_split => false
    :beyond_limit => @is_beyond(off, direction)
    :between_limits => off.amount(direction) > 0
    :untested_direction => @is_untested(off, direction)
  })
}

// Making an error worse never gets it within the limits.
pub proof fn worse_stays_outside(limits: Tolerance, near: Difference, far: Difference) {
  require every direction: Direction { near.amount(direction) <= far.amount(direction) }
  claim if limits.is_within(far) { limits.is_within(near) }

  prove every direction: Direction {
    limits.share_of(near, direction) <= limits.share_of(far, direction)
  }

  directions_split_each_axis(near)
  directions_split_each_axis(far)
  (l, c, h) = terms(limits, far)
  (near_l, near_c, near_h) = terms(limits, near)

  // An exact sum shrinks one axis at a time.
  prove is_no_more(near_l, l) and is_no_more(near_c, c) and is_no_more(near_h, h)
  less_still_fits(near_l, l, c, h)
  less_still_fits(near_c, c, h, near_l)
  less_still_fits(near_h, h, near_l, near_c)
}

// Good paint isn't held up: a batch passes if it has one error that's within its limit, or several
// that are each within half of theirs.
pub proof fn small_errors_pass(limits: Tolerance, off: Difference, only: Direction) {
  require is_all_tested(limits, off)

  claim if off.amount(only) <= limits.limit(only).pass_up_to
      and every other: Direction { other == only or off.amount(other) == 0 } {
    limits.judge(off).outcome is :passed
  }

  claim if every direction: Direction {
    2 * off.amount(direction).units <= limits.limit(direction).pass_up_to.units
  } {
    limits.judge(off).outcome is :passed
  }

  (l, c, h) = terms(limits, off)
  quarters_fit(l, c, h)
}
