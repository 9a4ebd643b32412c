// Planning a color's next study: which directions hold up its referred batches, and what to mix.
import error
import json { Json }
import ./cielab { Amount, Difference, difference, Direction, Hundredths, Reading }
import ./fit { Finding }
import ./rejudging
import ./state { State }
import ./tolerance { Limit, Tolerance }

pub data PlannedTrial { amount: Amount, target: Reading, batch: Text? }
pub PlannedTrial is Json { writes_null = true }

pub data DirectionPlan {
  direction: Direction,
  looks: Text,
  waiting: Int,
  trials: List<PlannedTrial>,
}

pub data Plan { tolerance_version: Int?, decidable: Int, directions: List<DirectionPlan> }
pub Plan is Json { writes_null = true }

// A referred batch that the latest version would still refer.
data Referral {
  id: Text,
  difference: Difference,
  waits_in: List<Direction>,
  has_split_a_panel: Bool,
  is_in_open_study: Bool,
}

pub fn plan(state: State, color_id: Str) -> Plan {
  // Each target tests just its own direction.
  claim if succeeds {
    state.colors.row(color_id) is some(color)
      and every each in result.directions { has_sound_targets(each, color.standard) }
  }

  // The lab is never sent for a batch that a study would refuse, or that has split a panel.
  claim if succeeds {
    every each in result.directions {
      every trial in each.trials {
        if trial.batch is some(id) {
          can_stand_in(state, color_id, id, each.direction, trial.amount)
        }
      }
    }
  }

  // No panel is asked about an error that passes or is disputed, by a target or by a batch.
  claim if succeeds {
    every each in result.directions {
      every trial in each.trials {
        is_worth_asking(state, color_id, each.direction, trial.amount)
          and if trial.batch is some(id) {
            state.batches.row(id) is some(batch)
              and is_worth_asking(
                state,
                color_id,
                each.direction,
                batch.difference.amount(each.direction),
              )
          }
      }
    }
  }

  // Every direction is listed, and counts each batch that waits in it.
  claim if succeeds {
    every direction: Direction {
      any each in result.directions { each.direction == direction }
    }
  }

  claim if succeeds {
    every each in result.directions {
      each.waiting == state.referred_ids(color_id)
        .count(id => is_counted(state, latest_limits(state, color_id), id, each.direction))
    }
  }

  standard = error.found(state.colors.get(color_id)).standard
  number = state.latest_version(color_id)
  limits = state.versions.get((color_id, number))?.tolerance else Tolerance {}

  ids = state.referred_ids(color_id)
  referrals = ids.filter_map(id => still_referred(state, limits, id))
  prove every direction: Direction {
    referrals.count(each => each.waits_in.has(direction))
      == ids.count(id => is_counted(state, limits, id, direction))
  }

  findings = state.findings(color_id)
  directions =
    Direction.all.map(each => plan_for(standard, each, limits.limit(each), findings, referrals))
  Plan {
    tolerance_version: if number == 0 { none } else { number },
    decidable: rejudging.decisions(state, color_id, limits).size,
    directions: directions.sorted_by(each => (-each.waiting, Int(each.direction))),
  }
}

spec fn has_sound_targets(planned: DirectionPlan, standard: Reading) -> Bool {
  every trial in planned.trials {
    difference(standard, trial.target).tests_only(planned.direction)
  }
}

spec fn can_stand_in(
  state: State,
  color_id: Str,
  id: Str,
  direction: Direction,
  amount: Amount,
) -> Bool {
  state.batches.row(id) is some(batch)
    and batch.color == color_id
    and batch.verdict.reason is :between_limits | :untested_direction
    and is_close(batch.difference, direction, amount)
    and not state.has_open_study_of(id)
}

spec fn latest_limits(state: State, color_id: Str) -> Tolerance {
  state.versions.row((color_id, state.latest_version(color_id)))?.tolerance else Tolerance {}
}

spec fn is_counted(state: State, limits: Tolerance, id: Str, direction: Direction) -> Bool {
  state.batches.row(id) is some(batch)
    and limits.judge(batch.difference).outcome is :referred
    and waits_in(limits, batch.difference).has(direction)
}

spec fn is_worth_asking(state: State, color_id: Str, direction: Direction, amount: Amount) -> Bool {
  passing = latest_limits(state, color_id).limit(direction).pass_up_to
  amount > passing and not is_disputed(state.findings(color_id), direction, passing, amount)
}

// A trial of just this direction was no further off, and is still past the limit. And a trial that
// wasn't rejected was at least as far off.
spec fn is_disputed(
  findings: [Finding],
  direction: Direction,
  passing: Amount,
  amount: Amount,
) -> Bool {
  (any each in findings {
    each.difference.tests_only(direction) and passing < each.difference.amount(direction) <= amount
  })
    and any each in findings {
      each.consensus is not :rejected and amount <= each.difference.amount(direction)
    }
}

spec fn is_close(off: Difference, direction: Direction, amount: Amount) -> Bool {
  off.tests_only(direction) and -10 <= off.amount(direction).units - amount.units <= 10
}

spec fn is_free_and_close(referral: Referral, direction: Direction, amount: Amount) -> Bool {
  not referral.is_in_open_study
    and not referral.has_split_a_panel
    and is_close(referral.difference, direction, amount)
}

fn still_referred(state: State, limits: Tolerance, id: Str) -> Referral? {
  batch = state.batch(id)
  if limits.judge(batch.difference).outcome is not :referred { return none }

  Referral {
    id,
    difference: batch.difference,
    waits_in: waits_in(limits, batch.difference),

    // Only a panel refers a batch a second time, so one that has split a panel still says so.
    has_split_a_panel: batch.verdict.reason is :panel_split,
    is_in_open_study: state.is_in_open_study(id),
  }
}

// The directions that hold up a referred batch.
fn waits_in(limits: Tolerance, off: Difference) -> List<Direction> {
  // No referred batch is left out of the plan.
  claim if limits.judge(off).outcome is :referred { not result.is_empty() }

  claim if any each: Direction { is_over(limits, off, each) } {
    every each: Direction { result.has(each) == is_over(limits, off, each) }
  } else {
    result.size <= 1 and every each in result { is_fullest(limits, off, each) }
  }

  over = Direction.all.filter(each => off.amount(each) > limits.limit(each).pass_up_to)
  if not over.is_empty() { return over }

  var fullest: Direction? = none
  for each in Direction.all {
    if off.amount(each) == 0 { continue }
    if fullest is not some(so_far) or is_fuller(limits, off, each, so_far) { fullest = each }
  }

  [fullest else return []]
}

// Whether one error is a larger fraction of its `pass_up_to` than another, with nothing rounded.
fn is_fuller(limits: Tolerance, off: Difference, one: Direction, other: Direction) -> Bool {
  off.amount(one).units * limits.limit(other).pass_up_to.units
    > off.amount(other).units * limits.limit(one).pass_up_to.units
}

spec fn is_over(limits: Tolerance, off: Difference, direction: Direction) -> Bool {
  off.amount(direction) > limits.limit(direction).pass_up_to
}

// No error is a larger fraction of its limit, and none in an earlier direction is as large a one.
spec fn is_fullest(limits: Tolerance, off: Difference, direction: Direction) -> Bool {
  off.amount(direction) > 0 and every other: Direction {
    own = off.amount(direction).units * limits.limit(other).pass_up_to.units
    rival = off.amount(other).units * limits.limit(direction).pass_up_to.units
    off.amount(other) == 0 or rival < own or (rival == own and Int(direction) <= Int(other))
  }
}

fn plan_for(
  standard: Reading,
  direction: Direction,
  limit: Limit,
  findings: [Finding],
  referrals: [Referral],
) -> DirectionPlan {
  claim result.direction == direction and has_sound_targets(result, standard)
  claim result.waiting == referrals.count(each => each.waits_in.has(direction))
  claim every trial in result.trials {
    trial.amount > limit.pass_up_to
      and not is_disputed(findings, direction, limit.pass_up_to, trial.amount)
  }

  claim every trial in result.trials {
    if trial.batch is some(id) {
      any each in referrals {
        each.id == id
          and is_free_and_close(each, direction, trial.amount)
          and each.difference.amount(direction) > limit.pass_up_to
          and not is_disputed(
            findings,
            direction,
            limit.pass_up_to,
            each.difference.amount(direction),
          )
      }
    }
  }

  waiting = referrals.filter(each => each.waits_in.has(direction))
  disputed = disputed_range(findings, direction, limit.pass_up_to)

  var trials = List<PlannedTrial>()
  for amount in amounts_to_try(limit, disputed) {
    target = target_for(standard, amount, direction) else continue
    need = Need { direction, amount, passing: limit.pass_up_to, disputed }
    batch = nearest_stand_in(waiting, need, trials)
    trials.push(PlannedTrial { amount, target, batch })
  }

  DirectionPlan { direction, looks: standard.looks(direction), waiting: waiting.size, trials }
}

// Both ends are included.
data Range { start: Amount, end: Amount }

fn is_in(range: Range?, amount: Amount) -> Bool {
  range is some(found) and found.start <= amount <= found.end
}

// Accepting a trial in this range can't raise `pass_up_to`, and rejecting one can't set
// `fail_from`.
fn disputed_range(findings: [Finding], direction: Direction, passing: Amount) -> Range? {
  claim every amount: Amount {
    is_in(result, amount) == is_disputed(findings, direction, passing, amount)
  }

  claim if result is some(range) { passing < range.start <= range.end }

  start = try findings
    .filter(
      each => each.difference.tests_only(direction) and each.difference.amount(direction) > passing
    )
    .map(each => each.difference.amount(direction))
    .min()
  end = try findings
    .filter(each => each.consensus is not :rejected)
    .map(each => each.difference.amount(direction))
    .max()
  if start > end { none } else { Range { start, end } }
}

fn amounts_to_try(limit: Limit, disputed: Range?) -> List<Amount> {
  // The fit puts `fail_from` above every trial that wasn't rejected.
  require if disputed is some(range) {
    limit.pass_up_to < range.start <= range.end
      and not (limit.fail_from is some(failing) and range.end >= failing)
  }

  // No panel is asked about an error that already passes, or already fails.
  claim every amount in result {
    amount.units >= limit.pass_up_to.units + 6
      and not (limit.fail_from is some(failing) and amount >= failing)
  }

  claim every amount in result { not is_in(disputed, amount) }

  if disputed is some(range) { amounts_around(range, limit) } else { amounts_past(limit) }
}

// How far a trial goes past what's known, in a direction that has no `fail_from`.
const short_step: Amount = 0.4
const long_step: Amount = 1

// Limits that are any closer together are settled.
const min_gap_for_thirds: Amount = 0.2

// The amounts for a direction that has no disputed range.
fn amounts_past(limit: Limit) -> List<Amount> {
  passing = limit.pass_up_to
  failing = limit.fail_from else return [passing + short_step, passing + long_step]
  gap = failing - passing
  if gap < min_gap_for_thirds { return [] }
  [passing + gap.div(3, :down), passing + (gap * 2).div(3, :down)]
}

// Works in from each side of a disputed range.
fn amounts_around(disputed: Range, limit: Limit) -> List<Amount> {
  below = halfway(limit.pass_up_to, disputed.start)
  failing = limit.fail_from else return below + [disputed.end + short_step]
  below + halfway(disputed.end, failing)
}

const min_gap_for_halves: Amount = 0.12

// Returns nothing if the two are too close to be worth a trial.
fn halfway(low: Amount, high: Amount) -> List<Amount> {
  if high - low < min_gap_for_halves { [] } else { [low + (high - low).div(2, :down)] }
}

// A trial that the plan asks for, and the errors in its direction that no panel is asked about.
data Need { direction: Direction, amount: Amount, passing: Amount, disputed: Range? }

// Picks a batch to show instead of mixing a trial. The batches come oldest first, and `min_by`
// keeps the first of a tie.
fn nearest_stand_in(batches: [Referral], need: Need, earlier: [PlannedTrial]) -> Text? {
  claim if result is some(id) {
    any each in batches {
      each.id == id
        and is_free_and_close(each, need.direction, need.amount)
        and each.difference.amount(need.direction) > need.passing
        and not is_in(need.disputed, each.difference.amount(need.direction))
    }
  }

  batches
    .filter(each => each.is_stand_in_for(need, earlier))
    .min_by(each => each.distance_from(need))?.id
}

const max_stand_in_distance: Amount = 0.1

// This is the whole rule for whether a batch can be shown instead of a trial.
fn Referral.is_stand_in_for(self, need: Need, earlier: [PlannedTrial]) -> Bool {
  if @is_in_open_study or @has_split_a_panel { return false }

  off = @difference.amount(need.direction)
  off > need.passing
    and not is_in(need.disputed, off)
    and @distance_from(need) <= max_stand_in_distance
    and @difference.tests_only(need.direction)
    and not earlier.any(trial => trial.batch == some(@id))
}

fn Referral.distance_from(self, need: Need) -> Hundredths {
  (@difference.amount(need.direction) - need.amount).abs()
}

// Rounding moves a target by under 0.01, which is too little to test another direction when no
// amount is under 0.06. That's about floats, so it's checked here and not proved.
fn target_for(standard: Reading, amount: Amount, direction: Direction) -> Reading? {
  target = try standard.off_by(amount, direction)
  if not difference(standard, target).tests_only(direction) {
    panic("a target tests its direction and no other")
  }

  target
}
