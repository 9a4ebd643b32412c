// Planning a color's next study: which directions hold up its referred batches, and what to mix.
import error
import json { Json }
import ./cielab { Amount, Difference, difference, Direction, Hundredths, Reading }
import ./fit { Finding }
import ./rejudging
import ./state { State }
import ./tolerance { Limit, Tolerance }

pub data PlannedTrial { amount: Amount, target: Reading, batch: Text? }
pub PlannedTrial is Json { writes_null = true }

pub data DirectionPlan {
  direction: Direction,
  looks: Text,
  waiting: Int,
  trials: List<PlannedTrial>,
}

pub data Plan { tolerance_version: Int?, decidable: Int, directions: List<DirectionPlan> }
pub Plan is Json { writes_null = true }

// A referred batch that the latest version would still refer.
data Referral { id: Text, difference: Difference, can_be_shown: Bool }

pub fn plan(state: State, color_id: Str) -> Plan {
  // Each target tests just its own direction.
  claim if succeeds {
    state.colors.row(color_id) is some(color)
      and every each in result.directions { has_sound_targets(each, color.standard) }
  }

  // The lab is never sent for a batch that a study would refuse, or that has split a panel.
  claim if succeeds {
    every each in result.directions {
      every trial in each.trials {
        if trial.batch is some(id) {
          can_stand_in(state, color_id, id, each.direction, trial.amount)
        }
      }
    }
  }

  // No panel is asked about an error that passes or is disputed, by a target or by a batch.
  claim if succeeds {
    every each in result.directions {
      every trial in each.trials {
        is_worth_asking(state, color_id, each.direction, trial.amount)
          and if trial.batch is some(id) {
            state.batches.row(id) is some(batch)
              and is_worth_asking(
                state,
                color_id,
                each.direction,
                batch.difference.amount(each.direction),
              )
          }
      }
    }
  }

  standard = error.found(state.colors.get(color_id)).standard
  number = state.latest_version(color_id)
  limits = state.versions.get((color_id, number))?.tolerance else Tolerance {}

  referrals = state.referred_ids(color_id).filter_map(id => still_referred(state, limits, id))
  directions = Direction.all.map(each => plan_for(standard, each, limits.limit(each), referrals))
  Plan {
    tolerance_version: if number == 0 { none } else { number },
    decidable: rejudging.decisions(state, color_id, limits).size,
    directions: directions.sorted_by(each => (-each.waiting, Int(each.direction))),
  }
}

spec fn has_sound_targets(planned: DirectionPlan, standard: Reading) -> Bool {
  every trial in planned.trials {
    difference(standard, trial.target).tests_only(planned.direction)
  }
}

spec fn can_stand_in(
  state: State,
  color_id: Str,
  id: Str,
  direction: Direction,
  amount: Amount,
) -> Bool {
  state.batches.row(id) is some(batch)
    and batch.color == color_id
    and batch.verdict.reason is :between_limits | :untested_direction
    and is_close(batch.difference, direction, amount)
    and not any study_id: Text {
      state.studies.row(study_id) is some(study) and study.is_showing(id)
    }
}

spec fn latest_limits(state: State, color_id: Str) -> Tolerance {
  state.versions.row((color_id, state.latest_version(color_id)))?.tolerance else Tolerance {}
}

spec fn is_worth_asking(state: State, color_id: Str, direction: Direction, amount: Amount) -> Bool {
  passing = latest_limits(state, color_id).limit(direction).pass_up_to
  amount > passing and not is_disputed(state.findings(color_id), direction, passing, amount)
}

// Showing this direction alone, at no more than this, didn't get it passed. Yet a panel didn't
// reject as much or more.
spec fn is_disputed(
  findings: [Finding],
  direction: Direction,
  passing: Amount,
  amount: Amount,
) -> Bool {
  (any each in findings {
    each.difference.tests_only(direction) and passing < each.difference.amount(direction) <= amount
  })
    and any each in findings {
      each.consensus is not :rejected and amount <= each.difference.amount(direction)
    }
}

spec fn is_close(off: Difference, direction: Direction, amount: Amount) -> Bool {
  off.tests_only(direction) and -10 <= off.amount(direction).units - amount.units <= 10
}

fn still_referred(state: State, limits: Tolerance, id: Str) -> Referral? {
  batch = state.batch(id)
  if limits.judge(batch.difference).outcome is not :referred { return none }

  // Only a panel refers a batch a second time, so one that has split a panel still says so.
  can_be_shown = batch.verdict.reason is not :panel_split and not state.is_in_open_study(id)
  Referral { id, difference: batch.difference, can_be_shown }
}

fn plan_for(
  standard: Reading,
  direction: Direction,
  limit: Limit,
  referrals: [Referral],
) -> DirectionPlan {
  claim result.direction == direction and has_sound_targets(result, standard)
  claim every trial in result.trials {
    if trial.batch is some(id) {
      any each in referrals {
        each.id == id and each.can_be_shown and is_close(each.difference, direction, trial.amount)
      }
    }
  }

  waiting = referrals.filter(each => each.difference.amount(direction) > limit.pass_up_to)

  var trials = List<PlannedTrial>()
  for amount in amounts_to_try(limit) {
    target = target_for(standard, amount, direction) else continue
    batch = stand_in(waiting, direction, amount, trials)
    trials.push(PlannedTrial { amount, target, batch })
  }

  DirectionPlan { direction, looks: standard.looks(direction), waiting: waiting.size, trials }
}

fn amounts_to_try(limit: Limit) -> List<Amount> {
  // No panel is asked about an error that already passes, or already fails.
  claim every amount in result {
    amount.units >= limit.pass_up_to.units + 6
      and not (limit.fail_from is some(least) and amount >= least)
  }

  passing = limit.pass_up_to
  failing = limit.fail_from else return [passing + 0.4, passing + 1]
  gap = failing - passing
  if gap < 0.2 { return [] }  // The direction is settled.
  [passing + gap.div(3, :down), passing + (gap * 2).div(3, :down)]
}

// Picks a batch to show instead of mixing a trial. The batches come oldest first, and `min_by`
// keeps the first of a tie.
fn stand_in(
  waiting: [Referral],
  direction: Direction,
  amount: Amount,
  earlier: [PlannedTrial],
) -> Text? {
  fitting = waiting.filter(each => {
    each.can_be_shown
      and each.difference.tests_only(direction)
      and each.distance_from(amount, direction) <= 0.1
      and not earlier.any(trial => trial.batch == some(each.id))
  })

  fitting.min_by(each => each.distance_from(amount, direction))?.id
}

fn Referral.distance_from(self, amount: Amount, direction: Direction) -> Hundredths {
  (@difference.amount(direction) - amount).abs()
}

// Rounding moves a target by under 0.01, which is too little to test another direction when no
// amount is under 0.06. That's about floats, so it's checked here and not proved.
fn target_for(standard: Reading, amount: Amount, direction: Direction) -> Reading? {
  target = try standard.off_by(amount, direction)
  if not difference(standard, target).tests_only(direction) {
    panic("a target tests its direction and no other")
  }

  target
}
