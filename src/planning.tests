// Compares plans with a slow model, which is written from README.md's rules and works in
// hundredths. scenes/plans.tests has the worked examples.
import server/saved_state
import ./fit { fit }
import ./panel { Consensus }
import ./state { Batch, Color, Verdict, Version }
import ./study { Sample, Study, Trial }
import ./tolerance { Reason }

// The standard is nearly white, so some lighter trials are left out.
const near_white = Reading { l: 99, a: 0, b: 0 }

// Errors and limits go in steps of 0.05, so that ties and edges are common.
type Steps = Int where 0 <= it <= 20
type Trace = Int where -3 <= it <= 3
type History = referred | in_open_study | in_canceled_study | split | passed | of_another_color

data Lot { direction: Direction, steps: Steps, extra_hue: Trace, history: History }
data Span { passing: Steps, gap: Steps }

// In the order of the directions.
fn Lot.errors(self) -> List<Int> {
  var axes = [0, 0, 5 * @extra_hue]
  axes[Int(@direction) / 2] += if Int(@direction) % 2 == 0 { 5 * @steps } else { -5 * @steps }
  axes.flat_map(axis => [max(axis, 0), max(-axis, 0)])
}

fn Lot.difference(self) -> Difference {
  Difference.from_amounts(direction => Hundredths.units(@errors()[Int(direction)]))
}

fn Lot.tested(self) -> List<Direction> {
  errors = @errors()
  Direction.all.filter(each => 4 * errors[Int(each)].pow(2) >= errors.sum(size => size * size))
}

data Seen { direction: Direction, steps: Steps, extra_hue: Trace, consensus: Consensus }

// A trial has to differ from the standard, so one that doesn't is left out.
fn findings_of(seen: [Seen]) -> List<Finding> {
  seen.filter_map(each => {
    Seen { direction, steps, extra_hue, consensus } = each
    lot = Lot { direction, steps, extra_hue, history: :referred }
    if lot.errors().sum() == 0 { return none }
    Finding { difference: lot.difference(), consensus }
  })
}

// Keeps the findings that could have led to these limits.
fn history_of(limits: Tolerance, seen: [Seen]) -> List<Finding> {
  findings_of(seen).filter(each => {
    each.consensus is :rejected
      or not Direction.all.any(direction => limits.is_beyond(each.difference, direction))
  })
}

fn limits_of(spans: [Span; 6]) -> Tolerance {
  Tolerance.from_limits(direction => {
    Span { passing, gap } = spans[Int(direction)]
    Limit {
      is_tested: passing + gap > 0,
      pass_up_to: Hundredths.units(5 * passing),
      fail_from: if gap == 0 { none } else { Hundredths.units(5 * (passing + gap)) },
    }
  })
}

fn id_of(at: Int) -> Text { at.zero_pad(6) }

fn state_of(limits: Tolerance, findings: [Finding], lots: [Lot]) -> State {
  var state = State {}
  state.colors.insert("white", Color { name: "White", standard: near_white })
  version = Version { study: "", published: Moment.epoch(), findings: [], tolerance: Tolerance {} }
  half = findings.size / 2
  state.versions.insert(("white", 1), Version { ..version, findings: findings[..half] })
  state.versions.insert(("white", 2), Version {
    ..version,
    findings: findings[half..],
    tolerance: limits,
  })

  sample = Sample { label: "lot", measured: near_white }
  var open = Study { color: "white", trials: [], identical_codes: [], panel: [] }
  var canceled = Study { ..open, status: :canceled }
  for at, lot in lots {
    reason: Reason = match lot.history {
      :split => :panel_split
      :passed => :panel_accepted
      else => :untested_direction
    }

    state.batches.insert(id_of(at), Batch {
      color: if lot.history is :of_another_color { "other" } else { "white" },
      sample,
      difference: lot.difference(),
      verdict: Verdict { version: 1, reason, at: Moment.epoch() },
    })

    trial = Trial { sample, batch: id_of(at), code: "", repeat_code: "" }
    if lot.history is :in_open_study { open.trials.push(trial) }
    if lot.history is :in_canceled_study { canceled.trials.push(trial) }
  }

  state.studies.insert("open", open)
  state.studies.insert("canceled", canceled)
  state
}

fn model_waits(direction: Direction, spans: [Span; 6], lot: Lot) -> Bool {
  (errors, limits) = (lot.errors(), spans.map(span => 5 * span.passing))
  if [0, 1, 2, 3, 4, 5].any(at => errors[at] > limits[at]) {
    return errors[Int(direction)] > limits[Int(direction)]
  }

  // Every limit divides this, so the fractions are whole numbers of one unit.
  whole = 5 * 232_792_560
  fractions =
    List.filled_by(6, at => if errors[at] == 0 { 0 } else { errors[at] * whole / limits[at] })
  fractions.find_where(fraction => fractions.all(other => other <= fraction))
    == some(Int(direction))
}

// Every amount in the disputed range, in order.
fn model_of_range(direction: Direction, passing: Int, findings: [Finding]) -> List<Int> {
  var start = 1_000, end = 0
  for finding in findings {
    amount = finding.difference.amount(direction).units
    tested = Direction.all.filter(each => finding.difference.tests(each))
    if finding.consensus is :accepted | :split { end = max(end, amount) }
    if tested == [direction] and amount > passing { start = min(start, amount) }
  }

  List.filled_by(1_000, amount => Int(amount)).filter(amount => start <= amount <= end)
}

// A gap of 0 means that there's no `fail_from`.
fn model_of_amounts(passing: Int, gap: Int, range: [Int]) -> List<Int> {
  if range.is_empty() {
    if gap == 0 { return [passing + 40, passing + 100] }
    return if gap < 20 { [] } else { [passing + gap / 3, passing + 2 * gap / 3] }
  }

  (start, end) = (range[0], range[range.size - 1])
  var amounts = List<Int>()
  if start - passing >= 12 { amounts.push((passing + start) / 2) }
  if gap == 0 { amounts.push(end + 40) }
  if gap > 0 and passing + gap - end >= 12 { amounts.push((end + passing + gap) / 2) }
  amounts
}

// How many wait, and each trial's amount and batch.
fn model_of(
  direction: Direction,
  spans: [Span; 6],
  findings: [Finding],
  lots: [Lot],
) -> (Int, List<(Int, Text?)>) {
  (passing, gap) = (5 * spans[Int(direction)].passing, 5 * spans[Int(direction)].gap)
  var waiting = List<Int>()
  for at, lot in lots {
    if lot.history is :passed | :of_another_color { continue }
    is_referred = limits_of(spans).judge(lot.difference()).outcome is :referred
    if is_referred and model_waits(direction, spans, lot) { waiting.push(at) }
  }

  range = model_of_range(direction, passing, findings)
  var trials = List<(Int, Text?)>(), named = Set<Int>()
  for amount in model_of_amounts(passing, gap, range) {
    if direction is :lighter and amount > 100 { continue }

    var batch: Text? = none
    for distance in 0..=10 {
      for at in waiting {
        if batch is none
            and lots[at].history is :referred | :in_canceled_study
            and lots[at].tested() == [direction]
            and lots[at].errors()[Int(direction)] > passing
            and not range.has(lots[at].errors()[Int(direction)])
            and (lots[at].errors()[Int(direction)] - amount).abs() == distance
            and named.add(at) {
          batch = id_of(at)
        }
      }
    }

    trials.push((amount, batch))
  }

  (waiting.size, trials)
}

fn check_against_model(spans: [Span; 6], seen: [Seen], lots: [Lot]) {
  findings = history_of(limits_of(spans), seen)
  var state = state_of(limits_of(spans), findings, lots)
  planned = plan(state, "white")

  models = Direction.all.map(direction => (direction, model_of(direction, spans, findings, lots)))
  var expected = List<(Direction, (Int, List<(Int, Text?)>))>()
  for waiting in reverse 0..=lots.size {
    expected.append(models.filter(((_, model)) => model.0 == waiting))
  }

  expect expected == planned.directions.map(each => {
    (
      each.direction,
      (each.waiting, each.trials.map(trial => (trial.amount.units, copy trial.batch))),
    )
  })

  done = rejudging.rejudge(edit state, saved_state.fake_tx("lee", Moment.epoch()), "white")
  expect planned.decidable == done.passed.size + done.failed.size
  expect done.referred == state.referred_ids("white").size
  expect plan(state, "white") == Plan { ..planned, decidable: 0 }
}

test "a plan agrees with the model, and foretells judging again" (
  spans: [Span; 6],
  seen: [Seen],
  lots: [Lot],
) {
  check_against_model(spans, seen, lots)

  // With every lot in one direction, they compete for its trials.
  crowded = lots.first()?.direction else return
  crowd = lots.map(lot => Lot { ..lot, direction: crowded })
  check_against_model(spans, [], crowd)
  check_against_model(spans, seen.map(each => Seen { ..each, direction: crowded }), crowd)
}

// The lab shows every planned trial, round after round, and the panels say anything at all.
test "whatever the panels say, a plan never asks for a trial that one has already seen" (
  seen: [Seen],
  verdicts: [Consensus; 7],
) {
  var state = State {}, findings = findings_of(seen), shown = List<Difference>()
  state.colors.insert("white", Color { name: "White", standard: near_white })
  for number in 1..=6 {
    shown.extend(findings.map(each => each.difference))
    tolerance = fit(state.findings("white") + findings)
    version = Version { study: "", published: Moment.epoch(), findings, tolerance }
    state.versions.insert(("white", number), version)

    trials = plan(state, "white").directions.flat_map(each => copy each.trials)
    findings = List.filled_by(trials.size, at => Finding {
      difference: difference(near_white, trials[at].target),
      consensus: verdicts[(shown.size + at) % 7],
    })

    for finding in findings { expect not shown.has(finding.difference) }
  }
}
