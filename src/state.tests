// These tests break each rule in `State.rules` on purpose. The routes never do, so nothing else
// would notice if a rule were weakened or removed.
import server/members
import ./cielab { Amount }
import ./panel { Tally }
import ./study { Judge, Status, Trial }
import ./tolerance { Limit }

const yellow = Color { name: "Yellow", standard: Reading { l: 80, a: 0, b: 80 } }
const running = Study { color: "yellow", trials: [], identical_codes: ["1111", "2222"], panel: [] }
const sheet = Sheet { codes: ["1111", "2222"] }

const version = Version {
  study: "ended",
  published: Moment.epoch(),
  findings: [],
  tolerance: Tolerance {},
}

// It's lighter, which version 1 never tested.
const referred = Batch {
  color: "yellow",
  sample: Sample { label: "B1", measured: Reading { l: 81, a: 0, b: 80 } },
  difference: Difference { lightness: 1, intensity: 0, hue: 0 },
  verdict: Verdict { version: 1, reason: :untested_direction, at: Moment.epoch() },
}

const rejection = Verdict { version: 1, reason: :panel_rejected, at: Moment.epoch() }

fn sample_state() -> State {
  var state = State {}
  state.colors.insert("yellow", yellow)
  state.studies.insert("open", running)
  state.studies.insert("ended", Study { ..running, status: :canceled })
  for id in ["open", "ended"] { state.sheets.insert(("ann", id), sheet) }
  state.answers.insert(("open", "ann", "1111"), Private("ann", Answer.accept))
  state.versions.insert(("yellow", 1), version)
  for id in ["referred", "twin"] { state.batches.insert(id, referred) }
  state.batches.insert("failed", Batch { ..referred, verdict: rejection })
  state
}

// Returns whether the rules let this person make this edit to the sample.
fn is_allowed(user_id: Str, role: Role, make_edit: fn(edit State)) -> Bool {
  is_allowed_from(sample_state(), user_id, role, make_edit)
}

fn is_allowed_from(before: State, user_id: Str, role: Role, make_edit: fn(edit State)) -> Bool {
  var after = copy before
  make_edit(edit after)
  broken_rule(before, after, saved_state.fake_tx(user_id, Moment.epoch(), role: role.rank)) is none
}

fn broken_rule(before: State, after: State, take tx: Tx) -> Text? {
  saved_state.run_rules(before, after, edit tx)
  tx.broken_rule.map(broken => "{broken.text()}")
}

const invitation = Invitation { name: "dee", ends: Moment.epoch() }

test "only the head makes or changes an invitation" {
  var before = sample_state()
  before.invitations.insert([1; 32], invitation)
  (role, code_hash) = (each(Role.all), [each(u8(1), u8(2)); 32])
  expect (role is :head) == is_allowed_from(before, "lee", role, state => {
    state.invitations.put(code_hash, Invitation { ..invitation, name: "lee2" })
  })
}

test "only the lab adds a color, and its standard never changes" {
  expect is_allowed("lee", :lab, state => state.colors.insert("other", yellow))
  expect not is_allowed("ann", :panelist, state => state.colors.insert("other", yellow))
  expect not is_allowed("lee", :lab, state => state.colors.remove("yellow"))
  expect not is_allowed("lee", :lab, state => {
    _ = state.colors.update("yellow", color => { color.standard.l = 70 })
  })
}

test "only the lab opens a study, and all it can do then is add judges or end it" {
  canceled = Study { ..running, status: :canceled }
  expect is_allowed("lee", :lab, state => state.studies.put("open", canceled))
  expect not is_allowed("ann", :panelist, state => state.studies.put("open", canceled))
  expect not is_allowed("ann", :panelist, state => state.studies.put("new", canceled))
  expect not is_allowed("lee", :lab, state => state.studies.put("ended", running))
  expect not is_allowed("lee", :lab, state => state.studies.remove("ended"))
  expect not is_allowed("lee", :lab, state => {
    state.studies.put("open", Study { ..running, identical_codes: [] })
  })
}

fn with_panel(ids: [Text]) -> Study {
  Study { ..running, panel: ids.map(id => Judge { id, name: id }) }
}

// Returns whether someone with this role may turn one study into the other.
fn may_change(role: Role, was: Study, now: Study) -> Bool {
  var before = sample_state()
  before.studies.put("open", was)
  is_allowed_from(before, "lee", role, state => state.studies.put("open", now))
}

test "a panel only grows at its end, in a study that stays open and is otherwise the same" {
  (two, three) = (with_panel(["ann", "bo"]), with_panel(["ann", "bo", "cy"]))
  expect may_change(:lab, two, three)
  expect not may_change(:panelist, two, three)
  expect not may_change(:lab, three, two)
  expect not may_change(:lab, two, with_panel(["cy", "ann", "bo"]))
  expect not may_change(:lab, two, with_panel(["ann", "cy"]))
  expect not may_change(:lab, two, Study { ..three, identical_codes: ["1111", "3333"] })
  expect not may_change(:lab, two, Study { ..three, status: :canceled })
  expect not may_change(
    :lab,
    Study { ..two, status: :canceled },
    Study { ..three, status: each(Status.open, Status.canceled) },
  )
}

test "a sheet is made as its judge is seated, and never changes" {
  expect not is_allowed("lee", :lab, state => state.sheets.put(("ann", "open"), Sheet {
    codes: [],
  }))

  expect not is_allowed("lee", :lab, state => state.sheets.insert(("bo", "open"), sheet))
  expect not is_allowed("lee", :lab, state => state.sheets.remove(("ann", "open")))
}

// Returns a change of the head's that adds a member with this role, and that member's id.
fn add_member(role: Role) -> (Tx, Text) {
  var tx = saved_state.fake_tx("head", Moment.epoch(), role: Role.head.rank)
  id = members.add_account(edit tx, "dee", members.no_password(), database).id
  if role is not :panelist {
    members.set_role(edit tx, id, role.rank, members.allowed_by_app(), database)
  }

  (tx, id)
}

test "only a panelist is seated" {
  role = each(Role.all)
  (tx, id) = add_member(role)
  var after = sample_state()
  after.colors.insert("blue", yellow)
  after.studies.insert("new", Study { ..running, color: "blue" })
  after.sheets.insert((id, "new"), sheet)

  // The next rule would refuse this too, so check which one did.
  expect broken_rule(sample_state(), after, tx)
    == if role is :panelist { none } else { some("only a panelist is seated") }
}

test "in a study that's already open, only the judge who's being added gets a sheet" {
  (tx, id) = add_member(:panelist)
  (was_seated, is_seated) = each((false, true), (false, false), (true, true))
  var before = sample_state()
  if was_seated { before.studies.put("open", with_panel([id])) }
  var after = copy before
  if is_seated { after.studies.put("open", with_panel([id])) }
  after.sheets.insert((id, "open"), sheet)
  expect (broken_rule(before, after, tx) is none) == (is_seated and not was_seated)
}

test "a judge can't join the lab while their study is open" {
  study_id = each("open", "ended")
  (tx, id) = add_member(each(Role.lab, Role.head))
  var state = sample_state()
  state.sheets.insert((id, study_id), sheet)
  expect (broken_rule(state, state, tx) is none) == (study_id == "ended")
}

test "nobody is seated who left the lab after the study opened" {
  (tx, id) = add_member(:panelist)
  left = each("id 1", "id 3")
  var before = sample_state()
  before.colors.insert("blue", yellow)
  before.left_lab.insert(id, left)
  var after = copy before
  after.studies.insert("id 2", Study { ..running, color: "blue" })
  after.sheets.insert((id, "id 2"), sheet)
  expect (broken_rule(before, after, tx) is none) == (left == "id 1")
}

test "leaving the lab is never forgotten, or moved earlier" {
  var before = sample_state()
  before.left_lab.insert("lee", "id 2")
  expect is_allowed_from(before, "head", :head, state => state.left_lab.put("lee", "id 3"))
  expect not is_allowed_from(before, "head", :head, state => state.left_lab.put("lee", "id 1"))
  expect not is_allowed_from(before, "head", :head, state => state.left_lab.remove("lee"))
}

test "when a member joined never changes" {
  var before = sample_state()
  before.joined.insert("ann", "id 1")
  expect is_allowed_from(before, "bo", :panelist, state => state.joined.put("bo", "id 2"))
  expect not is_allowed_from(before, "head", :head, state => state.joined.put("ann", "id 2"))
  expect not is_allowed_from(before, "head", :head, state => state.joined.remove("ann"))
}

fn may_answer(user_id: Str, key: (Text, Text, Text), owner: Str) -> Bool {
  is_allowed(user_id, :panelist, state => state.answers.put(key, Private(owner, Answer.reject)))
}

test "a judge answers their own cards, once, in an open study" {
  expect may_answer("ann", ("open", "ann", "2222"), "ann")
  expect not may_answer("bo", ("open", "ann", "2222"), "bo")
  expect not may_answer("ann", ("open", "ann", "2222"), "bo")
  expect not may_answer("bo", ("open", "bo", "2222"), "bo")
  expect not may_answer("ann", ("open", "ann", "1111"), "ann")
  expect not may_answer("ann", ("open", "ann", "3333"), "ann")
  expect not may_answer("ann", ("ended", "ann", "2222"), "ann")
  expect not is_allowed("ann", :panelist, state => state.answers.remove(("open", "ann", "1111")))
}

fn close_as(edit state: State, number: Int) {
  state.studies.put("open", Study {
    ..running,
    status: :closed(Report { standings: [], tallies: [] }, number),
  })

  state.versions.put(("yellow", number), Version { ..version, study: "open" })
}

test "a version comes from closing a study, is the next, and never changes" {
  expect is_allowed("lee", :lab, state => close_as(edit state, 2))
  expect not is_allowed("lee", :lab, state => close_as(edit state, each(1, 3)))
  expect not is_allowed("lee", :lab, state => state.versions.remove(("yellow", 1)))
  expect not is_allowed("lee", :lab, state => {
    state.versions.put(("yellow", 2), Version { ..version, study: "open" })
  })
}

// Closes a study of these batches, which all read the same, with these tallies and findings.
fn is_allowed_closing(
  ids: [Text],
  tallies: [Tally],
  findings: [Finding],
  then: fn(edit State),
) -> Bool {
  trials =
    ids.map(id => Trial { sample: referred.sample, batch: id, code: "1{id}", repeat_code: "2{id}" })
  study = Study { ..running, trials }
  var before = sample_state()
  before.studies.put("open", study)
  is_allowed_from(before, "lee", :lab, state => {
    state.studies.put("open", Study {
      ..study,
      status: :closed(Report { standings: [], tallies }, 2),
    })

    state.versions.put(("yellow", 2), Version { ..version, study: "open", findings })
    then(edit state)
  })
}

const all_accept = Tally { accepts: 3 }
const accepted = Finding { difference: referred.difference, consensus: :accepted }

fn decide(edit state: State, id: Str, reason: Reason, earlier: List<Verdict> = [referred.verdict]) {
  verdict = Verdict { version: 2, reason, at: Moment.epoch() }
  state.batches.put(id, Batch { ..referred, verdict, earlier })
}

fn may_publish(findings: [Finding]) -> Bool {
  is_allowed_closing(["referred"], [all_accept], findings, state => {
    decide(edit state, "referred", :panel_accepted)
  })
}

test "a version's findings are what the panel made of each trial" {
  expect may_publish([accepted])
  expect not may_publish([])
  expect not may_publish([accepted, accepted])
  expect not may_publish([Finding { ..accepted, consensus: :split }])
  expect not may_publish([
    Finding { ..accepted, difference: Difference { lightness: 2, intensity: 0, hue: 0 } },
  ])
}

fn may_add_batch(role: Role, number: Int, reason: Reason) -> Bool {
  verdict = Verdict { version: number, reason, at: Moment.epoch() }
  is_allowed("lee", role, state => state.batches.insert("new", Batch { ..referred, verdict }))
}

test "a verdict is what the version that it names says" {
  expect may_add_batch(:lab, 1, :untested_direction)
  expect not may_add_batch(:lab, 2, :untested_direction)
  expect not may_add_batch(:lab, 1, :within_limits)
}

test "a batch's difference is that of its reading from the standard" {
  lighter_still = Sample { label: "B2", measured: Reading { l: 82, a: 0, b: 80 } }
  expect not is_allowed("lee", :lab, state => {
    state.batches.insert("new", Batch { ..referred, sample: lighter_still })
  })
}

test "a new batch is judged by the latest version" {
  number = each(1, 2)
  verdict = Verdict { ..referred.verdict, version: number }
  expect (number == 2) == is_allowed("lee", :lab, state => {
    close_as(edit state, 2)
    state.batches.insert("new", Batch { ..referred, verdict })
  })
}

test "only the lab adds a batch, and its verdict is never rewritten" {
  expect not may_add_batch(:panelist, 1, :untested_direction)
  expect not is_allowed("lee", :lab, state => state.batches.remove("referred"))
  expect not is_allowed("lee", :lab, state => {
    _ = state.batches.update("referred", batch => { batch.verdict.at += 1s })
  })
}

// Closes the open study, in which the panel accepted the batch, and gives it this verdict.
fn may_decide(id: Str, reason: Reason, earlier: List<Verdict>) -> Bool {
  is_allowed_closing(
    [id],
    [all_accept],
    [accepted],
    state => decide(edit state, id, reason, earlier),
  )
}

test "a referred batch gets the panel's verdict, and keeps its earlier one" {
  expect may_decide("referred", :panel_accepted, [referred.verdict])
  expect not may_decide("referred", :panel_rejected, [referred.verdict])
  expect not may_decide("referred", :untested_direction, [])
  expect not may_add_batch(:lab, 1, :panel_accepted)
}

test "a batch that has been decided gets no other verdict" {
  expect not may_decide("failed", :panel_accepted, [rejection])
}

test "a batch that the study didn't show gets no verdict from one that reads the same" {
  var before = sample_state()
  trial = Trial { sample: referred.sample, batch: none, code: "3333", repeat_code: "4444" }
  study = Study { ..running, trials: [trial] }
  before.studies.put("open", study)
  is_decided = each(false, true)
  expect is_decided != is_allowed_from(before, "lee", :lab, state => {
    report = Report { standings: [], tallies: [all_accept] }
    state.studies.put("open", Study { ..study, status: :closed(report, 2) })
    state.versions.put(("yellow", 2), Version { ..version, study: "open", findings: [accepted] })
    if is_decided { decide(edit state, "referred", :panel_accepted) }
  })
}

test "two batches that read the same each get the verdict of their own trial" {
  findings = [accepted, Finding { ..accepted, consensus: :rejected }]
  is_swapped = each(false, true)
  (first, second) = if is_swapped { ("twin", "referred") } else { ("referred", "twin") }
  expect is_swapped
    != is_allowed_closing(
      ["referred", "twin"],
      [all_accept, Tally { rejects: 3 }],
      findings,
      state => {
        decide(edit state, first, :panel_accepted)
        decide(edit state, second, :panel_rejected)
      },
    )
}

test "a study starts open, and closes with its version and its batches' verdicts" {
  other = Study { ..running, color: "blue" }
  status = each(Status.open, Status.canceled)
  expect (status is :open) == is_allowed("lee", :lab, state => {
    state.colors.insert("blue", yellow)
    state.studies.insert("new", Study { ..other, status })
  })

  expect not is_allowed_closing(["referred"], [all_accept], [accepted], _ => {})
  expect not is_allowed("lee", :lab, state => {
    report = Report { standings: [], tallies: [] }
    state.studies.put("open", Study { ..running, status: :closed(report, each(1, 2)) })
  })
}

// The sample state, with versions 2 and 3. They both have this limit for lighter.
fn state_with_limit(pass_up_to: Amount, fail_from: Amount? = none) -> State {
  var state = sample_state()
  tolerance = Tolerance { lighter: Limit { is_tested: true, pass_up_to, fail_from } }
  for number in 2..=3 {
    state.versions.insert(("yellow", number), Version { ..version, tolerance })
  }

  state
}

fn judge_again(edit state: State, id: Str, number: Int, reason: Reason) {
  _ = state.batches.update(id, batch => {
    batch.earlier.push(batch.verdict)
    batch.verdict = Verdict { version: number, reason, at: Moment.epoch() }
  })
}

fn may_judge_again(before: State, id: Str, number: Int, reason: Reason, role: Role = :lab) -> Bool {
  is_allowed_from(before, "lee", role, state => judge_again(edit state, id, number, reason))
}

test "judging again only passes or fails a batch, as the latest version does" {
  (number, reason) = (each(1..=4), each(Reason.all))
  expect may_judge_again(state_with_limit(1), "referred", number, reason)
    == (number == 3 and reason is :within_limits)
  expect may_judge_again(state_with_limit(0.5, 1), "referred", number, reason)
    == (number == 3 and reason is :beyond_limit)
  expect not may_judge_again(state_with_limit(0.5), "referred", number, reason)
}

test "only the lab judges again, and only a referred batch that no open study shows" {
  var before = state_with_limit(1)
  expect not may_judge_again(before, "referred", 3, :within_limits, :panelist)
  expect not may_judge_again(before, "failed", 3, :within_limits)

  status = each(Status.open, Status.canceled)
  trial = Trial { sample: referred.sample, batch: "referred", code: "3333", repeat_code: "4444" }
  before.studies.put("open", Study { ..running, trials: [trial], status })
  expect may_judge_again(before, "referred", 3, :within_limits) == (status is :canceled)
  expect may_judge_again(before, "twin", 3, :within_limits)
}

test "a closing doesn't judge other batches again, by its own version or an earlier one" {
  (before, number) = (state_with_limit(1), each(3, 4))
  judges_again = each(false, true)
  expect judges_again != is_allowed_from(before, "lee", :lab, state => {
    close_as(edit state, 4)
    _ = state.versions.update(("yellow", 4), added => {
      added.tolerance.lighter = Limit { is_tested: true, pass_up_to: 1 }
    })

    if judges_again { judge_again(edit state, "referred", number, :within_limits) }
  })
}
