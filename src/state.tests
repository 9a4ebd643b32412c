// These tests break each rule in `State.rules` on purpose. The routes never do, so nothing else
// would notice if a rule were weakened or removed.

const yellow = Color { name: "Yellow", standard: Reading { l: 80, a: 0, b: 80 } }

fn sample_state() -> State {
  var state = State {}
  state.colors.insert("yellow", yellow)
  state
}

// Returns whether the rules let this person make this edit to the sample.
fn is_allowed(user_id: Str, role: Role, make_edit: fn(edit State)) -> Bool {
  before = sample_state()
  var after = copy before, tx = saved_state.fake_tx(user_id, Moment.epoch(), role: role.rank)
  make_edit(edit after)
  saved_state.run_rules(before, after, edit tx)
  tx.broken_rule is none
}

test "only the lab adds a color, and its standard never changes" {
  expect is_allowed("lee", :lab, state => state.colors.insert("other", yellow))
  expect not is_allowed("ann", :panelist, state => state.colors.insert("other", yellow))
  expect not is_allowed("lee", :lab, state => state.colors.remove("yellow"))
  expect not is_allowed("lee", :lab, state => {
    _ = state.colors.update("yellow", color => { color.standard.l = 70 })
  })
}
