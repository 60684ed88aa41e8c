// These tests break each rule in `State.rules` on purpose. The routes never do, so nothing else
// would notice if a rule were weakened or removed.

fn team_of(creator: Str) -> Team {
  Team { name: "red", creator, roles: Map.of_pairs([(creator, :owner)]) }
}

fn set_role(edit state: State, member: Str, role: Role) {
  _ = state.teams.update("red", team => { team.roles[member] = role })
}

fn remove(edit state: State, member: Str) {
  _ = state.teams.update("red", team => { _ = team.roles.swap_remove(member) })
}

// Returns whether the rules let `user_id` make this edit, starting from a State in which Ann owns
// the team "red", and Bo and Cy are members.
fn is_allowed(user_id: Str, make_edit: fn(edit State)) -> Bool {
  var before = State {}
  before.teams.put("red", team_of("ann"))
  for member in ["bo", "cy"] { set_role(edit before, member, :member) }
  var after = copy before, tx = saved_state.fake_tx(user_id, Moment.epoch())
  make_edit(edit after)
  saved_state.run_rules(before, after, edit tx)
  tx.broken_rule is none
}

test "a team's creator is the member who made it" {
  expect is_allowed("bo", state => state.teams.put("blue", team_of("bo")))
  expect not is_allowed("bo", state => state.teams.put("blue", team_of("ann")))
}

test "a member creates at most 20 teams" {
  expect is_allowed("ann", state => for i in 1..20 { state.teams.put("{i}", team_of("ann")) })
  expect not is_allowed("ann", state => for i in 1..21 { state.teams.put("{i}", team_of("ann")) })
}

test "only an owner changes a team, though anyone may leave" {
  expect is_allowed("ann", state => set_role(edit state, "bo", :owner))
  expect is_allowed("bo", state => remove(edit state, "bo"))
  expect not is_allowed("bo", state => set_role(edit state, "bo", :owner))
  expect not is_allowed("bo", state => remove(edit state, "cy"))
  expect not is_allowed("di", state => set_role(edit state, "di", :member))
}

test "a team has an owner, and at most 1,000 members" {
  expect not is_allowed("ann", state => remove(edit state, "ann"))
  expect is_allowed("ann", state => for i in 3..1000 { set_role(edit state, "{i}", :member) })
  expect not is_allowed("ann", state => for i in 3..1001 { set_role(edit state, "{i}", :member) })
}
