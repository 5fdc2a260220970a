// These tests break each rule in `State.rules` on purpose. The mutations never do, so nothing else
// would notice if a rule were weakened or removed.

fn sample_state() -> State {
  var sample = State {}
  sample.rooms.insert("acorns", Room { name: "Acorns" })
  sample
}

// Returns whether the rules let Ann make this edit, if she has this role.
fn is_allowed(role: Role, make_edit: fn(edit State)) -> Bool {
  before = sample_state()
  var after = copy before, tx = saved_state.fake_tx("ann", Moment.epoch(), role.rank())
  make_edit(edit after)
  saved_state.run_rules(before, after, edit tx)
  tx.broken_rule is none
}

test "only a director can set someone else's name" (role: Role) {
  expect is_allowed(role, db => db.names.put("ann", "Ann"))
  expect is_allowed(role, db => db.names.put("bo", "Bo")) == (role is :director)
}

test "only a director sets up the daycare" (role: Role) {
  leo = Child { name: "Leo", room_id: "acorns", parent_ids: ["ann"] }
  expect is_allowed(role, db => db.children.put("leo", leo)) == (role is :director)
  expect is_allowed(role, db => { db.daycare.zone = "Asia/Tokyo" }) == (role is :director)
  expect is_allowed(role, db => db.rooms.put("oaks", Room { name: "Oaks" })) == (role is :director)
}
