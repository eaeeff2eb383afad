// These tests break each rule on purpose. The mutations never do, so nothing else would notice if a
// rule were weakened or removed.

test "only the teacher sets up the studio" {
  role = each(Role.parent, Role.teacher)
  before = State {}
  var after = copy before, tx = saved_state.fake_tx("ann", Moment.epoch(), role.rank())
  after.families.put("ames", Private("ames", Profile { name: "Ames" }))
  saved_state.run_rules(before, after, edit tx)
  expect (tx.broken_rule is none) == (role is :teacher)
}
