// These tests break each rule in `State.rules` on purpose. The routes never do, so nothing else
// would notice if a rule were weakened or removed.

fn new_file() -> File {
  File { kind: :source, title: "Harbor", uploaded_at: Moment.epoch() }
}

// Returns whether the rules let this role make the edit, starting with one file, whose id is "a".
fn is_allowed(role: Role, make_edit: fn(edit State)) -> Bool {
  var before = State {}
  before.files.insert("a", new_file())
  var after = copy before, tx = saved_state.fake_tx("ann", Moment.epoch(), role: role.level)
  make_edit(edit after)
  saved_state.run_rules(before, after, edit tx)
  tx.broken_rule is none
}

test "only archivists change the archive" {
  role = each(Role.all)
  may_change = role is not :producer
  expect is_allowed(role, state => state.files.insert("b", new_file())) == may_change
  expect is_allowed(role, state => state.files.remove("a")) == may_change
}
