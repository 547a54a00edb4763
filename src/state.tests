// These tests break each rule in `State.rules` on purpose. The routes never do, so nothing else
// would notice if a rule were weakened or removed.

fn staffed() -> State {
  var state = State {}
  state.posts.insert("asha", :postmaster("rampur"))
  state.posts.insert("bina", :postmaster("sonpur"))
  state.posts.insert("suresh", :supervisor)
  state
}

// Returns the name of the first rule that the edit breaks, when it's made for `user_id`.
fn broken_rule(before: State, user_id: Str, make_edit: fn(edit State)) -> Text? {
  var after = copy before, tx = saved_state.fake_tx(user_id, Moment.epoch())
  make_edit(edit after)
  saved_state.run_rules(before, after, edit tx)
  "{try tx.broken_rule}"
}

test "only the admin gives or takes away a post" {
  rule = "only the admin gives or takes away a post"
  expect broken_rule(staffed(), "asha", state => state.posts.put("asha", :supervisor)) == rule
  expect broken_rule(staffed(), "suresh", state => state.posts.remove("asha")) == rule
}
