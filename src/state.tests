// These tests break each rule in `State.rules` on purpose. The mutations never do, so nothing else
// would notice if a rule were weakened or removed.

import time

// Ann, Bo and Cy are on the three stands of Monday's shed. Jo is the contractor.
fn sample_state() -> State {
  var db = State {}
  for name in ["ann", "bo", "cy"] {
    db.shearers.put("shearer-{name}", Shearer { name: "Someone" })
    db.sign_ins.put(name, "shearer-{name}")
  }

  db.days.put("monday", day_with(["ann", "bo", "cy"]))
  db
}

fn day_with(names: [Str]) -> Day {
  stands = names.map(name => "shearer-{name}")
  Day { date: time.date(Moment.epoch()), farm: "Glenmore", flock: :ewes, stands }
}

// Returns whether the rules let `user_id` make this edit.
fn is_allowed(user_id: Str, make_edit: fn(edit State)) -> Bool {
  before = sample_state()
  role: Role = if user_id == "jo" { :contractor } else { :shearer }
  var after = copy before, tx = saved_state.fake_tx(user_id, Moment.epoch(), role.rank())
  make_edit(edit after)
  saved_state.run_rules(before, after, edit tx)
  tx.broken_rule is none
}

test "only the contractor can name someone else" {
  expect is_allowed(each("ann", "jo"), db => db.names.put("ann", "Ann"))
  expect not is_allowed("bo", db => db.names.put("ann", "Ann"))
}

test "only the contractor keeps the gang and its rates" {
  expect is_allowed("jo", db => db.shearers.put("di", Shearer { name: "Di" }))
  expect not is_allowed("ann", db => db.shearers.put("di", Shearer { name: "Di" }))

  raise = Private("shearer-ann", Rates { ewes: 9.00, hoggets: 9.00, lambs: 9.00 })
  expect is_allowed("jo", db => db.rates.put("shearer-ann", raise))
  expect not is_allowed("ann", db => db.rates.put("shearer-ann", raise))
}

test "nobody chooses which shearer they sign in as" {
  expect is_allowed("jo", db => db.sign_ins.put("di", "shearer-di"))
  expect not is_allowed(each("di", "ann"), db => db.sign_ins.put("di", "shearer-di"))
  expect not is_allowed("jo", db => db.sign_ins.put("jo", "shearer-di"))
}

test "only the contractor keeps the days" {
  expect is_allowed("jo", db => db.days.put("tuesday", day_with(["ann"])))
  expect not is_allowed("ann", db => db.days.put("tuesday", day_with(["ann"])))
}

test "a stand is never handed to someone else" {
  expect is_allowed("jo", db => db.days.put("monday", day_with(["ann", "bo", "cy", "di"])))
  expect not is_allowed("jo", db => db.days.put("monday", day_with(["bo", "ann", "cy"])))
  expect not is_allowed("jo", db => db.days.put("monday", day_with(["ann", "bo"])))
}
