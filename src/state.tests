// These tests break each rule in `State.rules` on purpose. The mutations never do, so nothing else
// would notice if a rule were weakened or removed.

import time
import ../share/stages { Move, RecountMove, Stage }
import ./dispute { Dispute, Sheep, Step, Terms }
import ./recount { Proposal, Recount, RecountStep }
import ./run { forged }

// Ann, Bo and Cy are on the three stands of Monday's shed. Jo is the contractor. Ann has a claim
// that Bo has yet to answer in the first run, and one that he has agreed to in the second. Friday
// is signed off. Three other contractors, such as "was-ann", each used to sign in as a shearer.
fn usual_state() -> State {
  var db = State {}
  for name in ["ann", "bo", "cy"] {
    db.shearers.put("shearer-{name}", Shearer { name: "Someone" })
    db.rates.put("shearer-{name}", rates_of(name, 2.00))
    db.sign_ins.put(name, "shearer-{name}")
    db.past_sign_ins.put(("was-{name}", "shearer-{name}"), ())
  }

  db.days.put("monday", day_with(["ann", "bo", "cy"]))
  db.runs.put(("monday", 1), forged([5, 5, 5], [anns(:with_workmate)]))
  db.runs.put(("monday", 2), forged([5, 5, 5], [agreed()]))
  db.runs.put(("monday", 3), forged([5, 5, 5], []))
  db.days.put("friday", Day { ..day_with(["ann", "bo"]), is_signed_off: true })
  db.runs.put(("friday", 1), forged([5, 5], []))
  db.fix_rates("friday", day_with(["ann", "bo"]).stands)
  db
}

// Ann's claim on Bo's sheep.
fn anns(stage: Stage, sheep: Sheep = 2) -> Dispute {
  terms = Terms {
    claimant: 0,
    workmate: 1,
    sheep,
    reason: "Mine",
    made_at: Moment.epoch(),
    made_by: "ann",
  }

  Dispute { terms, stage }
}

// The claim once `user_id` has taken it to this stage, with a true record of that.
fn moved(dispute: Dispute, user_id: Str, stage: Stage, at: Duration = 0s) -> Dispute {
  move: Move = match stage {
    :with_contractor => :agree
    :refused => :refuse
    :approved => :approve
    :turned_down => :turn_down
    :withdrawn => :withdraw
    :struck_out => :strike_out
    :with_workmate => panic("no move leads there")
  }

  step = Step { move, at: Moment.epoch() + at, remark: "Fair enough.", made_by: user_id }
  Dispute { ..dispute, stage, steps: dispute.steps + [step] }
}

fn agreed() -> Dispute { moved(anns(:with_workmate), "bo", :with_contractor) }

fn rates_of(name: Str, lambs: Rate) -> Private<Rates> {
  Private("shearer-{name}", Rates { ewes: 2.00, hoggets: 2.00, lambs })
}

fn day_with(names: [Str]) -> Day {
  stands = names.map(name => "shearer-{name}")
  Day { date: time.date(Moment.epoch()), farm: "Glenmore", flock: :ewes, stands }
}

// Returns whether the rules let `user_id` make this edit.
fn is_allowed(user_id: Str, at: Duration = 0s, make_edit: fn(edit State)) -> Bool {
  is_allowed_in(usual_state(), user_id, at, make_edit)
}

fn is_allowed_in(
  before: State,
  user_id: Str,
  at: Duration = 0s,
  make_edit: fn(edit State),
) -> Bool {
  role: Role = if user_id == "jo" or user_id.starts_with("was-") { :contractor } else { :shearer }
  var after = copy before, tx = saved_state.fake_tx(user_id, Moment.epoch() + at, role.rank())
  make_edit(edit after)
  saved_state.run_rules(before, after, edit tx)
  tx.broken_rule is none
}

test "only the contractor can name someone else" {
  expect is_allowed(each("ann", "jo"), db => db.names.put("ann", "Ann"))
  expect not is_allowed("bo", db => db.names.put("ann", "Ann"))
}

// Returns whether the rules let Jo save Cy's open invitation as that of Bo, who is left like this.
fn may_stay_open(role: Role, is_disabled: Bool) -> Bool {
  var db = usual_state(), tx = saved_state.fake_tx("jo", Moment.epoch(), Role.contractor.rank())
  bo = members.add_account(edit tx, "bo@example.com", members.no_password(), database)
  cy = members.add_account(edit tx, "cy@example.com", members.no_password(), database)
  members.set_role(edit tx, bo.id, role.rank(), members.allowed_by_app(), database)
  if is_disabled {
    members.disable(edit tx, bo.id, members.allowed_by_app(), database)
  }

  db.invited_by.put(cy.id, bo.id)
  saved_state.run_rules(db, db, edit tx)
  tx.broken_rule is none
}

test "an invitation is only open while its sender is a contractor who can sign in" {
  expect may_stay_open(:contractor, is_disabled: false)
  expect not may_stay_open(:contractor, is_disabled: true)
  expect not may_stay_open(:shearer, is_disabled: false)
}

test "an invitation is saved as its sender's, and stays so while it's open" {
  expect is_allowed("jo", db => db.invited_by.put("di", "jo"))
  expect not is_allowed("jo", db => db.invited_by.put("di", "was-bo"))

  var db = usual_state(), tx = saved_state.fake_tx("jo", Moment.epoch(), Role.contractor.rank())
  di = members.add_account(edit tx, "di@example.com", members.no_password(), database)
  db.invited_by.put(di.id, "jo")
  saved_state.run_rules(db, usual_state(), edit tx)
  expect tx.broken_rule is not none
}

test "only the contractor keeps the gang and its rates" {
  expect is_allowed("jo", db => db.shearers.put("di", Shearer { name: "Di" }))
  expect not is_allowed("ann", db => db.shearers.put("di", Shearer { name: "Di" }))

  raise = Private("shearer-ann", Rates { ewes: 9.00, hoggets: 9.00, lambs: 9.00 })
  expect is_allowed("jo", db => db.rates.put("shearer-ann", raise))
  expect not is_allowed("ann", db => db.rates.put("shearer-ann", raise))
}

test "rates belong to the shearer that they're kept under" {
  expect not is_allowed("jo", db => db.rates.put("shearer-ann", rates_of("bo", 2.00)))
  expect not is_allowed("jo", db => {
    sign_off(edit db, "tuesday")
    db.final_rates.put(("tuesday", "shearer-di"), rates_of("bo", 2.00))
  })
}

test "a release doesn't start on rows that disagree" {
  var db = usual_state()
  expect valid.rows_agree(db)
  match each(0..8) {
    0 => db.rates.put("shearer-ann", rates_of("bo", 2.00))
    1 => db.final_rates.put(("friday", "shearer-ann"), rates_of("bo", 2.00))
    2 => db.runs.put(("friday", 2), forged([5, 5, 5], []))
    3 => db.rates.remove("shearer-cy")
    4 => db.shearers.remove("shearer-cy")
    5 => db.final_rates.remove(("friday", "shearer-bo"))
    6 => db.sign_ins.put("di", "shearer-di")
    else => db.days.put("tuesday", day_with(["ann", "bo", "ann"]))
  }

  expect not valid.rows_agree(db)
}

test "nobody chooses which shearer they sign in as" {
  expect is_allowed("jo", db => db.sign_ins.put("di", "shearer-di"))
  expect not is_allowed(each("di", "ann"), db => db.sign_ins.put("di", "shearer-di"))
  expect not is_allowed("jo", db => db.sign_ins.put("jo", "shearer-di"))
}

test "it's never forgotten who an account has signed in as" {
  expect is_allowed("jo", db => db.end_sign_in("ann"))
  expect not is_allowed("jo", db => db.sign_ins.remove("ann"))
  expect not is_allowed("jo", db => db.sign_ins.put("ann", "shearer-di"))
  expect not is_allowed("jo", db => db.past_sign_ins.remove(("was-ann", "shearer-ann")))
  expect not is_allowed("bo", db => db.past_sign_ins.put(("jo", "shearer-ann"), ()))
}

test "only the contractor keeps the days" {
  expect is_allowed("jo", db => db.days.put("tuesday", day_with(["ann"])))
  expect not is_allowed("ann", db => db.days.put("tuesday", day_with(["ann"])))
}

test "a stand is never handed to someone else" {
  expect is_allowed("jo", db => db.days.put("monday", day_with(["ann", "bo", "cy", "di"])))
  expect not is_allowed("jo", db => db.days.put("monday", day_with(["bo", "ann", "cy"])))
  expect not is_allowed("jo", db => db.days.put("monday", day_with(["ann", "bo"])))
}

fn may_leave(user_id: Str, run: RunNumber, disputes: List<Dispute>, at: Duration = 0s) -> Bool {
  is_allowed(user_id, at, db => db.runs.put(("monday", run), forged([5, 5, 5], disputes)))
}

fn may_move(user_id: Str, run: RunNumber, stage: Stage, at: Duration = 0s) -> Bool {
  saved = if run == 1 { anns(:with_workmate) } else { agreed() }
  may_leave(user_id, run, [moved(saved, user_id, stage, at)], at)
}

test "the contractor writes up a run, and it then stays" {
  expect may_leave("jo", 4, []) and not may_leave("ann", 4, [])
  expect not may_leave("jo", 4, [anns(:approved)])
  expect not is_allowed("jo", db => db.runs.put(("monday", 3), forged([6, 4, 5], [])))
  expect is_allowed("jo", 14m, db => rub_out(edit db, 3, at: 14m))
  expect not is_allowed("jo", 15m, db => rub_out(edit db, 3, at: 15m))
  expect not is_allowed("jo", db => rub_out(edit db, 1))
  expect not is_allowed("ann", db => rub_out(edit db, 3))
}

// One of Monday's runs, as it should be kept.
fn as_rubbed_out(number: RunNumber, at: Duration = 0s) -> RubbedOut {
  RubbedOut {
    number,
    farmer_count: 15,
    written: [5, 5, 5],
    written_at: Moment.epoch(),
    rubbed_out_at: Moment.epoch() + at,
  }
}

fn rub_out(edit db: State, number: RunNumber, at: Duration = 0s) {
  db.runs.remove(("monday", number))
  db.rubbed_out.put(("monday", 0), as_rubbed_out(number, at))
}

test "a run that's rubbed out is kept as it was written" {
  expect not is_allowed("jo", db => db.runs.remove(("monday", 3)))

  var kept = as_rubbed_out(3)
  match each(0..5) {
    0 => kept.number = 2
    1 => kept.farmer_count = 16
    2 => kept.written = [6, 4, 5]
    3 => kept.written_at = Moment.epoch() - 1h
    else => kept.rubbed_out_at = Moment.epoch() + 1h
  }

  expect not is_allowed("jo", db => {
    db.runs.remove(("monday", 3))
    db.rubbed_out.put(("monday", 0), kept)
  })
}

test "what was rubbed out is never invented, edited or removed, and keeps its day" {
  expect not is_allowed("jo", db => db.rubbed_out.put(("monday", 0), as_rubbed_out(each(3, 4))))

  var before = usual_state()
  before.days.put("tuesday", day_with(["ann", "bo", "cy"]))
  expect is_allowed_in(before, "jo", db => db.days.remove("tuesday"))
  key = ("tuesday", 0)
  before.rubbed_out.put(key, as_rubbed_out(1))
  expect not is_allowed_in(before, "jo", db => db.rubbed_out.put(key, as_rubbed_out(2)))
  expect not is_allowed_in(before, "jo", db => db.days.remove("tuesday"))
  expect not is_allowed_in(before, "jo", db => {
    db.rubbed_out.remove(key)
    if each(false, true) { db.days.remove("tuesday") }
  })
}

test "a shearer only claims for their own stand" {
  expect may_leave("ann", 3, [anns(:with_workmate)])
  expect not may_leave(each("bo", "cy", "jo", "mal"), 3, [anns(:with_workmate)])
  expect not may_leave("ann", 3, [anns(each(:with_contractor, :approved))])

  var in_another_name = anns(:with_workmate)
  in_another_name.terms.made_by = each(some("cy"), none)
  expect not may_leave("ann", 3, [in_another_name])
}

test "the workmate answers, and then the contractor" {
  expect may_move("bo", 1, :with_contractor) and may_move("jo", 2, :approved)
  expect not may_move(each("ann", "cy", "jo"), 1, :with_contractor)
  expect not may_move(each("ann", "bo", "jo"), 1, :approved)
  expect not may_move(each("ann", "bo", "cy"), 2, :approved)
}

test "nobody gives the final word on a claim that they've been part of" {
  for (user_id, is_outsider) in [("was-ann", false), ("was-bo", false), ("was-cy", true)] {
    expect may_move(user_id, 2, each(:approved, :turned_down)) == is_outsider
    expect may_move(user_id, 1, :struck_out, at: 48h) == is_outsider
  }
}

test "whoever made a claim can't answer it, even as the workmate" {
  var swapped = usual_state(), asked = anns(:with_workmate)
  asked.terms.made_by = each(some("ann"), none)
  swapped.runs.put(("monday", 1), forged([5, 5, 5], [asked]))
  for name in ["ann", "bo"] { swapped.end_sign_in(name) }
  user_id = each("ann", "di")
  swapped.sign_ins.put(user_id, "shearer-bo")
  answered = forged([5, 5, 5], [moved(asked, user_id, each(:with_contractor, :refused))])
  expect is_allowed_in(swapped, user_id, db => db.runs.put(("monday", 1), answered))
    == (user_id == "di")
}

test "whoever agreed to a claim can't withdraw it, even as the claimant" {
  var swapped = usual_state(), saved = agreed()
  saved.steps[0].made_by = each(some("bo"), none)
  swapped.runs.put(("monday", 2), forged([5, 5, 5], [saved]))
  for name in ["ann", "bo"] { swapped.end_sign_in(name) }
  user_id = each("bo", "di")
  swapped.sign_ins.put(user_id, "shearer-ann")
  withdrawn = forged([5, 5, 5], [moved(saved, user_id, :withdrawn)])
  expect is_allowed_in(swapped, user_id, db => db.runs.put(("monday", 2), withdrawn))
    == (user_id == "di")
}

test "sheep move only on the word of the account that's the workmate's at the time" {
  var before = usual_state(), saved = agreed()
  is_recorded = each(false, true)
  if not is_recorded { saved.steps[0].made_by = none }
  before.runs.put(("monday", 2), forged([5, 5, 5], [saved]))
  for name in ["bo", "cy"] { before.end_sign_in(name) }
  (account_id, name) = each(("bo", "bo"), ("bo", "cy"), ("di", "bo"))
  before.sign_ins.put(account_id, "shearer-{name}")

  stage: Stage = each(:approved, :turned_down)
  decided = forged([5, 5, 5], [moved(saved, "jo", stage)])
  expect is_allowed_in(before, "jo", db => db.runs.put(("monday", 2), decided))
    == (stage is :turned_down or not is_recorded or (account_id, name) == ("bo", "bo"))
}

test "a claim can't be reworded, erased, withdrawn by another or struck out early" {
  reworded = Dispute { ..agreed(), terms: anns(:with_contractor, sheep: 3).terms }
  expect not may_leave("jo", 2, [moved(reworded, "jo", :approved)])
  expect not may_leave(each("ann", "bo", "jo"), 1, [])
  expect may_move("ann", 1, :withdrawn) and not may_move("bo", 1, :withdrawn)
  expect may_move("jo", 1, :struck_out, at: 48h)
  expect not may_move("jo", 1, :struck_out, at: 47h)
}

test "a claim's answers say who did what, and when" {
  var approved = moved(agreed(), "jo", :approved)
  expect may_leave("jo", 2, [approved])
  match each(0..7) {
    0 => approved.steps.truncate(1)
    1 => approved.steps[1].move = :turn_down
    2 => approved.steps[1].made_by = "was-cy"
    3 => approved.steps[1].at = Moment.epoch() + 1h
    4 => approved.steps[0].remark = "I never said this."
    5 => approved.steps = [approved.steps[1]]
    else => approved.steps = approved.steps + [approved.steps[1]]
  }

  expect not may_leave("jo", 2, [approved])
}

test "an answer isn't reworded afterwards, even by whoever gave it" {
  var reworded = agreed()
  reworded.steps[0].remark = "I never said this."
  expect not may_leave(each("bo", "jo"), 2, [reworded])
}

// Jo's recount of the third run, which takes two from Bo and gives Ann one.
fn jos_recount() -> Recount {
  made_at = Moment.epoch()
  terms = Proposal {
    changes: [1, -2, 0],
    farmer_count: 14,
    reason: "A slip",
    made_at,
    made_by: "jo",
  }

  Recount { terms }
}

// The recount once `user_id` has made this move, with a true record of that.
fn stepped(recount: Recount, user_id: Str, move: RecountMove) -> Recount {
  step = RecountStep { move, at: Moment.epoch(), remark: "Fair enough.", made_by: user_id }
  Recount {
    ..recount,
    steps: recount.steps + [step],
    stage: match move {
      :agree(_) => :open
      :refuse(_) => :refused
      :approve => :approved
      :withdraw => :withdrawn
    },
  }
}

fn bo_agreed() -> Recount { stepped(jos_recount(), "bo", :agree(1)) }

fn with_recounts(recounts: List<Recount>) -> State {
  var db = usual_state()
  db.runs.put(("monday", 3), forged([5, 5, 5], [], recounts))
  db
}

fn may_recount(before: State, user_id: Str, recounts: List<Recount>) -> Bool {
  is_allowed_in(before, user_id, db => db.runs.put(("monday", 3), forged([5, 5, 5], [], recounts)))
}

fn may_step(recount: Recount, user_id: Str, move: RecountMove) -> Bool {
  may_recount(with_recounts([recount]), user_id, [stepped(recount, user_id, move)])
}

test "only a contractor proposes a recount, in her own name, and it starts with no answers" {
  expect may_recount(usual_state(), "jo", [jos_recount()])
  expect not may_recount(usual_state(), "was-cy", [jos_recount()])

  var anns_own = jos_recount()
  anns_own.terms.made_by = "ann"
  expect not may_recount(usual_state(), "ann", [anns_own])
  ready_made = each(bo_agreed(), Recount { ..jos_recount(), stage: :approved })
  expect not may_recount(usual_state(), "jo", [ready_made])
  expect not is_allowed("jo", db => db.runs.put(("monday", 4), forged([5, 5, 5], [], [ready_made])))
}

test "those who would lose answer a recount once, and a contractor with no stake approves it" {
  user_id = each("ann", "bo", "cy", "jo", "was-ann", "was-bo", "was-cy")
  expect may_step(jos_recount(), user_id, each(:agree(1), :refuse(1))) == (user_id == "bo")
  expect not may_step(jos_recount(), user_id, each(:refuse(0), :refuse(2), :approve))
  expect not may_step(bo_agreed(), user_id, :refuse(1))
  expect may_step(bo_agreed(), user_id, :approve) == (user_id is "jo" | "was-cy")
  expect may_step(bo_agreed(), user_id, :withdraw) == (user_id is not "ann" | "bo" | "cy")
}

test "a recount lowers a count only on the word of the account that's that shearer's at the time" {
  var before = with_recounts([bo_agreed()])
  for name in ["bo", "cy"] { before.end_sign_in(name) }
  (account_id, name) = each(("bo", "bo"), ("bo", "cy"), ("di", "bo"))
  before.sign_ins.put(account_id, "shearer-{name}")
  expect may_recount(before, "jo", [stepped(bo_agreed(), "jo", :approve)])
    == ((account_id, name) == ("bo", "bo"))

  // His word on an earlier one doesn't count.
  earlier = stepped(bo_agreed(), "jo", :withdraw)
  again = with_recounts([earlier, jos_recount()])
  expect not may_recount(again, "jo", [earlier, stepped(jos_recount(), "jo", :approve)])
}

test "a recount's terms and answers are never edited or removed, and a settled one stays so" {
  var withdrawn = stepped(bo_agreed(), "jo", :withdraw)
  expect not may_step(withdrawn, "jo", :approve)
  before = with_recounts([withdrawn])
  expect not may_recount(before, "jo", []) and not may_recount(before, "jo", [bo_agreed()])
  expect not is_allowed_in(before, "jo", db => rub_out(edit db, 3))

  match each(0..7) {
    0 => withdrawn.terms.reason = "Another reason"
    1 => withdrawn.terms.changes = [2, -3, 0]
    2 => withdrawn.steps[0].remark = "I never said this."
    3 => withdrawn.steps = [withdrawn.steps[1]]
    4 => withdrawn.steps[1].made_by = "was-cy"
    5 => withdrawn.steps[1].at = Moment.epoch() + 1h
    else => withdrawn.stage = :refused
  }

  expect not may_recount(with_recounts([bo_agreed()]), "jo", [withdrawn])
}

test "each count belongs to a stand on a real day" {
  expect not is_allowed("jo", db => db.runs.put(("tuesday", 1), forged([5], [])))
  expect not is_allowed("jo", db => db.runs.put(("monday", 4), forged([5, 5, 5, 5], [])))
  expect not is_allowed("jo", db => db.days.remove("monday"))
}

fn sign_off(edit db: State, day_id: Str) {
  day = Day { ..day_with(["ann", "bo", "cy"]), is_signed_off: true }
  db.fix_rates(day_id, day.stands)
  db.days.put(day_id, day)
}

test "a day isn't signed off with a claim open" {
  expect is_allowed("jo", db => sign_off(edit db, "tuesday"))
  expect not is_allowed("jo", db => sign_off(edit db, "monday"))
}

test "a day isn't signed off with a recount open" {
  is_open = each(false, true)
  var before =
    with_recounts([if is_open { bo_agreed() } else { stepped(bo_agreed(), "jo", :approve) }])
  for number in 1..=2 { before.runs.remove(("monday", number)) }
  expect is_allowed_in(before, "jo", db => sign_off(edit db, "monday")) != is_open
}

test "signing off saves the rates that applied then, for every stand" {
  expect not is_allowed("jo", db => {
    sign_off(edit db, "tuesday")
    db.final_rates.remove(("tuesday", each("shearer-ann", "shearer-cy")))
  })

  expect not is_allowed("jo", db => {
    sign_off(edit db, "tuesday")
    db.final_rates.put(("tuesday", "shearer-bo"), rates_of("bo", 1.99))
  })

  expect not is_allowed("jo", db => {
    db.rates.put("shearer-bo", rates_of("bo", 1.99))
    sign_off(edit db, "tuesday")
  })

  expect not is_allowed("jo", db => db.fix_rates("monday", ["shearer-bo"]))
}

test "a day that's signed off never changes" {
  expect not is_allowed("jo", db => db.days.put("friday", day_with(["ann", "bo"])))
  expect not is_allowed("jo", db => db.runs.put(("friday", 2), forged([5, 5], [])))
  expect not is_allowed(
    "ann",
    db => db.runs.put(("friday", 1), forged([5, 5], [anns(:with_workmate)])),
  )

  cut = Private("shearer-ann", Rates { ewes: 0.10, hoggets: 0.10, lambs: 0.10 })
  expect not is_allowed("jo", db => db.final_rates.put(("friday", "shearer-ann"), cut))
}

// Adds a day on which a claim has been approved, though nobody agreed to it.
fn add_settled_day(edit db: State, is_sample: Bool) {
  db.days.put("tuesday", Day { ..day_with(["ann", "bo"]), is_sample })
  db.runs.put(("tuesday", 1), forged([5, 5], [anns(:approved)]))
}

test "only a sample day may come with its claims made, and only into an empty gang" {
  is_sample = each(false, true)
  expect not is_allowed("jo", db => add_settled_day(edit db, is_sample))
  expect is_sample == is_allowed_in(State {}, "jo", db => {
    for name in ["ann", "bo"] {
      db.shearers.put("shearer-{name}", Shearer { name: "Someone", is_sample })
      db.rates.put("shearer-{name}", rates_of(name, 2.00))
    }

    add_settled_day(edit db, is_sample)
  })
}

test "a real day never becomes a sample, nor a sample day real" {
  is_sample = each(false, true)
  var before = usual_state()
  add_settled_day(edit before, is_sample)
  expect not is_allowed_in(before, "jo", db => add_settled_day(edit db, not is_sample))
}

test "only the sample's shearers are given a stand on its days, and earlier stands stay" {
  var before = usual_state()
  add_settled_day(edit before, is_sample: true)
  is_sample = each(false, true)
  before.shearers.put("shearer-cy", Shearer { name: "Someone", is_sample })
  with_cy = Day { ..day_with(["ann", "bo", "cy"]), is_sample: true }
  expect is_allowed_in(before, "jo", db => db.days.put("tuesday", with_cy)) == is_sample

  renamed = Day { ..day_with(["ann", "bo"]), is_sample: true, farm: "Ben Nevis" }
  expect is_allowed_in(before, "jo", db => db.days.put("tuesday", renamed))
}

test "no shearer joins the sample or leaves it" {
  var before = usual_state()
  before.shearers.put("shearer-cy", Shearer { name: "Someone", is_sample: true })
  (name, is_sample) = each(("ann", true), ("cy", false), ("di", true))
  marked = Shearer { name: "Someone", is_sample }
  expect not is_allowed_in(before, "jo", db => db.shearers.put("shearer-{name}", marked))
}
