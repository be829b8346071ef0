const claimant = Party { stand: 0, is_contractor: false }
const workmate = Party { stand: 1, is_contractor: false }
const bystander = Party { stand: 2, is_contractor: false }
const contractor = Party { stand: none, is_contractor: true }

fn at_stage(stage: Stage) -> Dispute {
  terms = Terms { claimant: 0, workmate: 1, sheep: 3, reason: "Mine", made_at: Moment.epoch() }
  Dispute { terms, stage }
}

fn moves(stage: Stage, party: Party, age: Duration = 1h) -> List<Move> {
  at_stage(stage).moves_for(party, Moment.epoch() + age)
}

test "a new claim is the workmate's to answer" {
  expect moves(:with_workmate, workmate) == [:agree, :refuse]
  expect moves(:with_workmate, claimant) == [:withdraw]
  expect moves(:with_workmate, each(contractor, bystander)).is_empty()
}

test "an agreed claim is the contractor's to decide" {
  expect moves(:with_contractor, contractor, each(1h, 100h)) == [:approve, :turn_down]
  expect moves(:with_contractor, claimant) == [:withdraw]
  expect moves(:with_contractor, each(workmate, bystander)).is_empty()
}

test "a contractor who is part of a claim can't decide it" {
  expect moves(:with_contractor, Party { stand: 0, is_contractor: true }) == [:withdraw]
  expect moves(:with_contractor, Party { stand: 1, is_contractor: true }).is_empty()
}

test "nor can one who used to be either of its shearers" {
  former = Party { ..contractor, past_stands: [2, each(0, 1)] }
  expect moves(each(:with_workmate, :with_contractor), former, 100h).is_empty()
  expect moves(:with_contractor, Party { ..contractor, past_stands: [2] }) == [:approve, :turn_down]
}

test "a claim that's ignored for 48 hours can be struck out, but still not approved" {
  expect moves(:with_workmate, contractor, 48h - 1s).is_empty()
  expect moves(:with_workmate, contractor, 48h) == [:strike_out]
  expect moves(:with_workmate, workmate, 48h) == [:agree, :refuse]
}

test "nobody can do anything to a settled claim" (party: Party) {
  stage: Stage = each(:approved, :refused, :turned_down, :withdrawn, :struck_out)
  expect moves(stage, party, 100h).is_empty()
}
