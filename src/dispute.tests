const claimant = Party { account_id: "ann", stand: 0, is_contractor: false }
const workmate = Party { account_id: "bo", stand: 1, is_contractor: false }
const bystander = Party { account_id: "cy", stand: 2, is_contractor: false }
const contractor = Party { account_id: "jo", stand: none, is_contractor: true }
const account_ids: List<Text?> = ["ann", "bo", "cy"]

fn at_stage(stage: Stage) -> Dispute {
  terms = Terms { claimant: 0, workmate: 1, sheep: 3, reason: "Mine", made_at: Moment.epoch() }
  Dispute { terms, stage }
}

fn moves(stage: Stage, party: Party, age: Duration = 1h) -> List<Move> {
  at_stage(stage).moves_for(party, account_ids, Moment.epoch() + age)
}

test "a new claim is the workmate's to answer" {
  expect moves(:with_workmate, workmate) == [:agree, :refuse]
  expect moves(:with_workmate, claimant) == [:withdraw]
  expect moves(:with_workmate, each(contractor, bystander)).is_empty()
}

test "an agreed claim is the contractor's to decide" {
  expect moves(:with_contractor, contractor, each(1h, 100h)) == [:approve, :turn_down]
  expect moves(:with_contractor, claimant) == [:withdraw]
  expect moves(:with_contractor, each(workmate, bystander)).is_empty()
}

test "a contractor who is part of a claim can't decide it" {
  expect moves(:with_contractor, Party { ..claimant, is_contractor: true }) == [:withdraw]
  expect moves(:with_contractor, Party { ..workmate, is_contractor: true }).is_empty()
}

test "a contractor who used to be either of a claim's shearers can't decide it" {
  former = Party { ..contractor, past_stands: [2, each(0, 1)] }
  expect moves(each(:with_workmate, :with_contractor), former, 100h).is_empty()
  expect moves(:with_contractor, Party { ..contractor, past_stands: [2] }) == [:approve, :turn_down]
}

test "whoever asked can't answer as the workmate, and whoever answered can't withdraw" {
  now = Moment.epoch()
  var asked = at_stage(:with_workmate)
  asked.terms.made_by = each(some("ann"), none)
  ann_as_bo = Party { ..claimant, stand: 1, past_stands: [0] }
  expect asked.moves_for(ann_as_bo, account_ids, now).is_empty()

  agreeing = Step { move: :agree, at: now, remark: "", made_by: each(some("bo"), none) }
  agreed = asked.after(workmate, account_ids, agreeing, may_claim_again: true)
  bo_as_ann = Party { ..workmate, stand: 0, past_stands: [1] }
  expect agreed.moves_for(bo_as_ann, account_ids, now).is_empty()
  expect agreed.moves_for(Party { ..claimant, account_id: "ann's new one" }, account_ids, now)
    == [:withdraw]
}

test "a claim that's ignored for 48 hours can be struck out, but still not approved" {
  expect moves(:with_workmate, contractor, 48h - 1s).is_empty()
  expect moves(:with_workmate, contractor, 48h) == [:strike_out]
  expect moves(:with_workmate, workmate, 48h) == [:agree, :refuse]
}

test "nobody can do anything to a settled claim" (party: Party) {
  stage: Stage = each(:approved, :refused, :turned_down, :withdrawn, :struck_out)
  expect moves(stage, party, 100h).is_empty()
}
