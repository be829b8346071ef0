import ../share/stages { Move }
import ./dispute { Sheep, Step, Terms }
import ./run { Run }

const dawn = Moment.epoch()
const accounts: List<Text?> = ["mere", "tom", "ana"]
const jo = Party { account_id: "jo", stand: none, is_contractor: true }

fn on_stand(stand: Stand, account_id: Str) -> Party {
  Party { account_id, stand, is_contractor: false }
}

fn first_run() -> Run { Run.write_up([40, 52, 31], 123, dawn) }

fn proposed(run: Run, counts: [Int]) -> Run {
  run.with_recount(counts, counts.sum(), "A slip", dawn, "jo")
}

// Makes a move on the latest recount.
fn after(run: Run, party: Party, move: RecountMove, account_ids: [Text?] = accounts) -> Run {
  step = RecountStep { move, at: dawn, remark: "", made_by: party.account_id }
  run.with_recount_step(run.recounts.size - 1, party, account_ids, step)
}

fn claimed(run: Run, claimant: Stand, workmate: Stand, sheep: Sheep) -> Run {
  run.with_dispute(Terms { claimant, workmate, sheep, reason: "Mine", made_at: dawn })
}

// Takes the first claim, which is on Tom, through both approvals.
fn with_claim_approved(run: Run) -> Run {
  run
    .with_step(0, on_stand(1, "tom"), accounts, Step { move: :agree, at: dawn, remark: "" })
    .with_step(0, jo, accounts, Step { move: :approve, at: dawn, remark: "" })
}

test "a recount changes the stands and the farmer's count at its approval, and not before" {
  open = proposed(first_run(), [43, 50, 20])
  half = after(open, on_stand(2, "ana"), :agree(2))
  expect after(half, jo, :approve) fails e and e.message.contains("has to agree first")
  agreed = after(half, on_stand(1, "tom"), :agree(1))
  expect agreed.counts() == [40, 52, 31] and agreed.total() == 123

  approved = after(agreed, jo, :approve)
  expect approved.counts() == [43, 50, 20] and approved.total() == 113
  expect approved.written == [40, 52, 31] and approved.farmer_count == 123
  expect after(approved, jo, each(:approve, :withdraw)) fails e
    and e.message == "This recount has already been approved."
}

test "a shearer answers once, for their own loss, and one refusal ends it" {
  (open, tom) = (proposed(first_run(), [43, 50, 30]), on_stand(1, "tom"))
  expect after(open, on_stand(0, "mere"), each(:agree(0), :refuse(0), :agree(1))) fails _
  expect after(open, tom, each(:agree(2), :approve, :withdraw)) fails e and e.kind is :forbidden

  agreed = after(open, tom, :agree(1))
  expect after(agreed, tom, each(:agree(1), :refuse(1))) fails e and e.message.contains("already")
  refused = after(agreed, on_stand(2, "ana"), :refuse(2))
  expect refused.recounts[0].stage is :refused and refused.counts() == [40, 52, 31]
  expect refused.unclaimed(1) == 52
}

test "an agreement as one shearer doesn't count for another" {
  agreed = after(proposed(first_run(), [43, 50, 30]), on_stand(1, "tom"), :agree(1))
  swapped: List<Text?> = ["mere", "ana", "tom"]
  expect agreed.recounts[0].awaited(accounts) == [2]
  expect agreed.recounts[0].awaited(swapped) == [1, 2]

  twice = after(agreed, on_stand(2, "tom"), :agree(2), swapped)
  expect twice.recounts[0].awaited(swapped) == [1] and twice.recounts[0].awaited(accounts) == [2]
}

test "a recount and the open claims share a count" {
  run = claimed(first_run(), 0, 1, 30)
  expect proposed(run, [40, 29, 31]) fails e and e.message.contains("Open claims ask for 30")
  both = proposed(run, [40, 30, 33])
  expect claimed(both, 2, 1, 1) fails e
    and e.message == "That count has only 0 that no claim or recount asks for."
  expect claimed(both, 0, 2, 32) fails e and e.message.contains("only 31")
}

test "a recount's gains and losses stay fixed while a claim is approved, even past 300" {
  open = proposed(claimed(first_run(), 0, 1, 30), [300, 30, 31])
  approved = after(after(with_claim_approved(open), on_stand(1, "tom"), :agree(1)), jo, :approve)
  expect approved.counts() == [330, 0, 31] and approved.total() == 361
  expect approved.recounts[0].settled_on == [70, 22, 31]
  expect proposed(approved, [331, 0, 31]) fails e and e.message.contains("more than 300")
  expect proposed(approved, [329, 0, 31]).losing(0) == 1
}

test "no counts make a proposal panic" (counts: [Int; 3], farmer_count: Int) {
  run = first_run().with_recount(counts, farmer_count, "A slip", dawn, "jo") catch _ { return }
  expect counts.all(count => 0 <= count <= 300) and run.counts() == [40, 52, 31]
}
