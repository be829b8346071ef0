// One run's tally. The counts that were written down never change. A stand's count is worked out
// from those and the approved claims and recounts, so there's no second copy to get out of step.
must only panic explicitly

import calls
import server/store
import ../share/shed { RunNumber }
import ./dispute { Dispute, Party, Reason, Stand, Step, Terms }
import ./recount { Change, Proposal, Recount, RecountStep }
import ./recount_rules
import ./run_rules

// The record for two hours is about 200 lambs, so a larger number is a slip of the finger.
pub type HeadCount = Int where 0 <= it <= 300, "Enter a count from 0 to 300."

pub type Run {
  pub readonly farmer_count: Int,         // as it was written
  pub readonly written: List<HeadCount>,  // by stand
  pub readonly written_at: Moment,
  pub readonly disputes: List<Dispute> = [],  // in the order that they were made
  pub readonly recounts: List<Recount> = [],  // likewise
}
  claim @written.sum() == @farmer_count
  claim every dispute in @disputes {
    dispute.terms.claimant < @written.size and dispute.terms.workmate < @written.size
  }
  claim every recount in @recounts { recount.terms.changes.size == @written.size }
  // The approved recounts bring the stands to the farmer's count as recounted.
  claim @farmer_count + given_to_all(@recounts) == as_recounted(@recounts, @farmer_count)
  // Only the latest recount can be open, and it would bring the stands to its farmer's count.
  // allow(slow-guard): The sum is only worked out for that one.
  claim every number, recount in @recounts {
    if recount.stage is :open {
      number == @recounts.size - 1
        and recount.terms.farmer_count
          == as_recounted(@recounts, @farmer_count) + recount.terms.changes.sum()
    }
  }
  // Open claims and recounts together never ask a stand for more sheep than it has.
  // allow(slow-guard): A run has at most 12 stands.
  claim every stand in 0..@written.size {
    asked_of(@disputes, stand) + held_from(@recounts, stand)
      <= @written[stand] + moved_to(@disputes, stand) + given_to(@recounts, stand)
  }

pub Run is store.Row

pub data RunIndexes { open: store.Index<Text> }  // by day, if a claim or a recount is open

pub RunIndexes is store.Indexes<(Text, RunNumber), Run> {
  fn add_keys(edit self, key: (Text, RunNumber), run: Run) {
    if run.has_open_dispute() or run.has_open_recount() { @open.add(key.0) }
  }
}

// A writing of a run that was rubbed out. It stays on show, and counts toward nothing.
pub data RubbedOut {
  number: RunNumber,
  farmer_count: Int,
  written: List<HeadCount>,  // by stand
  written_at: Moment,
  rubbed_out_at: Moment,
}

// How long the contractor has to take back a run that she has mistyped.
pub const time_to_rub_out = 15m

// This keeps one shearer from burying a workmate in claims that have already been refused.
const max_claims_each = 10

fn moved_to(disputes: [Dispute], stand: Stand) -> Int { disputes.sum(it => it.moved_to(stand)) }
fn asked_of(disputes: [Dispute], stand: Stand) -> Int { disputes.sum(it => it.asked_of(stand)) }
fn given_to(recounts: [Recount], stand: Stand) -> Int { recounts.sum(it => it.given_to(stand)) }
fn held_from(recounts: [Recount], stand: Stand) -> Int { recounts.sum(it => it.asked_of(stand)) }

spec fn given_to_all(recounts: [Recount]) -> Int {
  recounts.sum(it => if it.stage is :approved { it.terms.changes.sum() } else { 0 })
}

fn as_recounted(recounts: [Recount], farmer_count: Int) -> Int {
  recounts.last_where(it => it.stage is :approved)?.terms.farmer_count else farmer_count
}

pub fn Run.write_up(written: List<HeadCount>, farmer_count: Int, now: Moment) -> Run {
  claim succeeds == (written.sum() == farmer_count)
  claim if succeeds {
    every stand: Stand { result.count(stand) == (written.get(stand) else 0) }
  }

  total = written.sum()
  if total != farmer_count {
    fail calls.invalid("The stands add up to {total}, but the farmer counted {farmer_count}.")
  }

  Run { farmer_count, written, written_at: now }
}

// The farmer's count as recounted.
pub fn Run.total(self) -> Int { as_recounted(@recounts, @farmer_count) }

// Each stand's count as it is now.
pub fn Run.counts(self) -> List<Int> {
  claim result.sum() == @total() and result.size == @written.size
  claim every stand, count in result { count == @count(stand) and count >= 0 }

  var counts: List<Int> = @written.map(count => Int(count))
  for done, recount in @recounts {
    invariant counts.sum() == @farmer_count + given_to_all(@recounts[..done])
    invariant counts.size == @written.size
    invariant every stand, count in counts {
      count == @written[stand] + given_to(@recounts[..done], stand)
    }

    if recount.stage is :approved { add_changes(edit counts, recount.terms.changes) }
  }

  for done, dispute in @disputes {
    invariant counts.sum() == @total() and counts.size == @written.size
    invariant every stand, count in counts {
      count == @written[stand] + given_to(@recounts, stand) + moved_to(@disputes[..done], stand)
    }

    if dispute.stage is :approved {
      counts[dispute.terms.workmate] -= dispute.terms.sheep
      counts[dispute.terms.claimant] += dispute.terms.sheep
    }
  }

  counts
}

fn add_changes(edit counts: List<Int>, changes: [Change]) {
  require counts.size == changes.size
  claim counts.size == changes.size and counts.sum() == (old counts).sum() + changes.sum()
  claim every stand, count in counts { count == (old counts)[stand] + changes[stand] }

  for done, change in changes {
    invariant counts.size == changes.size
      and counts.sum() == (old counts).sum() + changes[..done].sum()
    invariant every stand, count in counts {
      count == (old counts)[stand] + if stand < done { changes[stand] } else { 0 }
    }

    counts[done] = counts[done].checked_add(change) else panic("no count passes 3,300")
  }
}

// A stand that was added to the day after this run has none.
pub fn Run.count(self, stand: Stand) -> Int {
  if stand >= @written.size { return 0 }
  @written[stand] + moved_to(@disputes, stand) + given_to(@recounts, stand)
}

// How many sheep the open claims and recount would take from a stand, and how many they'd give it.
pub fn Run.losing(self, stand: Stand) -> Int {
  asked_of(@disputes, stand) + held_from(@recounts, stand)
}

pub fn Run.gaining(self, stand: Stand) -> Int {
  @disputes.sum(it => it.asked_by(stand)) + @gaining_by_recount(stand)
}

// The open recount's part in each of those.
pub fn Run.losing_by_recount(self, stand: Stand) -> Int { held_from(@recounts, stand) }

pub fn Run.gaining_by_recount(self, stand: Stand) -> Int {
  @recounts.sum(it => it.offered_to(stand))
}

// How many of a stand's sheep no claim or recount is asking for.
pub fn Run.unclaimed(self, stand: Stand) -> Int { @count(stand) - @losing(stand) }

pub fn Run.has_open_dispute(self) -> Bool { @disputes.any(it => it.stage.is_open()) }
pub fn Run.has_open_recount(self) -> Bool { @recounts.any(it => it.stage is :open) }

pub fn Run.has_claims_left(self, claimant: Stand) -> Bool {
  @disputes.count(it => it.terms.claimant == claimant) < max_claims_each
}

pub fn Run.with_dispute(self, terms: Terms) -> Run {
  spec earlier = @disputes.count(it => it.terms.claimant == terms.claimant)
  claim succeeds
    == (max(terms.claimant, terms.workmate) < @written.size
      and terms.sheep <= @unclaimed(terms.workmate)
      and earlier < max_claims_each)

  // Asking moves nothing.
  claim if succeeds {
    every stand: Stand { result.count(stand) == @count(stand) }
  }

  if terms.claimant >= @written.size { fail calls.invalid("You weren't on a stand in that run.") }
  if terms.workmate >= @written.size { fail calls.invalid("They weren't on a stand in that run.") }
  if not @has_claims_left(terms.claimant) {
    fail calls.invalid("You've made {max_claims_each} claims on this run, which is the limit.")
  }

  unclaimed = @unclaimed(terms.workmate)
  if terms.sheep > unclaimed {
    is_recounted = held_from(@recounts, terms.workmate) > 0
    free = if is_recounted { "no claim or recount asks for" } else { "nobody is claiming" }
    fail calls.invalid("That count has only {unclaimed} that {free}.", field: "sheep")
  }

  Run { ..self, disputes: @disputes + [Dispute { terms }] }
}

// `number` is the dispute's place in the list, and `account_ids` is who signs in on each stand.
pub fn Run.with_step(self, number: Size, party: Party, account_ids: [Text?], step: Step) -> Run {
  // A contractor who has had no part in an agreed claim can approve it while the agreement is
  // the workmate's, whatever else has happened in the run since.
  claim if step.move is :approve
      and party == Party { account_id: party.account_id, stand: none, is_contractor: true }
      and @disputes.get(number) is some(Dispute { terms, stage: :with_contractor, steps })
      and terms.made_by != party.account_id
      and steps.all(earlier => earlier.made_by != party.account_id)
      and terms.workmate < account_ids.size
      and steps.all(it => it.made_by is none or it.made_by == account_ids[terms.workmate]) {
    succeeds
  }

  // Only an approval moves sheep, and it moves just those that were claimed.
  claim if succeeds and step.move is not :approve {
    every stand: Stand { result.count(stand) == @count(stand) }
  }

  claim if succeeds and step.move is :approve {
    @disputes.get(number) is some(Dispute { terms, .. })
      and result.count(terms.claimant) == @count(terms.claimant) + terms.sheep
      and result.count(terms.workmate) == @count(terms.workmate) - terms.sheep
      and every stand: Stand {
        stand == terms.claimant or stand == terms.workmate or result.count(stand) == @count(stand)
      }
  }

  // These are what the store's rules ask. Proving them here keeps those proofs short.
  claim if succeeds { run_rules.is_answered_fairly(self, result, party, step.at) }
  claim if succeeds and step.made_by == party.account_id {
    run_rules.is_recorded_truly(self, result, party.account_id, step.at)
  }

  dispute = @disputes.get(number) else fail calls.not_found("There's no such claim.")
  var disputes = copy @disputes
  may_claim_again = @has_claims_left(dispute.terms.claimant)
  disputes[number] = dispute.after(party, account_ids, step, may_claim_again)
  Run { ..self, disputes }
}

// ## Recounts

// `counts` are what she says that each stand should have.
pub fn Run.with_recount(
  self,
  counts: [Int],
  farmer_count: Int,
  reason: Reason,
  made_at: Moment,
  made_by: Text,
) -> Run {
  claim succeeds
    == (not @has_open_recount()
      and counts.size == @written.size
      and counts.sum() == farmer_count
      and every stand, count in counts { @losing(stand) <= count <= max(300, @count(stand)) }
      and any stand, count in counts { count != @count(stand) })

  // Proposing changes nothing.
  claim if succeeds {
    result.total() == @total() and every stand: Stand { result.count(stand) == @count(stand) }
  }

  if @has_open_recount() { fail calls.invalid("This run already has an open recount.") }
  if counts.size != @written.size {
    fail calls.invalid("This run had {@written.size} stands, and each needs a count.")
  }

  changes = @changes_to(counts)
  total = i128(@total()) + changes.sum()
  if total != farmer_count {
    fail calls.invalid("The stands add up to {total}, but the farmer counted {farmer_count}.")
  }

  if changes.all(change => change == 0) {
    fail calls.invalid("A recount has to change at least one stand's count.")
  }

  terms = Proposal { changes, farmer_count, reason, made_at, made_by }
  Run { ..self, recounts: @recounts + [Recount { terms }] }
}

// The gains and losses that would bring the stands to these counts.
fn Run.changes_to(self, counts: [Int]) -> List<Change> {
  require counts.size == @written.size
  claim succeeds
    == every stand, count in counts { @losing(stand) <= count <= max(300, @count(stand)) }

  claim if succeeds {
    result.size == counts.size
      and @total() + result.sum() == counts.sum()
      and every stand, change in result { @count(stand) + change == counts[stand] }
  }

  current = @counts()
  var changes = List<Change>()
  for done, count in counts {
    invariant changes.size == done and current[..done].sum() + changes.sum() == counts[..done].sum()
    invariant every stand, change in changes {
      @count(stand) + change == counts[stand]
        and @losing(stand) <= counts[stand] <= max(300, @count(stand))
    }

    check_recounted(count, current[done], @losing(done), "counts[{done}]")
    changes.push(Change.of(count - current[done]) else panic("no count passes 3,300"))
  }

  changes
}

fn check_recounted(count: Int, current: Int, claimed: Int, field: Str) {
  if count < 0 {
    fail calls.invalid("A count can't go below 0.", field: field)
  }

  if count < claimed {
    fail calls.invalid("Open claims ask for {claimed}, so this can't go below that.", field: field)
  }

  if count > current and HeadCount.of(count) is none {
    fail calls.invalid("A count can't be raised to more than 300.", field: field)
  }
}

// `number` is the recount's place in the list, and `account_ids` is who signs in on each stand.
pub fn Run.with_recount_step(
  self,
  number: Size,
  party: Party,
  account_ids: [Text?],
  step: RecountStep,
) -> Run {
  // Only an approval changes anything, and it makes just the changes that were proposed.
  claim if succeeds and step.move is not :approve {
    result.total() == @total() and every stand: Stand { result.count(stand) == @count(stand) }
  }

  claim if succeeds and step.move is :approve {
    @recounts.get(number) is some(Recount { terms, .. })
      and result.total() == terms.farmer_count
      and every stand, change in terms.changes { result.count(stand) == @count(stand) + change }
  }

  // This is what the store's rules ask.
  claim if succeeds and step.made_by == party.account_id {
    recount_rules.is_answered_fairly(self, result, party, step.at)
  }

  recount = @recounts.get(number) else fail calls.not_found("There's no such recount.")
  var recounts = copy @recounts
  recounts[number] = recount.after(party, account_ids, step, @counts())
  Run { ..self, recounts }
}
