// One run's tally. The counts that were written down never change. A stand's count is worked out
// from those and the approved claims, so there's no second copy to get out of step.
must only panic explicitly

import calls
import server/store
import ../share/shed { RunNumber }
import ./dispute { Dispute, Party, Stand, Step, Terms }
import ./run_rules

// The record for two hours is about 200 lambs, so a larger number is a slip of the finger.
pub type HeadCount = Int where 0 <= it <= 300, "Enter a count from 0 to 300."

pub type Run {
  pub readonly farmer_count: Int,
  pub readonly written: List<HeadCount>,  // by stand
  pub readonly written_at: Moment,
  pub readonly disputes: List<Dispute> = [],  // in the order that they were made
}
  claim @written.sum() == @farmer_count
  claim every dispute in @disputes {
    dispute.terms.claimant < @written.size and dispute.terms.workmate < @written.size
  }
  // Open claims never ask a stand for more sheep than it has.
  // allow(slow-guard): A run has at most 12 stands, each with at most 10 claims.
  claim every stand in 0..@written.size {
    asked_of(@disputes, stand) <= @written[stand] + moved_to(@disputes, stand)
  }

pub Run is store.Row

pub data RunIndexes { open: store.Index<Text> }  // by day, for the runs that have an open claim

pub RunIndexes is store.Indexes<(Text, RunNumber), Run> {
  fn add_keys(edit self, key: (Text, RunNumber), run: Run) {
    if run.has_open_dispute() { @open.add(key.0) }
  }
}

// A writing of a run that was rubbed out. It stays on show, and counts toward nothing.
pub data RubbedOut {
  number: RunNumber,
  farmer_count: Int,
  written: List<HeadCount>,  // by stand
  written_at: Moment,
  rubbed_out_at: Moment,
}

// How long the contractor has to take back a run that she has mistyped.
pub const time_to_rub_out = 15m

// This keeps one shearer from burying a workmate in claims that have already been refused.
const max_claims_each = 10

fn moved_to(disputes: [Dispute], stand: Stand) -> Int { disputes.sum(it => it.moved_to(stand)) }
fn asked_of(disputes: [Dispute], stand: Stand) -> Int { disputes.sum(it => it.asked_of(stand)) }

pub fn Run.write_up(written: List<HeadCount>, farmer_count: Int, now: Moment) -> Run {
  claim succeeds == (written.sum() == farmer_count)
  claim if succeeds {
    every stand: Stand { result.count(stand) == (written.get(stand) else 0) }
  }

  total = written.sum()
  if total != farmer_count {
    fail calls.invalid("The stands add up to {total}, but the farmer counted {farmer_count}.")
  }

  Run { farmer_count, written, written_at: now }
}

// Each stand's count as it is now.
pub fn Run.counts(self) -> List<Int> {
  claim result.sum() == @farmer_count and result.size == @written.size
  claim every stand, count in result { count == @count(stand) and count >= 0 }

  var counts: List<Int> = @written.map(count => Int(count))
  for done, dispute in @disputes {
    invariant counts.sum() == @farmer_count and counts.size == @written.size
    invariant every stand, count in counts {
      count == @written[stand] + moved_to(@disputes[..done], stand)
    }

    if dispute.stage is :approved {
      counts[dispute.terms.workmate] -= dispute.terms.sheep
      counts[dispute.terms.claimant] += dispute.terms.sheep
    }
  }

  counts
}

// A stand that was added to the day after this run has none.
pub fn Run.count(self, stand: Stand) -> Int {
  if stand < @written.size { @written[stand] + moved_to(@disputes, stand) } else { 0 }
}

// How many sheep the open claims would take from a stand, and how many they'd give it.
pub fn Run.losing(self, stand: Stand) -> Int { asked_of(@disputes, stand) }
pub fn Run.gaining(self, stand: Stand) -> Int { @disputes.sum(it => it.asked_by(stand)) }

// How many of a stand's sheep nobody is claiming.
pub fn Run.unclaimed(self, stand: Stand) -> Int { @count(stand) - @losing(stand) }

pub fn Run.has_open_dispute(self) -> Bool { @disputes.any(it => it.stage.is_open()) }

pub fn Run.with_dispute(self, terms: Terms) -> Run {
  spec earlier = @disputes.count(it => it.terms.claimant == terms.claimant)
  claim succeeds
    == (max(terms.claimant, terms.workmate) < @written.size
      and terms.sheep <= @unclaimed(terms.workmate)
      and earlier < max_claims_each)

  // Asking moves nothing.
  claim if succeeds {
    every stand: Stand { result.count(stand) == @count(stand) }
  }

  if terms.claimant >= @written.size { fail calls.invalid("You weren't on a stand in that run.") }
  if terms.workmate >= @written.size { fail calls.invalid("They weren't on a stand in that run.") }
  if @disputes.count(it => it.terms.claimant == terms.claimant) >= max_claims_each {
    fail calls.invalid("You've made {max_claims_each} claims on this run, which is the limit.")
  }

  unclaimed = @unclaimed(terms.workmate)
  if terms.sheep > unclaimed {
    fail calls.invalid("That count has only {unclaimed} that nobody is claiming.", field: "sheep")
  }

  Run { ..self, disputes: @disputes + [Dispute { terms }] }
}

// `number` is the dispute's place in the list, and `account_ids` is who signs in on each stand.
pub fn Run.with_step(self, number: Size, party: Party, account_ids: [Text?], step: Step) -> Run {
  // A contractor who has had no part in an agreed claim can approve it while the agreement is
  // the workmate's, whatever else has happened in the run since.
  claim if step.move is :approve
      and party == Party { account_id: party.account_id, stand: none, is_contractor: true }
      and @disputes.get(number) is some(Dispute { terms, stage: :with_contractor, steps })
      and terms.made_by != party.account_id
      and steps.all(earlier => earlier.made_by != party.account_id)
      and terms.workmate < account_ids.size
      and steps.all(it => it.made_by is none or it.made_by == account_ids[terms.workmate]) {
    succeeds
  }

  // Only an approval moves sheep, and it moves just those that were claimed.
  claim if succeeds and step.move is not :approve {
    every stand: Stand { result.count(stand) == @count(stand) }
  }

  claim if succeeds and step.move is :approve {
    @disputes.get(number) is some(Dispute { terms, .. })
      and result.count(terms.claimant) == @count(terms.claimant) + terms.sheep
      and result.count(terms.workmate) == @count(terms.workmate) - terms.sheep
      and every stand: Stand {
        stand == terms.claimant or stand == terms.workmate or result.count(stand) == @count(stand)
      }
  }

  // These are what the store's rules ask. Proving them here keeps those proofs short.
  claim if succeeds { run_rules.is_answered_fairly(self, result, party, step.at) }
  claim if succeeds and step.made_by == party.account_id {
    run_rules.is_recorded_truly(self, result, party.account_id, step.at)
  }

  dispute = @disputes.get(number) else fail calls.not_found("There's no such claim.")
  var disputes = copy @disputes
  disputes[number] = dispute.after(party, account_ids, step)
  Run { ..self, disputes }
}
