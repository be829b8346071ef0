// How a saved run may change, for rules.stet. These say the rules over again, without calling
// the code that applies them, so that one slip can't change both.
import ../share/stages { Move, Stage }
import ./dispute { Author, Dispute, Party, Stand }
import ./run { RubbedOut, Run }

pub fn is_written_fairly(before: Run?, after: Run?, party: Party, now: Moment) -> Bool {
  match (before, after) {
    (none, some(new)) => party.is_contractor and is_untouched(new) and new.written_at == now
    (some(gone), none) => party.is_contractor and is_untouched(gone) and now - gone.written_at < 15m
    (some(was), some(new)) => new.written == was.written
      and new.farmer_count == was.farmer_count
      and new.written_at == was.written_at
    (none, none) => true
  }
}

fn is_untouched(run: Run) -> Bool { run.disputes.is_empty() and run.recounts.is_empty() }

pub fn is_kept_truly(gone: Run, kept: RubbedOut, now: Moment) -> Bool {
  kept.written == gone.written
    and kept.farmer_count == gone.farmer_count
    and kept.written_at == gone.written_at
    and kept.rubbed_out_at == now
}

// Each claim that's new is the party's own, and has had no answer.
pub fn is_claimed_fairly(before: Run, after: Run, party: Party, now: Moment) -> Bool {
  every number in before.disputes.size..after.disputes.size {
    Dispute { terms, stage, steps } = after.disputes[number]
    party.stand == terms.claimant
      and terms.made_at == now
      and terms.made_by == party.account_id
      and stage is :with_workmate
      and steps.is_empty()
  }
}

// Each earlier claim is still there, and is unchanged or has taken one step that's the party's.
pub fn is_answered_fairly(before: Run, after: Run, party: Party, now: Moment) -> Bool {
  before.disputes.size <= after.disputes.size and every number in 0..before.disputes.size {
    is_fair_step(before.disputes[number], after.disputes[number], party, now)
  }
}

fn is_fair_step(before: Dispute, after: Dispute, party: Party, now: Moment) -> Bool {
  if after == before { return true }
  terms = before.terms
  (is_claimant, is_workmate) = (party.stand == terms.claimant, party.stand == terms.workmate)
  was_a_side = party.past_stands.has(terms.claimant) or party.past_stands.has(terms.workmate)
  has_asked = is_author(party, terms.made_by, terms.claimant)
  has_agreed =
    before.steps.any(step => step.move is :agree and is_author(party, step.made_by, terms.workmate))
  is_part = is_claimant or is_workmate or was_a_side or has_asked or has_agreed
  is_umpire = party.is_contractor and not is_part

  after.terms == terms and match (before.stage, after.stage) {
    (:with_workmate, :with_contractor | :refused) => is_workmate and not has_asked
    (:with_contractor, :approved | :turned_down) => is_umpire
    (:with_workmate | :with_contractor, :withdrawn) => is_claimant and not has_agreed
    (:with_workmate, :struck_out) => is_umpire and now - terms.made_at >= 48h
    else => false
  }
}

// If no account was recorded, it could be any that used to be on that stand.
fn is_author(party: Party, author: Author, stand: Stand) -> Bool {
  author == party.account_id or (author is none and party.past_stands.has(stand))
}

// A claim's list of answers grows by one when its stage changes, and changes in no other way.
pub fn is_recorded_truly(before: Run, after: Run, account_id: Str, now: Moment) -> Bool {
  every number in 0..min(before.disputes.size, after.disputes.size) {
    is_true_record(before.disputes[number], after.disputes[number], account_id, now)
  }
}

fn is_true_record(before: Dispute, after: Dispute, account_id: Str, now: Moment) -> Bool {
  if after.stage == before.stage { return after.steps == before.steps }
  step = after.steps.last() else return false
  after.steps[..after.steps.size - 1] == before.steps
    and outcome(step.move) == after.stage
    and step.made_by == account_id
    and step.at == now
}

table outcome(move: Move) -> Stage {
  :agree      => :with_contractor
  :refuse     => :refused
  :approve    => :approved
  :turn_down  => :turned_down
  :withdraw   => :withdrawn
  :strike_out => :struck_out
}
