// What each of the rules in state.stet asks of a change to the saved rows, in the same order.
import server/members { Members }
import server/saved_state { Tx }
import ./dispute { Dispute, Stand }
import ./recount { Recount }
import ./recount_rules
import ./roles { is_contractor }
import ./run { Run }
import ./run_rules
import ./state { State }

// ## Accounts

pub fn only_a_contractor_names_others(before: State, after: State, tx: Tx) -> Bool {
  is_contractor(tx.role)
    or after.names.all_changes(before.names, (account_id, _, _) => account_id == tx.user_id)
}

pub fn senders_are_recorded_truly(before: State, after: State, tx: Tx) -> Bool {
  after.invited_by.all_changes(before.invited_by, (id, _, sender_id) => {
    if sender_id is none { tx.members.get(id)?.invited != true } else { sender_id == tx.user_id }
  })
}

// This reads every row, since a rule isn't told which accounts have changed.
pub fn invitations_end_with_their_senders(db: State, accounts: Members) -> Bool {
  db.invited_by.all().to_list().all(((id, sender_id)) => {
    accounts.get(id)?.invited != true
      or (accounts.get(sender_id) is some(sender)
        and is_contractor(sender.role)
        and not sender.disabled)
  })
}

pub fn nobody_lets_themselves_in(before: State, after: State, tx: Tx) -> Bool {
  after.sign_ins.all_changes(before.sign_ins, (account_id, _, _) => {
    is_contractor(tx.role) and account_id != tx.user_id
  })
}

// A sign-in that ends is added to the past ones, and stays there.
pub fn sign_ins_are_remembered(before: State, after: State) -> Bool {
  after.sign_ins.all_changes(before.sign_ins, (account_id, old_id, _) => {
    shearer_id = old_id else return true
    after.past_sign_ins.has((account_id, shearer_id))
  }) and after.past_sign_ins.all_changes(before.past_sign_ins, (_, _, kept) => kept is not none)
}

// ## The gang and the days

pub fn contractor_keeps_the_books(before: State, after: State, tx: Tx) -> Bool {
  is_contractor(tx.role)
    or (after.shearers.all_changes(before.shearers, (_, _, _) => false)
      and after.rates.all_changes(before.rates, (_, _, _) => false)
      and after.final_rates.all_changes(before.final_rates, (_, _, _) => false)
      and after.past_sign_ins.all_changes(before.past_sign_ins, (_, _, _) => false)
      and after.days.all_changes(before.days, (_, _, _) => false))
}

pub fn stands_stay(before: State, after: State) -> Bool {
  after.days.all_changes(before.days, (_, old_day, new_day) => {
    (some(was), some(now)) = (old_day, new_day) else return true
    was.stands.size <= now.stands.size and now.stands[..was.stands.size] == was.stands
  })
}

// ## Runs

pub fn runs_are_written_fairly(before: State, after: State, tx: Tx) -> Bool {
  after.runs.all_changes(before.runs, ((day_id, _), old_run, new_run) => {
    party = before.party_to(day_id, tx.user_id, tx.role)
    swaps_sample(before, after, day_id)
      or run_rules.is_written_fairly(old_run, new_run, party, tx.now)
  })
}

pub fn rubbed_out_runs_are_kept(before: State, after: State, tx: Tx) -> Bool {
  after.runs.all_changes(before.runs, ((day_id, number), old_run, new_run) => {
    (some(gone), none) = (old_run, new_run) else return true
    swaps_sample(before, after, day_id)
      or (after.rubbed_out.get((day_id, before.rubbed_out.count_under(day_id))) is some(kept)
        and kept.number == number
        and run_rules.is_kept_truly(gone, kept, tx.now))
  })
}

pub fn rubbed_out_runs_are_true(before: State, after: State, tx: Tx) -> Bool {
  after.rubbed_out.all_changes(before.rubbed_out, ((day_id, _), old_row, new_row) => {
    match (old_row, new_row) {
      (none, some(kept)) => before.runs.get((day_id, kept.number)) is some(gone)
        and not after.runs.has((day_id, kept.number))
        and run_rules.is_kept_truly(gone, kept, tx.now)
      (some(_), none) => swaps_sample(before, after, day_id)
      else => false
    }
  })
}

// ## Claims

pub fn claims_are_made_fairly(before: State, after: State, tx: Tx) -> Bool {
  after.runs.all_changes(before.runs, ((day_id, _), old_run, new_run) => {
    (some(was), some(now)) = (old_run, new_run) else return true
    run_rules.is_claimed_fairly(was, now, before.party_to(day_id, tx.user_id, tx.role), tx.now)
  })
}

pub fn claims_are_answered_fairly(before: State, after: State, tx: Tx) -> Bool {
  after.runs.all_changes(before.runs, ((day_id, _), old_run, new_run) => {
    (some(was), some(now)) = (old_run, new_run) else return true
    run_rules.is_answered_fairly(was, now, before.party_to(day_id, tx.user_id, tx.role), tx.now)
  })
}

// The account that agreed is the workmate's as the claim is approved, if one was recorded.
pub fn sheep_move_on_the_workmates_word(before: State, after: State) -> Bool {
  after.runs.all_changes(before.runs, ((day_id, _), old_run, new_run) => {
    (some(was), some(now)) = (old_run, new_run) else return true
    every number in 0..min(was.disputes.size, now.disputes.size) {
      was.disputes[number].stage is :approved
        or now.disputes[number].stage is not :approved
        or has_workmates_word(before, day_id, was.disputes[number])
    }
  })
}

fn has_workmates_word(db: State, day_id: Str, dispute: Dispute) -> Bool {
  dispute.steps.all(step => {
    (:agree, some(account_id)) = (step.move, step.made_by) else return true
    db.sign_ins.get(account_id) is some(shearer_id)
      and db.days.get(day_id)?.stands.get(dispute.terms.workmate) == shearer_id
  })
}

pub fn answers_are_recorded_truly(before: State, after: State, tx: Tx) -> Bool {
  after.runs.all_changes(before.runs, (_, old_run, new_run) => {
    (some(was), some(now)) = (old_run, new_run) else return true
    run_rules.is_recorded_truly(was, now, tx.user_id, tx.now)
  })
}

// ## Recounts

pub fn recounts_are_proposed_fairly(before: State, after: State, tx: Tx) -> Bool {
  after.runs.all_changes(before.runs, ((day_id, _), old_run, new_run) => {
    (some(was), some(now)) = (old_run, new_run) else return true
    recount_rules.is_proposed_fairly(was, now, before.party_to(day_id, tx.user_id, tx.role), tx.now)
  })
}

pub fn recounts_are_answered_fairly(before: State, after: State, tx: Tx) -> Bool {
  after.runs.all_changes(before.runs, ((day_id, _), old_run, new_run) => {
    (some(was), some(now)) = (old_run, new_run) else return true
    recount_rules.is_answered_fairly(was, now, before.party_to(day_id, tx.user_id, tx.role), tx.now)
  })
}

// As a recount is approved, each shearer who loses by it has agreed, from their present account.
pub fn counts_fall_on_the_shearers_word(before: State, after: State) -> Bool {
  after.runs.all_changes(before.runs, ((day_id, _), old_run, new_run) => {
    (some(was), some(now)) = (old_run, new_run) else return true
    is_approved_with_consent(before, day_id, was, now)
  })
}

fn is_approved_with_consent(db: State, day_id: Str, before: Run, after: Run) -> Bool {
  every number in 0..min(before.recounts.size, after.recounts.size) {
    recount = before.recounts[number]
    recount.stage is :approved
      or after.recounts[number].stage is not :approved
      or every stand in 0..recount.terms.changes.size {
        recount.terms.changes[stand] >= 0 or has_shearers_word(db, day_id, recount, stand)
      }
  }
}

fn has_shearers_word(db: State, day_id: Str, recount: Recount, stand: Stand) -> Bool {
  recount.steps.any(step => {
    step.move == :agree(stand)
      and db.sign_ins.get(step.made_by) is some(shearer_id)
      and db.days.get(day_id)?.stands.get(stand) == shearer_id
  })
}

// ## Signing off

pub fn signed_days_are_settled(before: State, after: State) -> Bool {
  after.days.all_changes(before.days, (day_id, _, _) => {
    not after.is_signed_off(day_id)
      or not (after.has_open_dispute(day_id) or after.has_open_recount(day_id))
  })
}

// Signing off saves each stand's rates as they were at that moment, and nothing else saves any.
pub fn rates_are_fixed_at_signing(before: State, after: State) -> Bool {
  after.days.all_changes(before.days, (day_id, _, new_day) => {
    day = new_day else return true
    if not is_signed_now(before, after, day_id) { return true }

    // The sample's shearers arrive in the same change as its days.
    rates = if swaps_sample(before, after, day_id) { after.rates } else { before.rates }
    day.stands.all(shearer_id => {
      rates.has(shearer_id) and after.final_rates.get((day_id, shearer_id)) == rates.get(shearer_id)
    })
  })
    and after.final_rates.all_changes(before.final_rates, ((day_id, _), _, saved) => {
      saved is none or is_signed_now(before, after, day_id)
    })
}

fn is_signed_now(before: State, after: State, day_id: Str) -> Bool {
  after.is_signed_off(day_id) and not before.is_signed_off(day_id)
}

pub fn signed_days_stay(before: State, after: State) -> Bool {
  after.days.all_changes(before.days, (id, _, _) => may_change(before, after, id))
    and after.runs.all_changes(before.runs, ((id, _), _, _) => may_change(before, after, id))
    and after.final_rates.all_changes(
      before.final_rates,
      ((id, _), _, _) => may_change(before, after, id),
    )
}

fn may_change(before: State, after: State, day_id: Str) -> Bool {
  not before.is_signed_off(day_id) or swaps_sample(before, after, day_id)
}

// ## The sample

// The other rules let the sample off, so this keeps real days from getting in or out that way.
pub fn sample_stays_apart(before: State, after: State) -> Bool {
  after.days.all_changes(before.days, (_, old_day, new_day) => match (old_day, new_day) {
    (some(was), some(now)) => now.is_sample == was.is_sample
    (none, some(new)) => not new.is_sample or before.shearers.size() == 0
    else => true
  })
}

// The sample's days go unpaid, so only its own shearers are given a stand on one. Stands that an
// earlier release gave to others stay.
pub fn sample_days_take_no_outsiders(before: State, after: State) -> Bool {
  after.days.all_changes(before.days, (_, old_day, new_day) => {
    day = new_day else return true
    not day.is_sample
      or day.stands.all(
        id => old_day?.stands.has(id) == true or after.shearers.get(id)?.is_sample == true
      )
  })
}

// Otherwise a real shearer could get round that by being marked as one of the sample's.
pub fn sample_shearers_stay_apart(before: State, after: State) -> Bool {
  after.shearers.all_changes(before.shearers, (_, old_row, new_row) => match (old_row, new_row) {
    (some(was), some(now)) => now.is_sample == was.is_sample
    (none, some(new)) => not new.is_sample or before.shearers.size() == 0
    else => true
  })
}

// Whether this change adds or removes a whole day of the sample, which comes with its claims made.
fn swaps_sample(before: State, after: State, day_id: Str) -> Bool {
  match (before.days.get(day_id), after.days.get(day_id)) {
    (none, some(day)) | (some(day), none) => day.is_sample
    else => false
  }
}

// ## Invariants

pub fn runs_fit_their_days(before: State, after: State) -> Bool {
  after.runs.all_changes(before.runs, ((day_id, _), old_run, new_run) => {
    run = new_run else return true
    if old_run?.written.size == run.written.size { return true }
    after.days.get(day_id) is some(day) and run.written.size <= day.stands.size
  })
}

pub fn days_with_runs_stay(before: State, after: State) -> Bool {
  after.days.all_changes(
    before.days,
    (id, _, _) => after.days.has(id)
      or (after.runs.count_under(id) == 0 and after.rubbed_out.count_under(id) == 0),
  )
}

pub fn rates_are_owned(before: State, after: State) -> Bool {
  after.rates.all_changes(before.rates, (id, _, rates) => rates is none or rates?.owner == id)
    and after.final_rates.all_changes(
      before.final_rates,
      ((_, id), _, rates) => rates is none or rates?.owner == id,
    )
}
