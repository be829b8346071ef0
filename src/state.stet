// What the server saves. Rows are held in memory, and each change is synced to a log on disk before
// the reply is sent.
import server/members
import server/private_rows { Private }
import server/saved_state
import server/store
import ../share/shed { Flock, Rate, RunNumber, runs_in_a_day }
import ./day { Day, DayIndexes }
import ./dispute { Party }
import ./roles { Role, is_contractor }
import ./run { Run, RunIndexes }
import ./run_rules

// A form shows the message that follows each `where`.
pub type UserName = Text
  where not it.is_blank() and it.char_count() <= 100, "Enter a name of up to 100 characters."

pub type ShearerName = Text
  where not it.is_blank() and it.char_count() <= 30, "Enter a name of up to 30 characters."

// Someone in the gang. They needn't have an account to be given a stand and be paid.
pub data Shearer { name: ShearerName, has_left: Bool = false, is_sample: Bool = false }

// What a shearer is paid for each head.
pub data Rates { ewes: Rate, hoggets: Rate, lambs: Rate }

pub fn Rates.for_flock(self, flock: Flock) -> Rate {
  match flock {
    :ewes => @ewes
    :hoggets => @hoggets
    :lambs => @lambs
  }
}

pub data SignInIndexes { shearer: store.Index<Text> }

pub SignInIndexes is store.Indexes<Text, Text> {
  fn add_keys(edit self, _account_id: Text, shearer_id: Text) { @shearer.add_unique(shearer_id) }
}

pub type State {
  pub names: store.Table<Text, UserName> = store.Table(),  // by account
  pub shearers: store.Table<Text, Shearer> = store.Table(),

  // The id of the shearer that each account signs in as.
  pub sign_ins: store.Table<Text, Text, store.InMemory, SignInIndexes> = store.Table(),

  pub days: store.Table<Text, Day, store.InMemory, DayIndexes> = store.Table(),
  pub runs: store.Table<(Text, RunNumber), Run, store.InMemory, RunIndexes> = store.Table(),

  // By shearer, who is the row's owner.
  pub rates: store.Table<Text, Private<Rates>> = store.Table(),

  // The rates as they were when a day was signed off, by day and shearer.
  pub final_rates: store.Table<(Text, Text), Private<Rates>> = store.Table(),
}

pub State is store.Tables

pub fn State.shearer_name(self, id: Str) -> Text {
  @shearers.get(id)?.name else panic("a shearer who has had a stand is never removed")
}

pub fn State.account_of(self, shearer_id: Str) -> Text? {
  @sign_ins.find(it => it.shearer, shearer_id)?.0
}

pub fn State.is_signed_off(self, day_id: Str) -> Bool { @days.get(day_id)?.is_signed_off == true }

pub fn State.has_open_dispute(self, day_id: Str) -> Bool {
  any number in 1..=runs_in_a_day { @runs.get((day_id, number))?.has_open_dispute() == true }
}

// Each stand's count for the whole day.
pub fn State.stand_totals(self, day_id: Str) -> List<Int> {
  runs = @runs.all().under(day_id).values()
  stands = @days.get(day_id)?.stands.size else 0
  List.filled_by(stands, stand => runs.sum(run => run.count(stand)))
}

// Keeps today's rates for a day. Each row is copied whole, so it's private to the same shearer.
pub fn State.fix_rates(edit self, day_id: Str, shearer_ids: [Text]) {
  for shearer_id in shearer_ids {
    rates = @rates.get(shearer_id) else panic("every shearer has rates")
    @final_rates.put((day_id, shearer_id), rates)
  }
}

pub fn State.party_to(self, day_id: Str, account_id: Str, rank: Int) -> Party {
  // The rules and the code both call this, so only these claims would notice a mistake in it.
  claim result.is_contractor == (rank >= Role.contractor.rank())
  claim if result.stand is some(stand) {
    @days.get(day_id) is some(day)
      and stand < day.stands.size
      and @sign_ins.get(account_id) == day.stands[stand]
  }

  stand = match (@days.get(day_id), @sign_ins.get(account_id)) {
    (some(day), some(shearer_id)) => day.stands.find(shearer_id)
    else => none
  }

  Party { stand, is_contractor: is_contractor(rank) }
}

pub const database = saved_state.Database<State>.new()

// Users sign in with an email address that they've shown is theirs. Their session is in a cookie.
pub const store_options: saved_state.Options = saved_state.Options {
  members: members.Options {
    token_transport: :cookie,
    names: :confirmed_emails,
    top_role: Role.contractor.rank(),  // so that a contractor who leaves can be removed by another
  },
}

pub State is saved_state.Stored {
  keeps_members = true
  keeps_jobs = true
  staff_role = Role.contractor.rank()

  // This runs after every change, whichever mutation, job or sign-up made it. If a rule is broken,
  // nothing is saved. Each `proved require` has `stet prove` show that no mutation can break one.
  fn rules(before: State, after: State, edit tx: saved_state.Tx) {
    State { names, shearers, sign_ins, rates, final_rates, days, runs } = after
    by_contractor = is_contractor(tx.role)

    only_own_name = names.all_changes(before.names, (member_id, _, _) => member_id == tx.user_id)
    tx.guard_rule("only the contractor can name someone else", only_own_name or by_contractor)

    same_gang = shearers.all_changes(before.shearers, (_, _, _) => false)
      and rates.all_changes(before.rates, (_, _, _) => false)
    kept_gang =
      tx.keeps_rule("only the contractor keeps the gang and its rates", same_gang or by_contractor)
    proved require kept_gang

    lets_others_in = sign_ins.all_changes(before.sign_ins, (account_id, _, _) => {
      by_contractor and account_id != tx.user_id
    })

    kept_sign_ins = tx.keeps_rule("nobody chooses which shearer they sign in as", lets_others_in)
    proved require kept_sign_ins

    same_days = days.all_changes(before.days, (_, _, _) => false)
    kept_days = tx.keeps_rule("only the contractor keeps the days", same_days or by_contractor)
    proved require kept_days

    stays_real = days.all_changes(before.days, (_, old_day, new_day) => {
      old_day?.is_sample != false or new_day?.is_sample != true
    })

    kept_real = tx.keeps_rule("a real day never becomes a sample", stays_real)
    proved require kept_real

    stands_stay = days.all_changes(before.days, (_, old_day, new_day) => {
      (some(was), some(now)) = (old_day, new_day) else return true
      was.stands.size <= now.stands.size and now.stands[..was.stands.size] == was.stands
    })

    kept_stands = tx.keeps_rule("a stand is never handed to someone else", stands_stay)
    proved require kept_stands

    written_fairly = runs.all_changes(before.runs, ((day_id, _), old_run, new_run) => {
      party = before.party_to(day_id, tx.user_id, tx.role)
      swaps_sample(before, after, day_id)
        or run_rules.is_written_fairly(old_run, new_run, party, tx.now)
    })

    kept_counts = tx.keeps_rule("the contractor writes up a run, and it then stays", written_fairly)
    proved require kept_counts

    claimed_fairly = runs.all_changes(before.runs, ((day_id, _), old_run, new_run) => {
      (some(was), some(now)) = (old_run, new_run) else return true
      run_rules.is_claimed_fairly(was, now, before.party_to(day_id, tx.user_id, tx.role), tx.now)
    })

    kept_claims = tx.keeps_rule("a shearer only claims for their own stand", claimed_fairly)
    proved require kept_claims

    answered_fairly = runs.all_changes(before.runs, ((day_id, _), old_run, new_run) => {
      (some(was), some(now)) = (old_run, new_run) else return true
      run_rules.is_answered_fairly(was, now, before.party_to(day_id, tx.user_id, tx.role), tx.now)
    })

    kept_order = tx.keeps_rule("the workmate answers, and then the contractor", answered_fairly)
    proved require kept_order

    all_settled = days.all_changes(before.days, (day_id, _, _) => {
      not after.is_signed_off(day_id) or not after.has_open_dispute(day_id)
    })

    kept_settled = tx.keeps_rule("a day isn't signed off with a claim open", all_settled)
    proved require kept_settled

    stays_final = days.all_changes(before.days, (day_id, _, _) => may_touch(before, after, day_id))
      and runs.all_changes(before.runs, ((day_id, _), _, _) => may_touch(before, after, day_id))
      and final_rates.all_changes(
        before.final_rates,
        ((day_id, _), _, _) => by_contractor and may_touch(before, after, day_id),
      )
    kept_final = tx.keeps_rule("a day that's signed off never changes", stays_final)
    proved require kept_final
  }

  // These are also tested on all of the rows when a new release starts.
  fn invariants(before: State, after: State, edit checks: saved_state.Checks) {
    State { days, runs, .. } = after

    runs_fit = runs.all_changes(before.runs, ((day_id, _), old_run, new_run) => {
      run = new_run else return true
      if old_run?.written.size == run.written.size { return true }
      days.get(day_id) is some(day) and run.written.size <= day.stands.size
    })

    kept_runs_fit = checks.keeps_rule("each count belongs to a stand on a real day", runs_fit)
    proved require kept_runs_fit

    days_stay =
      days.all_changes(before.days, (id, _, _) => days.has(id) or runs.count_under(id) == 0)
    kept_days_stay = checks.keeps_rule("a day that has counts isn't removed", days_stay)
    proved require kept_days_stay
  }
}

// Whether this change adds or removes a whole day of the sample.
fn swaps_sample(before: State, after: State, day_id: Str) -> Bool {
  match (before.days.get(day_id), after.days.get(day_id)) {
    (none, some(day)) | (some(day), none) => day.is_sample
    else => false
  }
}

fn may_touch(before: State, after: State, day_id: Str) -> Bool {
  not before.is_signed_off(day_id) or swaps_sample(before, after, day_id)
}
