// What the server saves, and the rules that it follows, which rules.stet spells out. Rows are held
// in memory, and each change is synced to a log on disk before the reply is sent.
import server/members
import server/private_rows { Private }
import server/saved_state
import server/store
import ../share/names { Name }
import ../share/shed { Flock, Rate, RunNumber, runs_in_a_day }
import ./day { Day, DayIndexes }
import ./dispute { Party }
import ./pay_rules
import ./roles { Role, is_contractor }
import ./rules
import ./run { RubbedOut, Run, RunIndexes }
import ./valid

// A form shows the message that follows each `where`.
pub type UserName = Text
  where not it.is_blank() and it.char_count() <= 100, "Enter a name of up to 100 characters."

pub type ShearerName = Text
  where not it.is_blank() and it.char_count() <= 30, "Enter a name of up to 30 characters."

// Someone in the gang. They needn't have an account to be given a stand and be paid.
pub data Shearer { name: ShearerName, has_left: Bool = false, is_sample: Bool = false }

// What a shearer is paid for each head.
pub data Rates { ewes: Rate, hoggets: Rate, lambs: Rate }

pub fn Rates.for_flock(self, flock: Flock) -> Rate {
  match flock {
    :ewes => @ewes
    :hoggets => @hoggets
    :lambs => @lambs
  }
}

pub data SignInIndexes { shearer: store.Index<Text> }

pub SignInIndexes is store.Indexes<Text, Text> {
  fn add_keys(edit self, _account_id: Text, shearer_id: Text) { @shearer.add_unique(shearer_id) }
}

pub type State {
  pub names: store.Table<Text, UserName> = store.Table(),  // by account
  pub shearers: store.Table<Text, Shearer> = store.Table(),

  // The account that last invited each account. Earlier releases didn't record that.
  pub invited_by: store.Table<Text, Text> = store.Table(),

  // The id of the shearer that each account signs in as.
  pub sign_ins: store.Table<Text, Text, store.InMemory, SignInIndexes> = store.Table(),

  // Each account and a shearer that it used to sign in as, so that being shut out doesn't make
  // someone a stranger to their own claims.
  pub past_sign_ins: store.Table<(Text, Text), ()> = store.Table(),

  pub days: store.Table<Text, Day, store.InMemory, DayIndexes> = store.Table(),
  pub runs: store.Table<(Text, RunNumber), Run, store.InMemory, RunIndexes> = store.Table(),

  // By day, and then by how many had been rubbed out of that day before.
  pub rubbed_out: store.Table<(Text, Int), RubbedOut> = store.Table(),

  // By shearer, who is the row's owner.
  pub rates: store.Table<Text, Private<Rates>> = store.Table(),

  // The rates as they were when a day was signed off, by day and shearer.
  pub final_rates: store.Table<(Text, Text), Private<Rates>> = store.Table(),
}

pub State is store.Tables

pub fn State.shearer_name(self, id: Str) -> Name {
  Name(@shearers.get(id)?.name else panic("a shearer who has had a stand is never removed"))
}

pub fn State.account_of(self, shearer_id: Str) -> Text? {
  @sign_ins.find(it => it.shearer, shearer_id)?.0
}

// By stand.
pub fn State.accounts_on(self, day: Day) -> List<Text?> {
  claim result.size == day.stands.size
  claim every stand, found in result {
    if found is some(account_id) { @sign_ins.row(account_id) == day.stands[stand] }
  }

  day.stands.map(id => @account_of(id))
}

pub fn State.end_sign_in(edit self, account_id: Str) {
  shearer_id = @sign_ins.get(account_id) else return
  @past_sign_ins.put((account_id, shearer_id), ())
  @sign_ins.remove(account_id)
}

pub fn State.has_had_stand(self, shearer_id: Str) -> Bool {
  claim result == any id: Text { @days.row(id) is some(day) and day.stands.has(shearer_id) }

  @days.all().values().any(day => day.stands.has(shearer_id))
}

pub fn State.has_real_day(self) -> Bool {
  claim result == any id: Text { @days.row(id)?.is_sample == false }

  for row in @days.all() {
    if not row.value().is_sample { return true }
  }

  false
}

pub fn State.is_signed_off(self, day_id: Str) -> Bool { @days.get(day_id)?.is_signed_off == true }

// Whether a run has ever been written up, even if it was then rubbed out.
pub fn State.has_counts(self, day_id: Str) -> Bool {
  @runs.count_under(day_id) > 0 or @rubbed_out.count_under(day_id) > 0
}

pub fn State.has_open_dispute(self, day_id: Str) -> Bool {
  // The rules and the code both call this, so only this claim would notice a mistake in it.
  claim result == any number: RunNumber {
    @runs.row((day_id, number)) is some(run)
      and any dispute in run.disputes { dispute.stage is :with_workmate | :with_contractor }
  }

  any number in 1..=runs_in_a_day { @runs.get((day_id, number))?.has_open_dispute() == true }
}

pub fn State.has_open_recount(self, day_id: Str) -> Bool {
  // The rules and the code both call this too.
  claim result == any number: RunNumber {
    @runs.row((day_id, number)) is some(run)
      and any recount in run.recounts { recount.stage is :open }
  }

  any number in 1..=runs_in_a_day { @runs.get((day_id, number))?.has_open_recount() == true }
}

// Keeps today's rates for a day. Each row is copied whole, so it's private to the same shearer.
pub fn State.fix_rates(edit self, day_id: Str, shearer_ids: [Text]) {
  claim has_fixed_rates(old self, self, day_id, shearer_ids)

  for done, shearer_id in shearer_ids {
    invariant has_fixed_rates(old self, self, day_id, shearer_ids[..done])

    rates = @rates.get(shearer_id) else panic("every shearer has rates")
    @final_rates.put((day_id, shearer_id), rates)
  }
}

spec fn has_fixed_rates(before: State, after: State, day_id: Str, shearer_ids: [Text]) -> Bool {
  identical(after, State { ..before, final_rates: after.final_rates })
    and every id in shearer_ids {
      before.rates.has(id) and after.final_rates.row((day_id, id)) == before.rates.row(id)
    }
    and every key: (Text, Text) {
      (key.0 == day_id and shearer_ids.has(key.1))
        or after.final_rates.row(key) == before.final_rates.row(key)
    }
}

pub fn State.party_to(self, day_id: Str, account_id: Str, rank: Int) -> Party {
  // The rules and the code both call this, so only these claims would notice a mistake in it.
  claim result.account_id == account_id
  claim result.is_contractor == (rank >= Role.contractor.rank())
  claim if result.stand is some(stand) {
    @days.get(day_id) is some(day)
      and stand < day.stands.size
      and @sign_ins.get(account_id) == day.stands[stand]
  }

  claim if @days.get(day_id) is some(day) {
    every stand, shearer_id in day.stands {
      (result.stand is not none or @sign_ins.get(account_id) != shearer_id)
        and result.past_stands.has(stand) == @past_sign_ins.has((account_id, shearer_id))
    }
  }

  var party = Party { account_id, stand: none, is_contractor: is_contractor(rank) }
  day = @days.get(day_id) else return party
  if @sign_ins.get(account_id) is some(shearer_id) { party.stand = day.stands.find(shearer_id) }
  for stand, shearer_id in day.stands {
    if @past_sign_ins.has((account_id, shearer_id)) { party.past_stands.push(stand) }
  }

  party
}

pub const database = saved_state.Database<State>.new()

// Users sign in with an email address that they've shown is theirs. Their session is in a cookie.
pub const store_options: saved_state.Options = saved_state.Options {
  members: members.Options {
    token_transport: :cookie,
    names: :confirmed_emails,
    top_role: Role.contractor.rank(),  // so that a contractor who leaves can be removed by another
  },
}

pub State is saved_state.Stored {
  keeps_members = true
  keeps_jobs = true
  staff_role = Role.contractor.rank()

  // This runs after every change, whichever mutation, job or sign-up made it. If a rule is broken,
  // nothing is saved.
  fn rules(before: State, after: State, edit tx: saved_state.Tx) {
    // A new table won't compile until it's listed here, as a reminder to give it a rule.
    State {
      names: _,
      shearers: _,
      invited_by: _,
      sign_ins: _,
      past_sign_ins: _,
      rates: _,
      final_rates: _,
      days: _,
      runs: _,
      rubbed_out: _,
    } = after

    check_accounts(before, after, edit tx)
    check_gang_and_days(before, after, edit tx)
    check_runs(before, after, edit tx)
    check_claims(before, after, edit tx)
    check_recounts(before, after, edit tx)
    check_signing_off(before, after, edit tx)
    check_sample(before, after, edit tx)

    // The tests break rules on purpose, in changes that skip the proofs. `keeps_rule` allows for
    // those by itself, and these two have to say so. package.stet lets no mutation skip them.
    if not tx.skips_proof {
      proved require if valid.is_valid(before) { valid.is_valid(after) }
      proved require pay_rules.keeps_final_rows(before, after)
    }
  }

  // These are also tested on all of the rows when a new release starts.
  fn invariants(before: State, after: State, edit checks: saved_state.Checks) {
    runs_fit_their_days = checks.keeps_rule(
      "each count belongs to a stand on a real day",
      rules.runs_fit_their_days(before, after),
    )
    proved require runs_fit_their_days

    days_with_runs_stay = checks.keeps_rule(
      "a day that has counts isn't removed",
      rules.days_with_runs_stay(before, after),
    )
    proved require days_with_runs_stay

    // That no mutation makes a state invalid is proved at the end of `rules`.
    checks.guard_rule(
      "rates belong to the shearer that they're kept under",
      rules.rates_are_owned(before, after),
    )

    // A start goes from no rows to all of them, and then this reads them all.
    do_agree = before.shearers.size() > 0 or valid.rows_agree(after)
    checks.guard_rule("the saved rows agree with one another", do_agree)
    proved require if valid.is_valid(before) and do_agree and checks.have_passed() {
      valid.is_valid(after)
    }
  }
}

// ## The rules for each change
// rules.stet has the same groups, in the same order. A `guard_rule` is checked as the server runs.
// So is a `keeps_rule`, and its `proved require` has `stet prove` show that no mutation breaks it.

fn check_accounts(before: State, after: State, edit tx: saved_state.Tx) {
  tx.guard_rule(
    "only the contractor can name someone else",
    rules.only_a_contractor_names_others(before, after, tx),
  )

  tx.guard_rule(
    "an invitation is saved as its sender's, and stays so while it's open",
    rules.senders_are_recorded_truly(before, after, tx),
  )

  tx.guard_rule(
    "an invitation is only open while its sender is a contractor who can sign in",
    rules.invitations_end_with_their_senders(after, tx.members),
  )

  nobody_lets_themselves_in = tx.keeps_rule(
    "nobody chooses which shearer they sign in as",
    rules.nobody_lets_themselves_in(before, after, tx),
  )
  proved require nobody_lets_themselves_in

  sign_ins_are_remembered = tx.keeps_rule(
    "it's never forgotten who an account has signed in as",
    rules.sign_ins_are_remembered(before, after),
  )
  proved require sign_ins_are_remembered
}

fn check_gang_and_days(before: State, after: State, edit tx: saved_state.Tx) {
  contractor_keeps_the_books = tx.keeps_rule(
    "only the contractor keeps the gang, its rates and the days",
    rules.contractor_keeps_the_books(before, after, tx),
  )
  proved require contractor_keeps_the_books

  stands_stay =
    tx.keeps_rule("a stand is never handed to someone else", rules.stands_stay(before, after))
  proved require stands_stay
}

fn check_runs(before: State, after: State, edit tx: saved_state.Tx) {
  runs_are_written_fairly = tx.keeps_rule(
    "the contractor writes up a run, and it then stays",
    rules.runs_are_written_fairly(before, after, tx),
  )
  proved require runs_are_written_fairly

  rubbed_out_runs_are_kept = tx.keeps_rule(
    "a run that's rubbed out is kept as it was written",
    rules.rubbed_out_runs_are_kept(before, after, tx),
  )
  proved require rubbed_out_runs_are_kept

  rubbed_out_runs_are_true = tx.keeps_rule(
    "what was rubbed out is never invented, edited or removed",
    rules.rubbed_out_runs_are_true(before, after, tx),
  )
  proved require rubbed_out_runs_are_true
}

fn check_claims(before: State, after: State, edit tx: saved_state.Tx) {
  claims_are_made_fairly = tx.keeps_rule(
    "a shearer only claims for their own stand",
    rules.claims_are_made_fairly(before, after, tx),
  )
  proved require claims_are_made_fairly

  claims_are_answered_fairly = tx.keeps_rule(
    "the workmate answers, and then the contractor",
    rules.claims_are_answered_fairly(before, after, tx),
  )
  proved require claims_are_answered_fairly

  sheep_move_on_the_workmates_word = tx.keeps_rule(
    "sheep move only on the word of the account that's the workmate's at the time",
    rules.sheep_move_on_the_workmates_word(before, after),
  )
  proved require sheep_move_on_the_workmates_word

  answers_are_recorded_truly = tx.keeps_rule(
    "a claim's answers say who did what, and when",
    rules.answers_are_recorded_truly(before, after, tx),
  )
  proved require answers_are_recorded_truly
}

fn check_recounts(before: State, after: State, edit tx: saved_state.Tx) {
  recounts_are_proposed_fairly = tx.keeps_rule(
    "only a contractor proposes a recount, and it starts with no answers",
    rules.recounts_are_proposed_fairly(before, after, tx),
  )
  proved require recounts_are_proposed_fairly

  recounts_are_answered_fairly = tx.keeps_rule(
    "an open recount only ever gains an answer, from someone who may give it",
    rules.recounts_are_answered_fairly(before, after, tx),
  )
  proved require recounts_are_answered_fairly

  counts_fall_on_the_shearers_word = tx.keeps_rule(
    "a recount lowers a count only on the word of the account that's that shearer's at the time",
    rules.counts_fall_on_the_shearers_word(before, after),
  )
  proved require counts_fall_on_the_shearers_word
}

fn check_signing_off(before: State, after: State, edit tx: saved_state.Tx) {
  signed_days_are_settled = tx.keeps_rule(
    "a day isn't signed off with a claim or a recount open",
    rules.signed_days_are_settled(before, after),
  )
  proved require signed_days_are_settled

  rates_are_fixed_at_signing = tx.keeps_rule(
    "signing off saves the rates that applied then, for every stand",
    rules.rates_are_fixed_at_signing(before, after),
  )
  proved require rates_are_fixed_at_signing

  signed_days_stay =
    tx.keeps_rule("a day that's signed off never changes", rules.signed_days_stay(before, after))
  proved require signed_days_stay
}

fn check_sample(before: State, after: State, edit tx: saved_state.Tx) {
  sample_stays_apart = tx.keeps_rule(
    "the sample only comes into an empty gang, and no day joins it or leaves it",
    rules.sample_stays_apart(before, after),
  )
  proved require sample_stays_apart

  sample_days_take_no_outsiders = tx.keeps_rule(
    "only the sample's shearers are given a stand on its days",
    rules.sample_days_take_no_outsiders(before, after),
  )
  proved require sample_days_take_no_outsiders

  sample_shearers_stay_apart = tx.keeps_rule(
    "no shearer joins the sample or leaves it",
    rules.sample_shearers_stay_apart(before, after),
  )
  proved require sample_shearers_stay_apart
}
