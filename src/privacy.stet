// Proves that nothing a shearer asks for depends on anyone else's rates. Each proof makes a call,
// replaces one row of someone else's rates with any other, and makes the call again. Nothing runs
// these. Add one for each new export that takes the State and isn't only for the contractor.
import calls { Seen }
import time
import server/backend { Now, Tx, User }
import server/members { Members }
import server/private_rows { Private }
import ../share/cards { ClaimId, RecountId }
import ../share/shed { RunNumber }
import ../share/stages { Move, RecountMove }
import ./access
import ./account
import ./claims
import ./days
import ./dispute { Reason, Remark, Sheep, Stand }
import ./inbox
import ./pay
import ./recounts
import ./roles { Role }
import ./state { Rates, State }
import ./tally

// One shearer's rates: those that were saved with a day, or today's if `day_id` is none.
pub data Secret { shearer_id: Text, day_id: Text?, rates: Private<Rates> }

// This doesn't ask access.stet, or a mistake there would change the rule along with the code.
fn may_know(db: State, user: User, secret: Secret) -> Bool {
  user.role >= Role.contractor.rank() or db.sign_ins.get(user.id) == secret.shearer_id
}

fn change(edit db: State, secret: Secret) {
  if secret.day_id is some(day_id) {
    db.final_rates.put((day_id, secret.shearer_id), secret.rates)
  } else {
    db.rates.put(secret.shearer_id, secret.rates)
  }
}

// A refusal could give a rate away too, so those are compared as well.
type Outcome<T, E> = replied(T) | refused(E)

fn outcome<T, E>(call: fn() -> T fails E) -> Outcome<T, E> {
  :replied(call() catch failure { return :refused(failure) })
}

// ## Queries

pub fn pay_sheet_keeps_it(
  edit db: State,
  user: User,
  secret: Secret,
  now: Now,
  shearer_id: Text?,
  week_of: time.Date?,
) -> ProofOnly<Bool> fails nothing {
  claim result

  if may_know(db, user, secret) { return proof_only(true) }
  before = outcome(() => pay.sheet(user, db, now, shearer_id, week_of))
  was = copy db
  change(edit db, secret)
  after = outcome(() => pay.sheet(user, db, now, shearer_id, week_of))

  // These steps lead the prover through the sheet: it has the same days, and so the same lines.
  monday = pay.week_around(db, week_of, now).monday
  shorn = pay.days_in_week(db, monday)
  prove identical(shorn, pay.days_in_week(was, monday))
  if outcome(() => access.viewer(db, user)) is :replied(viewer)
      and outcome(() => access.payee(db, viewer, shearer_id)) is :replied(id) {
    their_days = shorn.filter(((_, day)) => day.stands.has(id))
    earlier = pay.visible_lines(was, viewer, id, their_days)
    later = pay.visible_lines(db, viewer, id, their_days)
    prove identical(earlier, later)
  }

  proof_only(identical(before, after))
}

pub fn me_keeps_it(edit db: State, user: User, secret: Secret) -> ProofOnly<Bool> fails nothing {
  claim result

  if may_know(db, user, secret) { return proof_only(true) }
  before = outcome(() => account.me(user, db))
  change(edit db, secret)
  after = outcome(() => account.me(user, db))
  proof_only(identical(before, after))
}

pub fn days_keep_it(edit db: State, user: User, secret: Secret) -> ProofOnly<Bool> fails nothing {
  claim result

  if may_know(db, user, secret) { return proof_only(true) }
  before = outcome(() => days.list(user, db))
  change(edit db, secret)
  after = outcome(() => days.list(user, db))
  proof_only(identical(before, after))
}

pub fn tally_keeps_it(
  edit db: State,
  user: User,
  secret: Secret,
  now: Now,
  id: Text?,
) -> ProofOnly<Bool> fails nothing {
  claim result

  if may_know(db, user, secret) { return proof_only(true) }
  before = outcome(() => tally.of_day(user, db, now, id))
  change(edit db, secret)
  after = outcome(() => tally.of_day(user, db, now, id))
  proof_only(identical(before, after))
}

pub fn locked_out_keeps_it(
  edit db: State,
  user: User,
  secret: Secret,
  accounts: Members,
  day_id: Text,
) -> ProofOnly<Bool> fails nothing {
  claim result

  if may_know(db, user, secret) { return proof_only(true) }
  before = outcome(() => tally.locked_out_stands(user, db, accounts, day_id))
  change(edit db, secret)
  after = outcome(() => tally.locked_out_stands(user, db, accounts, day_id))
  proof_only(identical(before, after))
}

pub fn inbox_keeps_it(edit db: State, user: User, secret: Secret, now: Now) -> ProofOnly<Bool>
    fails nothing {
  claim result

  if may_know(db, user, secret) { return proof_only(true) }
  before = outcome(() => inbox.list(user, db, now))
  change(edit db, secret)
  after = outcome(() => inbox.list(user, db, now))
  proof_only(identical(before, after))
}

pub fn count_keeps_it(edit db: State, user: User, secret: Secret, now: Now) -> ProofOnly<Bool>
    fails nothing {
  claim result

  if may_know(db, user, secret) { return proof_only(true) }
  before = outcome(() => inbox.count(user, db, now))
  change(edit db, secret)
  after = outcome(() => inbox.count(user, db, now))
  proof_only(identical(before, after))
}

// ## Mutations
// Each gives the same reply in both states, and leaves them differing only in the secret.

// allow(lost-edit): These are dry runs.
pub fn claiming_keeps_it(
  db: State,
  user: User,
  tx: Tx,
  secret: Secret,
  day_id: Text,
  run: RunNumber,
  seen: Seen<Moment?>,
  workmate: Stand,
  sheep: Sheep,
  reason: Reason,
) -> ProofOnly<Bool> fails nothing {
  claim result

  if may_know(db, user, secret) { return proof_only(true) }
  var one = copy db, other = copy db, one_tx = copy tx, other_tx = copy tx
  change(edit other, secret)
  first = outcome(
    () => claims.make(user, edit one, edit one_tx, day_id, run, seen, workmate, sheep, reason)
  )
  second = outcome(
    () => claims.make(user, edit other, edit other_tx, day_id, run, seen, workmate, sheep, reason)
  )
  change(edit one, secret)
  proof_only(identical(first, second) and identical(one, other))
}

// allow(lost-edit): These are dry runs.
pub fn answering_keeps_it(
  db: State,
  user: User,
  tx: Tx,
  secret: Secret,
  id: ClaimId,
  move: Move,
  remark: Remark,
) -> ProofOnly<Bool> fails nothing {
  claim result

  if may_know(db, user, secret) { return proof_only(true) }
  var one = copy db, other = copy db, one_tx = copy tx, other_tx = copy tx
  change(edit other, secret)
  first = outcome(() => claims.answer(user, edit one, edit one_tx, id, move, remark))
  second = outcome(() => claims.answer(user, edit other, edit other_tx, id, move, remark))
  change(edit one, secret)
  proof_only(identical(first, second) and identical(one, other))
}

// allow(lost-edit): These are dry runs.
pub fn answering_a_recount_keeps_it(
  db: State,
  user: User,
  tx: Tx,
  secret: Secret,
  id: RecountId,
  move: RecountMove,
  remark: Remark,
) -> ProofOnly<Bool> fails nothing {
  claim result

  if may_know(db, user, secret) { return proof_only(true) }
  var one = copy db, other = copy db, one_tx = copy tx, other_tx = copy tx
  change(edit other, secret)
  first = outcome(() => recounts.answer(user, edit one, edit one_tx, id, move, remark))
  second = outcome(() => recounts.answer(user, edit other, edit other_tx, id, move, remark))
  change(edit one, secret)
  proof_only(identical(first, second) and identical(one, other))
}
