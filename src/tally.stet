// A day's tally, which everyone who has been let in may see. Only a contractor's depends on
// anyone's pay.
import fields
import time
import server/backend { Now, User }
import server/members { Members }
import ../share/cards { ClaimCard, RecountCard, Shearer }
import ../share/names { Name }
import ../share/shed { Dollars, Flock, RunNumber, days_figure }
import ./access
import ./board { Board }
import ./dispute { Stand }
import ./earnings
import ./pay_rules
import ./roles
import ./run { HeadCount, RubbedOut, Run, time_to_rub_out }
import ./state { State, database }
import ./totals
import ./valid

// One stand in one run. `losing` and `gaining` are what open claims and recounts would take
// from it and give it.
pub data Cell { count: Int, written: Int, losing: Int, gaining: Int }

pub data TallyRun {
  key number: RunNumber,
  farmer_count: Int,  // as recounted
  farmer_written: Int,
  cells: List<Cell>,  // by stand, without any that was added after this run
  written_at: Moment,
  may_rub_out: Bool,
}

pub data RubbedOutRun {
  key id: Int,
  number: RunNumber,
  farmer_count: Int,
  written: List<HeadCount>,  // by stand, without any that was added after it
  written_at: Moment,
  rubbed_out_at: Moment,
}

pub RubbedOutRun is fields.Fields

pub data Tally {
  id: Text,
  date: time.Date,
  farm: Name,
  flock: Flock,
  is_signed_off: Bool,
  is_sample: Bool,
  shearers: List<Shearer>,
  totals: List<Int>,    // by stand
  pay: List<Dollars>?,  // by stand, and none for a shearer or if the day's pay doesn't count
  runs: List<TallyRun>,
  rubbed_out: List<RubbedOutRun>,  // in the order that they were written
  claims: List<ClaimCard>,
  recounts: List<RecountCard>,
  earlier_id: Text?,
  later_id: Text?,
  may_change: Bool,
  may_clear_sample: Bool,
}

// `id` is none for the latest day. The result is none if there are no days yet.
export query of_day(user: User, db: State, now: Now, id: Text?) -> Tally? {
  claim if succeeds { access.is_let_in(db, user) }
  claim if succeeds and result is some(tally) {
    (id is none or id == tally.id)
      and tally.totals.sum() == totals.farmers_count(db, tally.id)
      and every stand, total in tally.totals { total == totals.shorn(db, tally.id, stand) }
  }

  claim if succeeds and result is some(tally) and roles.is_contractor(user.role) {
    not valid.is_valid(db)
      or (pay_rules.is_days_figure(db, tally.id, days_figure(tally.pay))
        and pay_rules.is_pay_by_stand(db, tally.id, tally.pay))
  }

  // Every count that was written on the day is sent as it was written, rubbed out or not.
  claim if succeeds and result is some(tally) {
    has_every_run(db, tally.id, tally.runs) and has_all_rubbed_out(db, tally.id, tally.rubbed_out)
  }

  viewer = access.viewer(db, user)
  in_order = db.days.all_by(it => it.date).keys()
  day_id = id else try in_order.last()
  board = Board(db, user, day_id)
  place = in_order.find(day_id) else panic("every day has a date")
  may_change = viewer.is_contractor and not board.day.is_signed_off
  Tally {
    id: day_id,
    date: board.day.date,
    farm: Name(board.day.farm),
    flock: board.day.flock,
    is_signed_off: board.day.is_signed_off,
    is_sample: board.day.is_sample,
    shearers: board.shearers,
    totals: totals.by_stand(db, day_id),
    pay: earnings.by_stand(db, viewer, day_id, board.day),
    runs: board.runs.map((number, run) => shown_run(number, run, may_change, now)),
    rubbed_out: rubbed_out_of(db, day_id),
    claims: board.claim_cards(now),
    recounts: board.recount_cards(),
    earlier_id: if place > 0 { in_order[place - 1] } else { none },
    later_id: in_order.get(place + 1),
    may_change,
    may_clear_sample: viewer.is_contractor,
  }
}

fn shown_run(number: RunNumber, run: Run, may_change: Bool, now: Moment) -> TallyRun {
  claim result.farmer_count == run.total() and result.cells.sum(it => it.count) == run.total()
  claim every stand, cell in result.cells { cell.count == run.count(stand) }
  claim result.number == number and is_as_written(result, run)

  var cells = List<Cell>()
  for stand, count in run.counts() {
    written = run.written[stand]
    cells.push(Cell { count, written, losing: run.losing(stand), gaining: run.gaining(stand) })
  }

  is_untouched = run.disputes.is_empty() and run.recounts.is_empty()
  is_fresh = is_untouched and now - run.written_at < time_to_rub_out
  TallyRun {
    number,
    farmer_count: run.total(),
    farmer_written: run.farmer_count,
    cells,
    written_at: run.written_at,
    may_rub_out: may_change and is_fresh,
  }
}

fn rubbed_out_of(db: State, day_id: Str) -> List<RubbedOutRun> {
  claim has_all_rubbed_out(db, day_id, result)

  saved = db.rubbed_out.all().under(day_id).to_list()
  saved.map(((key, run)) => shown_rubbed_out(key.1, run)).sorted_by(run => run.written_at)
}

fn shown_rubbed_out(id: Int, run: RubbedOut) -> RubbedOutRun {
  RubbedOut { number, farmer_count, written, written_at, rubbed_out_at } = run
  RubbedOutRun { id, number, farmer_count, written, written_at, rubbed_out_at }
}

// The stands whose shearers have an account that they can't sign in with. It's apart from `of_day`,
// since a query that takes the State can't read the accounts.
export query locked_out(user: User, day_id: Text) -> List<Stand> {
  locked_out_stands(user, database.state(), database.members(), day_id)
}

pub fn locked_out_stands(user: User, db: State, accounts: Members, day_id: Str) -> List<Stand> {
  claim if succeeds { access.is_let_in(db, user) }

  var stands = List<Stand>()
  for stand, account_id in db.accounts_on(access.day(db, access.viewer(db, user), day_id)) {
    member = accounts.get(account_id else continue) else continue
    if member.disabled or member.invited { stands.push(stand) }
  }

  stands
}

// ## What the claims mean by being on show

spec fn has_every_run(db: State, day_id: Str, shown: [TallyRun]) -> Bool {
  every number: RunNumber {
    if db.runs.row((day_id, number)) is some(run) {
      any it in shown { it.number == number and is_as_written(it, run) }
    }
  }
}

spec fn is_as_written(shown: TallyRun, run: Run) -> Bool {
  shown.farmer_written == run.farmer_count
    and shown.cells.size == run.written.size
    and every stand, cell in shown.cells { cell.written == run.written[stand] }
}

spec fn has_all_rubbed_out(db: State, day_id: Str, shown: [RubbedOutRun]) -> Bool {
  every id: Int {
    if db.rubbed_out.row((day_id, id)) is some(run) {
      any it in shown {
        (it.id, it.number, it.farmer_count) == (id, run.number, run.farmer_count)
          and it.written == run.written
          and (it.written_at, it.rubbed_out_at) == (run.written_at, run.rubbed_out_at)
      }
    }
  }
}
