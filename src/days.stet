// The days of shearing. The contractor starts each one, and says who is on which stand.
import calls { Edit, Seen }
import fields
import time
import server/backend { Staff, Tx, User }
import ../share/names { Name }
import ../share/shed { Dollars, Flock, max_stands, sample_is_closed }
import ./access { Viewer }
import ./day { Day, FarmName }
import ./earnings
import ./pay_rules
import ./roles
import ./state { Shearer, State }
import ./totals
import ./valid

// What the forms edit.
pub data Details { date: time.Date, farm: FarmName, flock: Flock }

pub data ListedDay {
  key id: Text,
  date: time.Date,
  farm: Name,
  flock: Flock,
  sheep: Int,
  earned: Dollars?,  // none for a shearer, or if the day's pay doesn't count
  open_claims: Int,
  open_recounts: Int,
  is_signed_off: Bool,
}

pub ListedDay is fields.Fields

pub fn details_of(day: Day) -> Details {
  Details { date: day.date, farm: day.farm, flock: day.flock }
}

// The newest day is first.
export query list(user: User, db: State) -> List<ListedDay> {
  claim if succeeds { access.is_let_in(db, user) }
  claim if succeeds and roles.is_contractor(user.role) and valid.is_valid(db) {
    pay_rules.has_every_figure(db, result)
  }

  viewer = access.viewer(db, user)
  newest_first(db).map(((id, day)) => listed(db, viewer, id, day))
}

// This sorts them itself, since a proof can't tell that the index by date has every day.
fn newest_first(db: State) -> List<(Text, Day)> {
  claim result.all_distinct(entry => entry.0)
  claim every (id, day) in result { db.days.row(id) == day }
  claim every id: Text {
    not db.days.has(id) or any entry in result { entry.0 == id }
  }

  db.days.all().to_list().sorted_by(((_, day)) => day.date).reversed()
}

fn listed(db: State, viewer: Viewer, id: Str, day: Day) -> ListedDay {
  claim result.id == id and result.date == day.date
  claim if viewer.is_contractor and valid.is_valid(db) and db.days.row(id) == day {
    pay_rules.is_days_figure(db, id, result.earned)
  }

  runs = totals.runs_of(db, id)
  ListedDay {
    id,
    date: day.date,
    farm: Name(day.farm),
    flock: day.flock,
    sheep: totals.for_shed(db, id),
    earned: earnings.of_day(db, viewer, id, day),
    open_claims: runs.sum(run => run.disputes.count(it => it.stage.is_open())),
    open_recounts: runs.count(run => run.has_open_recount()),
    is_signed_off: day.is_signed_off,
  }
}

pub data Choice { key id: Text, name: Name, is_on_board: Bool, is_sample: Bool }

// Who could be given a stand. The last day's shearers come first, on the stands that they had.
export query lineup(_: Staff, db: State) -> List<Choice> {
  last_day = db.days.all_by(it => it.date).reversed().limit(1).values()
  last_stands = last_day.first()?.stands else db.shearers.all().keys()
  var choices = List<Choice>()
  for row in db.shearers.all() {
    (id, Shearer { name, has_left, is_sample }) = (row.key(), row.value())
    if has_left { continue }
    choices.push(Choice { id, name: Name(name), is_on_board: last_stands.has(id), is_sample })
  }

  choices.sorted_by(choice => last_stands.find(choice.id) else last_stands.size)
}

export mutation start(
  _: Staff,
  edit db: State,
  edit tx: Tx,
  stands: List<Text>,
  details: Details,
) -> Text {
  check_date(details.date, tx.now)
  check_stands(db, stands)
  Details { date, farm, flock } = details
  id = tx.new_id()
  db.days.insert(id, Day { date, farm, flock, stands })
  id
}

export mutation update(
  _: Staff,
  edit db: State,
  edit tx: Tx,
  id: Text,
  change: Edit<Details>,
) -> Details {
  day = access.open_day(db, id)
  Details { date, farm, flock } = change.over(details_of(day))
  check_date(date, tx.now)
  db.days.put(id, Day { ..day, date, farm, flock })
  Details { date, farm, flock }
}

// For someone who arrives late. A stand is never taken away, since counts and claims refer to it.
export mutation add_stand(_: Staff, edit db: State, id: Text, shearer_id: Text) {
  var day = access.open_day(db, id)
  if day.is_sample and db.shearers.get(shearer_id)?.is_sample != true {
    fail calls.invalid(sample_is_closed)
  }

  day.stands.push(shearer_id)
  check_stands(db, day.stands)
  db.days.put(id, day)
}

export mutation remove(_: Staff, edit db: State, id: Text, seen: Seen<Details>) {
  seen.check_unchanged(details_of(access.open_day(db, id)))
  if db.has_counts(id) {
    fail calls.invalid("This day has counts, so it has to stay.")
  }

  db.days.remove(id)
}

// The server doesn't know where the shed is, so it allows for the clocks that are furthest ahead.
fn check_date(date: time.Date, now: Moment) {
  if date > time.date(now + 14h) {
    fail calls.invalid("That day hasn't come yet.", field: "date")
  }
}

fn check_stands(db: State, stands: [Text]) {
  if stands.is_empty() { fail calls.invalid("Put at least one shearer on a stand.") }
  if stands.size > max_stands {
    fail calls.invalid("A shed can have up to {max_stands} stands.")
  }

  for stand, id in stands {
    shearer = db.shearers.get(id) else fail calls.invalid("Choose shearers from the gang.")
    if stands[..stand].has(id) {
      fail calls.invalid("{Name(shearer.name)} already has a stand.")
    }
  }
}
