// What each shearer has earned, a week at a time. A shearer can only get their own, since the rates
// come from access.stet.
import calls
import fields
import time
import server/backend { Now, Staff, User }
import ../share/shed { Dollars, Flock }
import ./access { Viewer }
import ./day { Day }
import ./state { State }
import ./totals

// `earlier` and `later` are days in the nearest weeks that had any shearing.
pub data Week { monday: time.Date, earlier: time.Date?, later: time.Date? }

// `gaining` and `losing` are the sheep that open claims would give them and take from them.
pub data PayLine {
  key day_id: Text,
  date: time.Date,
  farm: Text,
  flock: Flock,
  sheep: Int,
  rate: Dollars,
  pay: Dollars,
  gaining: Int,
  losing: Int,
  is_final: Bool,
}

pub PayLine is fields.Fields

pub data PaySheet { name: Text, week: Week, lines: List<PayLine> }

// With no `shearer_id` it's the user's own, and with no `week_of` it's the latest week.
export query sheet(
  user: User,
  db: State,
  now: Now,
  shearer_id: Text?,
  week_of: time.Date?,
) -> PaySheet {
  viewer = access.viewer(db, user)
  id = access.payee(db, viewer, shearer_id)
  week = week_around(db, week_of, now)
  PaySheet { name: db.shearer_name(id), week, lines: lines(db, viewer, id, week.monday) }
}

pub data Wage {
  key shearer_id: Text,
  name: Text,
  days: Int,
  sheep: Int,
  pay: Dollars,
  is_final: Bool,
}

pub data Wages { week: Week, rows: List<Wage> }

pub Wage is fields.Fields

// Everyone who had a stand in that week.
export query wages(staff: Staff, db: State, now: Now, week_of: time.Date?) -> Wages {
  (viewer, week) = (access.as_contractor(staff), week_around(db, week_of, now))
  rows = db.shearers.all().keys().filter_map(shearer_id => {
    worked = lines(db, viewer, shearer_id, week.monday)
    if worked.is_empty() { return none }
    Wage {
      shearer_id,
      name: db.shearer_name(shearer_id),
      days: worked.size,
      sheep: worked.sum(it => it.sheep),
      pay: worked.sum(it => it.pay),
      is_final: worked.all(it => it.is_final),
    }
  })

  Wages { week, rows }
}

fn lines(db: State, viewer: Viewer, shearer_id: Str, monday: time.Date) -> List<PayLine> {
  their_days = db.days.all_by(it => it.shearer).from((shearer_id, monday))
  var found = List<PayLine>()
  for row in their_days.through((shearer_id, sunday_after(monday))) {
    found.push(line(db, viewer, shearer_id, row.key(), row.value()))
  }

  found
}

fn line(db: State, viewer: Viewer, shearer_id: Str, day_id: Str, day: Day) -> PayLine {
  stand = day.stands.find(shearer_id) else panic("the index only has their days")
  (sheep, runs) = (totals.for_stand(db, day_id, stand), totals.runs_of(db, day_id))
  rate = access.rates_on(db, viewer, shearer_id, day_id).for_flock(day.flock)
  PayLine {
    day_id,
    date: day.date,
    farm: day.farm,
    flock: day.flock,
    sheep,
    rate,
    pay: rate * sheep,
    gaining: runs.sum(run => run.gaining(stand)),
    losing: runs.sum(run => run.losing(stand)),
    is_final: day.is_signed_off,
  }
}

fn week_around(db: State, date: time.Date?, now: Moment) -> Week {
  dates = db.days.all_by(it => it.date).map(row => row.value().date)
  chosen = date else (dates.last() else time.date(now))
  monday = chosen.monday()
  Week {
    monday,
    earlier: dates.last_where(it => it < monday),
    later: dates.first_where(it => it > sunday_after(monday)),
  }
}

fn sunday_after(monday: time.Date) -> time.Date {
  monday.plus_days(6) else fail calls.not_found("The calendar ends before that week does.")
}
