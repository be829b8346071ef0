// What each shearer has earned, a week at a time. A shearer can only get their own, since the rates
// come from access.stet.
import calls
import fields
import time
import server/backend { Now, Staff, User }
import ../share/names { Name }
import ../share/shed { Dollars, Flock }
import ./access { Viewer }
import ./day { Day }
import ./earnings
import ./pay_rules
import ./state { State }
import ./totals
import ./valid

// `earlier` and `later` are days in the nearest weeks that had any shearing.
pub data Week { monday: time.Date, earlier: time.Date?, later: time.Date? }

// A number of sheep that open claims and recounts would move, and how many of those are recounts'.
pub data AtStake { sheep: Int, by_recounts: Int }

// `gaining` and `losing` are what those would give them and take from them.
pub data PayLine {
  key day_id: Text,
  date: time.Date,
  farm: Name,
  flock: Flock,
  sheep: Int,
  rate: Dollars,
  pay: Dollars,
  gaining: AtStake,
  losing: AtStake,
  is_final: Bool,
}

pub PayLine is fields.Fields

pub data PaySheet { name: Name, week: Week, lines: List<PayLine> }

// With no `shearer_id` it's the user's own, and with no `week_of` it's the latest week.
export query sheet(
  user: User,
  db: State,
  now: Now,
  shearer_id: Text?,
  week_of: time.Date?,
) -> PaySheet {
  claim if succeeds { access.is_let_in(db, user) }
  claim if succeeds and week_of is some(date) { result.week.monday == date.monday() }
  claim if succeeds {
    (if shearer_id is none { db.sign_ins.row(user.id) } else { shearer_id }) is some(payee)
      and result.name.raw == db.shearers.row(payee)?.name
      and pay_rules.is_weeks_pay(db, payee, result.week.monday, result.lines)
  }

  // Invented sheep are never paid once there are real ones.
  claim if succeeds and pay_rules.has_real_day(db) {
    every line in result.lines { db.days.row(line.day_id)?.is_sample == false }
  }

  // Keeping pay private never keeps a shearer from their own.
  claim if valid.is_valid(db)
      and db.sign_ins.row(user.id) is some(own)
      and (shearer_id is none or shearer_id == own) {
    succeeds
  }

  viewer = access.viewer(db, user)
  id = access.payee(db, viewer, shearer_id)
  week = week_around(db, week_of, now)
  days = days_in_week(db, week.monday)
  PaySheet { name: db.shearer_name(id), week, lines: lines(db, viewer, id, days) }
}

pub data Wage {
  key shearer_id: Text,
  name: Name,
  days: Int,
  sheep: Int,
  pay: Dollars,
  is_final: Bool,
}

pub data Wages { week: Week, rows: List<Wage> }

pub Wage is fields.Fields

// Everyone who had a stand in that week.
export query wages(staff: Staff, db: State, now: Now, week_of: time.Date?) -> Wages {
  claim if succeeds and week_of is some(date) { result.week.monday == date.monday() }
  claim if succeeds {
    pay_rules.is_weeks_wages(db, result.week.monday, result.rows)
  }

  (viewer, week) = (access.as_contractor(staff), week_around(db, week_of, now))
  shorn = days_in_week(db, week.monday)
  rows =
    db.shearers.all().keys().map(shearer_id => wage(db, viewer, shearer_id, week.monday, shorn))
  Wages { week, rows: rows.filter(row => row.days > 0) }
}

fn wage(
  db: State,
  viewer: Viewer,
  shearer_id: Str,
  monday: time.Date,
  days: [(Text, Day)],
) -> Wage {
  proved require pay_rules.is_week(db, monday, days)
  claim if succeeds {
    result.shearer_id == shearer_id and pay_rules.is_wage(db, monday, result)
  }

  claim if succeeds and pay_rules.has_worked(db, shearer_id, monday) { result.days > 0 }

  worked = lines(db, viewer, shearer_id, days)
  row = Wage {
    shearer_id,
    name: db.shearer_name(shearer_id),
    days: worked.size,
    sheep: worked.sum(it => it.sheep),
    pay: worked.sum(it => it.pay),
    is_final: worked.all(it => it.is_final),
  }

  prove pay_rules.is_weeks_pay(db, shearer_id, monday, worked) and pay_rules.adds_up(worked, row)
  row
}

// These are in order of date, each with its id.
pub fn days_in_week(db: State, monday: time.Date) -> List<(Text, Day)> {
  claim pay_rules.is_week(db, monday, result)

  days = paid_days(db).filter(((_, day)) => day.date.monday() == monday)
  prove pay_rules.is_week(db, monday, days)
  days.sorted_by(((_, day)) => day.date)
}

fn paid_days(db: State) -> List<(Text, Day)> {
  claim result.all_distinct(entry => entry.0)
  claim every (id, day) in result { db.days.row(id) == day and pay_rules.is_paid(db, day) }
  claim every id: Text {
    if db.days.row(id) is some(day) and pay_rules.is_paid(db, day) {
      any entry in result { entry.0 == id and entry.1 == day }
    }
  }

  every_day = db.days.all().to_list()
  prove every id: Text {
    if db.days.row(id) is some(day) {
      any entry in every_day { entry.0 == id and entry.1 == day }
    }
  }

  every_day.filter(((_, day)) => earnings.is_paid(db, day))
}

fn lines(db: State, viewer: Viewer, shearer_id: Str, days: [(Text, Day)]) -> List<PayLine> {
  claim every monday: time.Date {
    if succeeds and pay_rules.is_week(db, monday, days) {
      pay_rules.is_weeks_pay(db, shearer_id, monday, result)
    }
  }

  claim if valid.is_valid(db)
      and viewer.shearer_id == shearer_id
      and days.all(((id, day)) => db.days.row(id) == day) {
    succeeds
  }

  their_days = days.filter(((_, day)) => day.stands.has(shearer_id))
  visible_lines(db, viewer, shearer_id, their_days)
    .map(it => it else fail calls.forbidden(access.not_your_pay))
}

// A line is none if its rate isn't the viewer's to see. This doesn't refuse, since the proof in
// privacy.stet can't follow a failure out of the `map` that reads the rates.
pub fn visible_lines(
  db: State,
  viewer: Viewer,
  shearer_id: Str,
  days: [(Text, Day)],
) -> List<PayLine?> {
  days.map(((day_id, day)) => line(db, viewer, shearer_id, day_id, day))
}

fn line(db: State, viewer: Viewer, shearer_id: Str, day_id: Str, day: Day) -> PayLine? {
  claim if valid.is_valid(db) and db.days.row(day_id) == day and viewer.shearer_id == shearer_id {
    result is not none
  }

  claim if result is some(paid) and db.days.row(day_id) == day {
    paid.day_id == day_id and pay_rules.is_days_pay(db, shearer_id, paid)
  }

  stand = day.stands.find(shearer_id) else panic("these are the days that they had a stand")
  (sheep, runs) = (totals.for_stand(db, day_id, stand), totals.runs_of(db, day_id))
  paid = try earnings.for_stand(db, viewer, shearer_id, day_id, day.flock, sheep)
  PayLine {
    day_id,
    date: day.date,
    farm: Name(day.farm),
    flock: day.flock,
    sheep,
    rate: paid.rate,
    pay: paid.amount,
    gaining: AtStake {
      sheep: runs.sum(run => run.gaining(stand)),
      by_recounts: runs.sum(run => run.gaining_by_recount(stand)),
    },
    losing: AtStake {
      sheep: runs.sum(run => run.losing(stand)),
      by_recounts: runs.sum(run => run.losing_by_recount(stand)),
    },
    is_final: day.is_signed_off,
  }
}

pub fn week_around(db: State, date: time.Date?, now: Moment) -> Week {
  dates = paid_days(db).map(((_, day)) => day.date).sorted()
  chosen = date else (dates.last() else time.date(now))
  monday = chosen.monday()
  Week {
    monday,
    earlier: dates.last_where(it => it < monday),
    later: dates.first_where(it => it.monday() > monday),
  }
}
