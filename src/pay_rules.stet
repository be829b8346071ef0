// What a shearer is owed, for the claims in pay.stet and earnings.stet. This says it over again
// from the saved rows, without calling the code that works it out. None of it runs.
import time
import server/private_rows
import ../share/shed { Dollars, RunNumber }
import ./day { Day }
import ./days { ListedDay }
import ./pay { PayLine, Wage }
import ./state { State }
import ./totals

// There's one line for each day of the week on which they had a stand, and no other.
pub spec fn is_weeks_pay(db: State, shearer_id: Str, monday: time.Date, lines: [PayLine]) -> Bool {
  every line in lines {
    is_days_pay(db, shearer_id, line)
      and db.days.row(line.day_id) is some(day)
      and is_due(db, day, monday)
  }
    and lines.all_distinct(line => line.day_id)
    and every day_id: Text {
      if db.days.row(day_id) is some(day)
          and day.stands.has(shearer_id)
          and is_due(db, day, monday) {
        any line in lines { line.day_id == day_id }
      }
    }
}

// Everyone who had a stand that week has one row, which adds up their days.
pub spec fn is_weeks_wages(db: State, monday: time.Date, rows: [Wage]) -> Bool {
  every row in rows { is_wage(db, monday, row) }
    and rows.all_distinct(row => row.shearer_id)
    and every id: Text {
      if db.shearers.has(id) and has_worked(db, id, monday) {
        any row in rows { row.shearer_id == id }
      }
    }
}

pub spec fn is_wage(db: State, monday: time.Date, row: Wage) -> Bool {
  row.name.raw == db.shearers.row(row.shearer_id)?.name and any lines: List<PayLine> {
    is_weeks_pay(db, row.shearer_id, monday, lines) and adds_up(lines, row)
  }
}

pub spec fn adds_up(lines: [PayLine], row: Wage) -> Bool {
  row.sheep == lines.sum(it => it.sheep)
    and row.pay == lines.sum(it => it.pay)
    and row.days == lines.size
    and row.is_final == lines.all(it => it.is_final)
}

pub spec fn has_worked(db: State, shearer_id: Str, monday: time.Date) -> Bool {
  any day_id: Text {
    db.days.row(day_id) is some(day) and day.stands.has(shearer_id) and is_due(db, day, monday)
  }
}

// These are the week's days, each of them once.
pub spec fn is_week(db: State, monday: time.Date, days: [(Text, Day)]) -> Bool {
  every (id, day) in days { db.days.row(id) == day and is_due(db, day, monday) }
    and days.all_distinct(entry => entry.0)
    and every id: Text {
      if db.days.row(id) is some(day) and is_due(db, day, monday) {
        any entry in days { entry.0 == id }
      }
    }
}

// Whether that week pays for a day.
pub spec fn is_due(db: State, day: Day, monday: time.Date) -> Bool {
  day.date.monday() == monday and is_paid(db, day)
}

pub spec fn is_paid(db: State, day: Day) -> Bool { not day.is_sample or not has_real_day(db) }

pub spec fn has_real_day(db: State) -> Bool {
  any id: Text { db.days.row(id)?.is_sample == false }
}

// Their count times their rate.
pub spec fn is_days_pay(db: State, shearer_id: Str, line: PayLine) -> Bool {
  db.days.row(line.day_id) is some(day)
    and day.stands.find(shearer_id) is some(stand)
    and (line.date, line.flock) == (day.date, day.flock)
    and line.is_final == day.is_signed_off
    and line.sheep == totals.shorn(db, line.day_id, stand)
    and line.rate.units == cents_a_head(db, shearer_id, line.day_id, day)
    and line.pay.units == line.rate.units * line.sheep
}

// Every day is listed once, with its date and its figure.
pub spec fn has_every_figure(db: State, listed: [ListedDay]) -> Bool {
  every day in listed {
    db.days.row(day.id)?.date == day.date and is_days_figure(db, day.id, day.earned)
  }
    and listed.all_distinct(day => day.id)
    and every id: Text {
      not db.days.has(id) or any day in listed { day.id == id }
    }
}

// A day's figure is the sum of what its stands are paid for it. It has none unless its pay counts.
pub spec fn is_days_figure(db: State, day_id: Str, figure: Dollars?) -> Bool {
  db.days.row(day_id) is some(day)
    and if is_paid(db, day) {
      figure?.units == day.stands.sum(id => cents_owed(db, id, day_id))
    } else {
      figure is none
    }
}

// Likewise, but with an amount for each stand.
pub spec fn is_pay_by_stand(db: State, day_id: Str, pay: List<Dollars>?) -> Bool {
  db.days.row(day_id) is some(day)
    and if is_paid(db, day) {
      pay is some(amounts) and amounts.size == day.stands.size and every stand, amount in amounts {
        amount.units == cents_owed(db, day.stands[stand], day_id)
      }
    } else {
      pay is none
    }
}

pub spec fn cents_owed(db: State, shearer_id: Str, day_id: Str) -> Int {
  day = db.days.row(day_id) else return 0
  stand = day.stands.find(shearer_id) else return 0
  (cents_a_head(db, shearer_id, day_id, day) else 0) * totals.shorn(db, day_id, stand)
}

// A day that's signed off is paid at the rates that were saved with it, and any other at today's.
spec fn cents_a_head(db: State, shearer_id: Str, day_id: Str, day: Day) -> Int? {
  stored = try if day.is_signed_off {
    db.final_rates.row((day_id, shearer_id))
  } else {
    db.rates.row(shearer_id)
  }

  rates = try stored.read(private_rows.read_as(stored.owner))
  match day.flock {
    :ewes => rates.ewes.units
    :hoggets => rates.hoggets.units
    :lambs => rates.lambs.units
  }
}

// A change leaves alone every row that a real, signed-off day's pay is worked out from.
pub spec fn keeps_final_rows(before: State, after: State) -> Bool {
  every id: Text {
    not is_final(before, id) or after.days.row(id) == before.days.row(id)
  }
    and every key: (Text, RunNumber) {
      not is_final(before, key.0) or identical(after.runs.row(key), before.runs.row(key))
    }
    and every key: (Text, Text) {
      not is_final(before, key.0)
        or identical(after.final_rates.row(key), before.final_rates.row(key))
    }
}

pub spec fn is_final(db: State, day_id: Str) -> Bool {
  db.days.row(day_id) is some(day) and day.is_signed_off and not day.is_sample
}
