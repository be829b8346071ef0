// Proves the two rules about what the days have earned. They start from what the list of days, the
// tally and the wages each claim of their replies. None of it runs.
import time
import ../share/shed { Dollars }
import ./days { ListedDay }
import ./pay { Wage }
import ./pay_rules { cents_owed }
import ./state { State }
import ./totals
import ./valid

// `State.rules` has the first requirement proved of every change.
pub proof fn signed_figure_stays(before: State, after: State, day_id: Text, figure: Dollars?) {
  require pay_rules.keeps_final_rows(before, after)
  require pay_rules.is_final(before, day_id) and pay_rules.is_days_figure(before, day_id, figure)
  claim pay_rules.is_final(after, day_id) and pay_rules.is_days_figure(after, day_id, figure)

  prove every stand: Size {
    totals.shorn(after, day_id, stand) == totals.shorn(before, day_id, stand)
  }

  prove every id: Text {
    cents_owed(after, id, day_id) == cents_owed(before, id, day_id)
  }
}

pub proof fn week_adds_up(db: State, monday: time.Date, listed: [ListedDay], wages: [Wage]) {
  require valid.is_valid(db)
  require pay_rules.has_every_figure(db, listed) and pay_rules.is_weeks_wages(db, monday, wages)

  spec week = listed.filter(day => day.date.monday() == monday and day.earned is not none)
  claim week.sum(day => day.earned?.units else 0) == wages.sum(wage => wage.pay.units)

  prove every day in week {
    (day.earned?.units else 0) == wages.sum(wage => cents_owed(db, wage.shearer_id, day.id))
  } by {
    figure_is_its_wages(db, monday, day.id, day.earned, wages)
  }

  prove every wage in wages {
    wage.pay.units == week.sum(day => cents_owed(db, wage.shearer_id, day.id))
  } by {
    wage_is_its_days(db, monday, wage, week)
  }

  sum_by_rows_or_columns(
    week,
    wages,
    (day, wage) => cents_owed(db, wage.shearer_id, day.id),
    day => day.earned?.units else 0,
    wage => wage.pay.units,
  )
}

proof fn figure_is_its_wages(
  db: State,
  monday: time.Date,
  day_id: Text,
  figure: Dollars?,
  wages: [Wage],
) {
  require valid.is_valid(db) and pay_rules.is_weeks_wages(db, monday, wages)
  require db.days.row(day_id) is some(day) and pay_rules.is_due(db, day, monday)
  require pay_rules.is_days_figure(db, day_id, figure)
  claim figure?.units == wages.sum(wage => cents_owed(db, wage.shearer_id, day_id))

  if db.days.row(day_id) is some(day) {
    same_sum(day.stands, id => id, wages, wage => wage.shearer_id, id => cents_owed(db, id, day_id))
  }
}

proof fn wage_is_its_days(db: State, monday: time.Date, wage: Wage, week: [ListedDay]) {
  require pay_rules.is_wage(db, monday, wage) and week.all_distinct(day => day.id)
  require every id: Text {
    (any day in week { day.id == id })
      == (db.days.row(id) is some(day) and pay_rules.is_due(db, day, monday))
  }

  claim wage.pay.units == week.sum(day => cents_owed(db, wage.shearer_id, day.id))

  prove every lines: List<pay.PayLine> {
    if pay_rules.is_weeks_pay(db, wage.shearer_id, monday, lines) {
      lines.sum(line => line.pay).units == week.sum(day => cents_owed(db, wage.shearer_id, day.id))
    }
  } by {
    same_sum(
      lines,
      line => line.day_id,
      week,
      day => day.id,
      id => cents_owed(db, wage.shearer_id, id),
    )
  }
}

// Two lists with no repeats have the same sum, if all that the longer one adds is worth nothing.
proof fn same_sum<A: Exact, B: Exact>(
  few: [A],
  few_id: fn(A) -> Text,
  many: [B],
  many_id: fn(B) -> Text,
  worth: fn(Text) -> Int,
) {
  require few.all_distinct(few_id) and many.all_distinct(many_id)
  require every a in few {
    any b in many { few_id(a) == many_id(b) }
  }

  require every b in many {
    worth(many_id(b)) == 0 or any a in few { few_id(a) == many_id(b) }
  }

  claim few.sum(a => worth(few_id(a))) == many.sum(b => worth(many_id(b)))

  sum_by_rows_or_columns(
    few,
    many,
    (a, b) => if few_id(a) == many_id(b) { worth(few_id(a)) } else { 0 },
    a => worth(few_id(a)),
    b => worth(many_id(b)),
  )
}
