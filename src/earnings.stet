// What a day pays: each stand, and the gang as a whole. The pay sheets and the wages are built on
// the first. Only a contractor gets the second. A shearer sees every count, so they could work out
// a workmate's rate from the figure, or from how it moves when sheep do.
import ../share/shed { Dollars, Flock, Rate, days_figure }
import ./access { Viewer }
import ./day { Day }
import ./pay_rules
import ./state { State }
import ./totals
import ./valid

// The sample has pay to look at, but only until there are real sheep for it to be mixed up with.
pub fn is_paid(db: State, day: Day) -> Bool {
  claim result == pay_rules.is_paid(db, day)

  not (day.is_sample and db.has_real_day())
}

pub data StandPay { rate: Rate, amount: Dollars }

// What a shearer is paid for these sheep on this day. It's none if that isn't the viewer's to see.
pub fn for_stand(
  db: State,
  viewer: Viewer,
  shearer_id: Str,
  day_id: Str,
  flock: Flock,
  sheep: Int,
) -> StandPay? {
  rate = (try access.rates_on(db, viewer, shearer_id, day_id)).for_flock(flock)
  StandPay { rate, amount: rate * sheep }
}

// Returns none for a shearer, and for a sample day whose pay no longer counts.
pub fn of_day(db: State, viewer: Viewer, day_id: Str, day: Day) -> Dollars? {
  claim viewer.is_contractor or result is none
  claim if viewer.is_contractor and valid.is_valid(db) and db.days.row(day_id) == day {
    pay_rules.is_days_figure(db, day_id, result)
  }

  days_figure(by_stand(db, viewer, day_id, day))
}

// What each stand is paid for the day. It's none just when the figure is.
pub fn by_stand(db: State, viewer: Viewer, day_id: Str, day: Day) -> List<Dollars>? {
  claim viewer.is_contractor or result is none
  claim if viewer.is_contractor and valid.is_valid(db) and db.days.row(day_id) == day {
    pay_rules.is_pay_by_stand(db, day_id, result)
  }

  if not viewer.is_contractor or not is_paid(db, day) { return none }

  var pay = List<Dollars>()
  for stand, sheep in totals.by_stand(db, day_id) {
    invariant pay.size == stand
    invariant if valid.is_valid(db) and db.days.row(day_id) == day {
      every done, amount in pay {
        amount.units == pay_rules.cents_owed(db, day.stands[done], day_id)
      }
    }

    paid = for_stand(db, viewer, day.stands[stand], day_id, day.flock, sheep)
    pay.push(paid?.amount else panic("every stand has a rate"))
  }

  pay
}
