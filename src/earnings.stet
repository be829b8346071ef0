// What a day has earned the gang. Only a contractor gets it. A shearer sees every count, so they
// could work out a workmate's rate from the figure, or from how it moves when sheep do.
import ../share/shed { Dollars }
import ./access { Viewer }
import ./day { Day }
import ./pay_rules
import ./state { State }
import ./totals
import ./valid

// Returns none for a shearer, and for a sample day whose pay no longer counts.
pub fn of_day(db: State, viewer: Viewer, day_id: Str, day: Day) -> Dollars? {
  claim viewer.is_contractor or result is none
  claim if viewer.is_contractor and valid.is_valid(db) and db.days.row(day_id) == day {
    pay_rules.is_days_figure(db, day_id, result)
  }

  (try by_stand(db, viewer, day_id, day)).sum()
}

// What each stand is paid for the day. It's none just when the figure is.
pub fn by_stand(db: State, viewer: Viewer, day_id: Str, day: Day) -> List<Dollars>? {
  claim viewer.is_contractor or result is none
  claim if viewer.is_contractor and valid.is_valid(db) and db.days.row(day_id) == day {
    pay_rules.is_pay_by_stand(db, day_id, result)
  }

  if not viewer.is_contractor or (day.is_sample and db.has_real_day()) { return none }

  var pay = List<Dollars>()
  for stand, sheep in totals.by_stand(db, day_id) {
    invariant pay.size == stand
    invariant if valid.is_valid(db) and db.days.row(day_id) == day {
      every done, amount in pay {
        amount.units == pay_rules.cents_owed(db, day.stands[done], day_id)
      }
    }

    rates =
      access.rates_on(db, viewer, day.stands[stand], day_id) else panic("every stand has a rate")
    pay.push(rates.for_flock(day.flock) * sheep)
  }

  pay
}
