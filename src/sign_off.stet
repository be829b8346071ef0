// Signing off a day, which makes its tally and its pay final.
import calls { Seen }
import server/backend { Staff }
import ../share/shed { Dollars }
import ./access
import ./day { Day }
import ./days
import ./earnings
import ./pay_rules
import ./state { State }
import ./totals
import ./valid

// What the contractor puts her name to. The sort of sheep decides the rate, and the date decides
// which week pays it.
pub data Summary {
  details: days.Details,
  totals: List<Int>,    // by stand
  pay: List<Dollars>?,  // by stand, and none if the day's pay doesn't count
}

export mutation sign(staff: Staff, edit db: State, day_id: Text, seen: Seen<Summary>) {
  // What becomes final is what she saw.
  spec shown = seen.value
  claim if succeeds {
    db.days.row(day_id) is some(signed)
      and signed.is_signed_off
      and (signed.date, signed.flock) == (shown.details.date, shown.details.flock)
      and signed.stands.size == shown.totals.size
      and every stand, total in shown.totals { total == totals.shorn(db, day_id, stand) }
  }

  claim if succeeds and valid.is_valid(old db) { pay_rules.is_pay_by_stand(db, day_id, shown.pay) }

  day = access.open_day(db, day_id)
  if not db.has_counts(day_id) { fail calls.invalid("This day has no counts to sign off.") }
  if db.has_open_dispute(day_id) {
    fail calls.invalid("This day has an open claim, which has to be settled first.")
  }

  if db.has_open_recount(day_id) {
    fail calls.invalid("This day has an open recount, which has to be settled first.")
  }

  seen.check_unchanged(Summary {
    details: days.details_of(day),
    totals: totals.by_stand(db, day_id),
    pay: earnings.by_stand(db, access.as_contractor(staff), day_id, day),
  })

  db.fix_rates(day_id, day.stands)
  db.days.put(day_id, Day { ..day, is_signed_off: true })
}
