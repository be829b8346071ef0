// Signing off a day, which makes its tally and its pay final.
import calls { Seen }
import server/backend { Staff }
import ./access
import ./day { Day }
import ./state { State }
import ./totals

// `seen` is each stand's count for the day, as the contractor saw it.
export mutation sign(_: Staff, edit db: State, day_id: Text, seen: Seen<List<Int>>) {
  day = access.open_day(db, day_id)
  if db.runs.count_under(day_id) == 0 { fail calls.invalid("This day has no counts to sign off.") }
  if db.has_open_dispute(day_id) {
    fail calls.invalid("This day has an open claim, which has to be settled first.")
  }

  seen.check_unchanged(totals.by_stand(db, day_id))
  db.fix_rates(day_id, day.stands)
  db.days.put(day_id, Day { ..day, is_signed_off: true })
}
