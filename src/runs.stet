// Writing up a run's counts, which is the contractor's job.
import calls { Seen }
import server/backend { Staff, Tx }
import ../share/shed { RunNumber }
import ./access
import ./run { HeadCount, RubbedOut, Run, time_to_rub_out }
import ./state { State }

pub type FarmerCount = Int where 0 <= it, "Enter the farmer's count."

// `counts` has one for each stand, in order.
export mutation write_up(
  _: Staff,
  edit db: State,
  edit tx: Tx,
  day_id: Text,
  number: RunNumber,
  counts: List<HeadCount>,
  farmer_count: FarmerCount,
) {
  claim if succeeds {
    db.runs.row((day_id, number)) is some(run)
      and run.written == counts
      and run.farmer_count == farmer_count
  }

  day = access.open_day(db, day_id)
  if db.runs.has((day_id, number)) {
    fail calls.invalid("Run {number} has already been written up.")
  }

  if counts.size != day.stands.size {
    fail calls.invalid("This day has {day.stands.size} stands, and each needs a count.")
  }

  db.runs.insert((day_id, number), Run.write_up(counts, farmer_count, tx.now))
}

// For a slip of the finger. `written_at` keeps a screen that's behind from rubbing out the run that
// has since replaced the one it shows.
export mutation rub_out(
  _: Staff,
  edit db: State,
  edit tx: Tx,
  day_id: Text,
  number: RunNumber,
  written_at: Seen<Moment>,
) {
  _ = access.open_day(db, day_id)
  run = access.run(db, day_id, number)
  written_at.check_unchanged(run.written_at)
  if not run.disputes.is_empty() {
    fail calls.invalid("Someone has claimed from this run, so it has to stay as it was written.")
  }

  if not run.recounts.is_empty() {
    fail calls.invalid("This run has had a recount, so it can't be rubbed out.")
  }

  if tx.now - run.written_at >= time_to_rub_out {
    fail calls.invalid(
      "A run can only be rubbed out for 15 minutes. Only a claim or a recount can change it now."
    )
  }

  db.runs.remove((day_id, number))
  db.rubbed_out.insert((day_id, db.rubbed_out.count_under(day_id)), RubbedOut {
    number,
    farmer_count: run.farmer_count,
    written: run.written,
    written_at: run.written_at,
    rubbed_out_at: tx.now,
  })
}
