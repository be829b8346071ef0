// A day's counts, added up over its runs.
import ../share/shed { run_numbers }
import ./dispute { Stand }
import ./run { Run }
import ./state { State }

// The runs that have been written up, in order.
pub fn runs_of(db: State, day_id: Str) -> List<Run> {
  run_numbers.filter_map(number => db.runs.get((day_id, number)))
}

pub fn for_shed(db: State, day_id: Str) -> Int {
  claim result == farmers_count(db, day_id)

  runs_of(db, day_id).sum(run => run.total())
}

pub fn for_stand(db: State, day_id: Str, stand: Stand) -> Int {
  claim result == shorn(db, day_id, stand)

  runs_of(db, day_id).sum(run => run.count(stand))
}

pub fn by_stand(db: State, day_id: Str) -> List<Int> {
  claim result.sum() == farmers_count(db, day_id)
  claim result.size == (db.days.row(day_id)?.stands.size else 0)
  claim every stand, total in result { total == shorn(db, day_id, stand) }

  var totals = List.filled(db.days.get(day_id)?.stands.size else 0, 0)
  runs = runs_of(db, day_id)
  for done, run in runs {
    invariant totals.size == (db.days.row(day_id)?.stands.size else 0)
    invariant totals.sum() == runs[..done].sum(it => it.total())
    invariant every stand, total in totals { total == runs[..done].sum(it => it.count(stand)) }

    add_run(edit totals, run)
  }

  totals
}

fn add_run(edit totals: List<Int>, run: Run) {
  claim totals.size == old totals.size and totals.sum() == (old totals).sum() + run.total()
  claim every stand, total in totals { total == (old totals)[stand] + run.count(stand) }

  counts = run.counts()
  for done, count in counts {
    invariant totals.size == old totals.size
      and totals.sum() == (old totals).sum() + counts[..done].sum()
    invariant every stand, total in totals {
      total == (old totals)[stand] + if stand < done { counts[stand] } else { 0 }
    }

    totals[done] += count
  }
}

// ## What the claims mean by a day's count

pub spec fn shorn(db: State, day_id: Str, stand: Stand) -> Int {
  [1, 2, 3, 4].sum(number => db.runs.row((day_id, number))?.count(stand) else 0)
}

pub spec fn farmers_count(db: State, day_id: Str) -> Int {
  [1, 2, 3, 4].sum(number => db.runs.row((day_id, number))?.total() else 0)
}
