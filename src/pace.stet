// A shearer's usual pace, which is drawn behind their count so that an odd run stands out.
import ./day { Day }
import ./state { State }

const runs_remembered = 20

// How many they usually shear in a run, going by earlier days on the same sort of sheep. It's none
// if there haven't been any.
pub fn usual(db: State, shearer_id: Str, day: Day) -> Int? {
  var counts = List<Int>()
  their_days = db.days.all_by(it => it.shearer).under(shearer_id).before((shearer_id, day.date))
  for row in their_days.reversed() {
    earlier = row.value()
    if earlier.flock != day.flock or (earlier.is_sample and not day.is_sample) { continue }
    stand = earlier.stands.find(shearer_id) else panic("the index only has their days")
    for run in db.runs.all().under(row.key()).reversed().values() {
      // A count of nothing means that they were away, and says nothing of their pace.
      if run.count(stand) > 0 { counts.push(run.count(stand)) }
      if counts.size == runs_remembered { return middle(counts) }
    }
  }

  middle(counts)
}

// Unlike an average, this isn't dragged down by the short run at the end of a flock.
fn middle(counts: [Int]) -> Int? {
  if counts.is_empty() { return none }
  sorted = counts.sorted()
  (sorted[(sorted.size - 1) / 2] + sorted[sorted.size / 2]).ceil_div(2)
}

expect middle([]) is none and middle([50, 3, 48]) == 48 and middle([40, 45, 2, 90]) == 43
