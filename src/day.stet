// A day's shearing at one farm, as it's saved. Its runs are in a table of their own.
import time
import server/store
import ../share/shed { Flock }

pub type FarmName = Text
  where not it.is_blank() and it.char_count() <= 60, "Name the farm, in up to 60 characters."

pub data Day {
  date: time.Date,
  farm: FarmName,
  flock: Flock,
  stands: List<Text>,  // the shearers' ids, in their order along the board
  is_signed_off: Bool = false,
  is_sample: Bool = false,
}

pub data DayIndexes { date: store.Index<time.Date>, shearer: store.Index<(Text, time.Date)> }

pub DayIndexes is store.Indexes<Text, Day> {
  fn add_keys(edit self, _id: Text, day: Day) {
    @date.add(day.date)
    for shearer_id in day.stands { @shearer.add((shearer_id, day.date)) }
  }
}
