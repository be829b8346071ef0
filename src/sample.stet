// Loading the sample gang, and clearing it away. Its days are marked as samples, and only such a
// day may come or go with its claims already in it.
import calls
import time
import server/backend { Staff, Tx }
import server/private_rows { Private }
import ../share/shed { RunNumber, run_numbers }
import ./day { Day }
import ./sample_days { Hand, SampleDay }
import ./state { Rates, Shearer, State }
import ./valid

// `today` is the date where the contractor is.
export mutation load(_: Staff, edit db: State, edit tx: Tx, today: time.Date) {
  if db.shearers.size() > 0
      or db.days.size() > 0
      or db.runs.size() > 0
      or db.final_rates.size() > 0 {
    fail calls.invalid("The sample can only be loaded before you've added a gang of your own.")
  }

  if time.days_between(time.date(tx.now), today).abs() > 1 {
    fail calls.invalid("This device's date seems to be wrong.")
  }

  var stands = List<Text>()
  for hand in Hand.all {
    invariant is_gang(db, stands) and (not valid.is_valid(old db) or valid.is_valid(db))

    stands.push(add_shearer(edit db, edit tx, hand))
  }

  for sample in sample_days.week_up_to(today, tx.now) {
    invariant is_all_sample(db) and is_gang(db, stands)
    invariant if valid.is_valid(old db) { valid.is_valid(db) }

    add_day(edit db, tx.new_id(), stands, sample)
  }
}

fn add_shearer(edit db: State, edit tx: Tx, hand: Hand) -> Text {
  id = tx.new_id()
  rates = Rates { ewes: hand.ewe_rate, hoggets: hand.ewe_rate - 0.10, lambs: hand.ewe_rate - 0.25 }
  db.shearers.insert(id, Shearer { name: hand.shown, is_sample: true })
  db.rates.insert(id, Private(id, rates))
  id
}

fn add_day(edit db: State, id: Str, stands: [Text], sample: SampleDay) {
  proved require is_all_sample(db) and is_gang(db, stands)
  claim is_all_sample(db) and is_gang(db, stands)
  claim if valid.is_valid(old db) { valid.is_valid(db) }

  SampleDay { date, farm, flock, runs, is_signed_off } = sample
  day = Day { date, farm, flock, stands, is_sample: true }
  db.days.insert(id, day)
  for number in run_numbers {
    invariant is_all_sample(db)

    run = runs.get(number - 1) else continue
    if run.written.size != stands.size { panic("each of the sample's runs has the whole gang") }
    db.runs.insert((id, number), run)
  }

  if is_signed_off {
    if db.has_open_dispute(id) { panic("the sample's earlier days have no claims") }
    if db.has_open_recount(id) { panic("the sample comes with no recounts") }
    db.fix_rates(id, stands)
    db.days.put(id, Day { ..day, is_signed_off })
  }
}

// A sample shearer stays if they've since been given a stand on a real day.
export mutation clear(_: Staff, edit db: State, edit tx: Tx) {
  remove_days(edit db)
  for id in db.shearers.all().keys() {
    invariant if valid.is_valid(old db) { valid.is_valid(db) }

    is_unused = not db.has_had_stand(id)
    if db.shearers.get(id)?.is_sample == true and is_unused { remove_shearer(edit db, tx, id) }
  }
}

fn remove_days(edit db: State) {
  claim has_only_lost_samples(old db, db)
  claim if valid.is_valid(old db) { valid.is_valid(db) }

  for id in db.days.all().keys() {
    invariant has_only_lost_samples(old db, db)

    if db.days.get(id)?.is_sample != true { continue }
    _ = db.runs.remove_range(:under(id))
    _ = db.rubbed_out.remove_range(:under(id))
    _ = db.final_rates.remove_range(:under(id))
    db.days.remove(id)
  }
}

fn remove_shearer(edit db: State, tx: Tx, id: Str) {
  if db.account_of(id) is some(account_id) {
    if account_id == tx.user_id { return }  // Nobody changes who they sign in as.
    db.end_sign_in(account_id)
  }

  db.rates.remove(id)
  db.shearers.remove(id)
}

// ## What the proofs of `State.rules` need to know

spec fn is_all_sample(db: State) -> Bool {
  every id: Text {
    if db.days.row(id) is some(day) {
      day.is_sample
        and is_gang(db, day.stands)
        and (not day.is_signed_off
          or (not db.has_open_dispute(id)
            and not db.has_open_recount(id)
            and has_todays_rates(db, id, day)))
    }
  }
    and every key: (Text, Text) { not db.final_rates.has(key) or db.is_signed_off(key.0) }
    and every key: (Text, RunNumber) {
      if db.runs.row(key) is some(run) {
        db.days.row(key.0) is some(day) and run.written.size <= day.stands.size
      }
    }
}

spec fn is_gang(db: State, stands: [Text]) -> Bool {
  valid.has_one_stand_each(stands) and every id in stands { db.shearers.row(id)?.is_sample == true }
}

spec fn has_todays_rates(db: State, day_id: Str, day: Day) -> Bool {
  every id in day.stands {
    db.rates.has(id) and db.final_rates.row((day_id, id)) == db.rates.row(id)
  }
}

spec fn has_only_lost_samples(before: State, after: State) -> Bool {
  every id: Text {
    is_lost(before, after, id) or after.days.row(id) == before.days.row(id)
  }
    and every key: (Text, RunNumber) {
      after.runs.row(key) == if is_lost(before, after, key.0) { none } else { before.runs.row(key) }
    }
    and every key: (Text, Int) {
      after.rubbed_out.row(key)
        == if is_lost(before, after, key.0) { none } else { before.rubbed_out.row(key) }
    }
    and every key: (Text, Text) {
      after.final_rates.row(key)
        == if is_lost(before, after, key.0) { none } else { before.final_rates.row(key) }
    }
    and identical(after.shearers, before.shearers)
    and identical(after.rates, before.rates)
}

spec fn is_lost(before: State, after: State, id: Str) -> Bool {
  before.days.row(id)?.is_sample == true and after.days.row(id) is none
}
