// How the saved rows always agree with one another. Every mutation is proved to keep a state valid,
// and a new release tests the rows that it starts on, so other proofs can rest on this.
import ../share/shed { RunNumber }
import ./day { Day }
import ./state { State }

pub spec fn is_valid(db: State) -> Bool {
  has_owned_rates(db) and has_fitting_runs(db) and has_paid_stands(db) and has_known_sign_ins(db)
}

pub proof fn new_state_is_valid() { claim is_valid(State {}) }

// Each row of rates is owned by the shearer that it's kept under.
spec fn has_owned_rates(db: State) -> Bool {
  every id: Text {
    if db.rates.row(id) is some(rates) { rates.owner == id }
  }
    and every key: (Text, Text) {
      if db.final_rates.row(key) is some(rates) { rates.owner == key.1 }
    }
}

// Each count belongs to a stand on a saved day.
spec fn has_fitting_runs(db: State) -> Bool {
  every key: (Text, RunNumber) {
    if db.runs.row(key) is some(run) {
      db.days.row(key.0) is some(day) and run.written.size <= day.stands.size
    }
  }
}

// Each stand has a shearer of its own, and there's a rate to pay them at.
spec fn has_paid_stands(db: State) -> Bool {
  every id: Text { not db.shearers.has(id) or db.rates.has(id) } and every id: Text {
    if db.days.row(id) is some(day) { has_one_stand_each(day.stands) and can_pay(db, id, day) }
  }
}

// An account only gets in as someone in the gang, where the contractor can see it and shut it out.
spec fn has_known_sign_ins(db: State) -> Bool {
  every account_id: Text {
    if db.sign_ins.row(account_id) is some(shearer_id) { db.shearers.has(shearer_id) }
  }
}

pub fn has_one_stand_each(stands: [Text]) -> Bool {
  every later in 0..stands.size {
    every earlier in 0..later { stands[earlier] != stands[later] }
  }
}

fn can_pay(db: State, day_id: Str, day: Day) -> Bool {
  day.stands.all(
    id => db.shearers.has(id) and (not day.is_signed_off or db.final_rates.has((day_id, id)))
  )
}

// This reads every row, so it's only for a start.
pub fn rows_agree(db: State) -> Bool {
  claim if result { is_valid(db) }

  db.rates.all().to_list().all(((id, rates)) => rates.owner == id)
    and db.final_rates.all().to_list().all(((key, rates)) => rates.owner == key.1)
    and db.runs.all()
      .to_list()
      .all(((key, run)) => db.days.get(key.0) is some(day) and run.written.size <= day.stands.size)
    and db.shearers.all().keys().all(id => db.rates.has(id))
    and db.sign_ins.all().to_list().all(((_, id)) => db.shearers.has(id))
    and db.days.all()
      .to_list()
      .all(((id, day)) => has_one_stand_each(day.stands) and can_pay(db, id, day))
}
