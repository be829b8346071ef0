// Who may see and do what. Queries and mutations ask these functions, and don't test the user
// themselves. What's only for the contractor takes `Staff` instead.
import calls
import server/backend { Staff, Tx, User }
import server/private_rows { Private }
import ../share/shed { RunNumber }
import ./day { Day }
import ./dispute { Party }
import ./roles
import ./run { Run }
import ./state { Rates, State }

// Someone who has been let in. Only this module can make one, so nothing can skip the check.
pub check Viewer { pub readonly shearer_id: Text?, pub readonly is_contractor: Bool }

pub spec fn is_let_in(db: State, user: User) -> Bool {
  db.sign_ins.has(user.id) or user.role >= roles.Role.contractor.rank()
}

pub fn viewer(db: State, user: User) -> Viewer {
  claim succeeds == is_let_in(db, user)
  claim if succeeds {
    result.shearer_id == db.sign_ins.get(user.id)
      and result.is_contractor == (user.role >= roles.Role.contractor.rank())
  }

  (shearer_id, is_contractor) = (db.sign_ins.get(user.id), roles.is_contractor(user.role))
  if shearer_id is none and not is_contractor {
    fail calls.forbidden("You've joined. Now the contractor has to let you in.")
      .with_code("waiting")
  }

  Viewer { shearer_id, is_contractor }
}

pub fn as_contractor(_: Staff) -> Viewer { Viewer { shearer_id: none, is_contractor: true } }

// ## Days
// Everyone who has been let in may see every day.

pub fn day(db: State, _viewer: Viewer, id: Str) -> Day {
  db.days.get(id) else fail calls.not_found(no_such_day)
}

// A day that can still be changed.
pub fn open_day(db: State, id: Str) -> Day {
  found = db.days.get(id) else fail calls.not_found(no_such_day)
  if found.is_signed_off {
    fail calls.invalid("This day has been signed off, so it can't change.")
  }

  found
}

// What the user is to a day that can still be changed.
pub fn party(db: State, user: User, tx: Tx, day_id: Str) -> Party {
  _ = viewer(db, user)
  _ = open_day(db, day_id)
  db.party_to(day_id, tx.user_id, tx.role)
}

pub fn run(db: State, day_id: Str, number: RunNumber) -> Run {
  db.runs.get((day_id, number)) else fail calls.not_found("Run {number} hasn't been written up.")
}

const no_such_day = "That day has been removed."

// ## Pay

pub const not_your_pay = "You can only see your own pay."

// Returns the shearer whose pay is being asked for, which is the viewer's own if none is named.
pub fn payee(db: State, viewer: Viewer, shearer_id: Text?) -> Text {
  claim if succeeds { viewer.is_contractor or viewer.shearer_id == result }

  id = shearer_id else (viewer.shearer_id else fail calls.not_found("You aren't paid by the head."))
  if not viewer.is_contractor and viewer.shearer_id != id { fail calls.forbidden(not_your_pay) }
  if not db.shearers.has(id) { fail calls.not_found("There's no such shearer.") }
  id
}

// This is the only way to look inside a private row, as a claim in main.stet says.
pub fn open_private<T>(viewer: Viewer, stored: Private<T>) -> read T? {
  from stored
  claim (result is not none) == (viewer.is_contractor or viewer.shearer_id == stored.owner)

  if not viewer.is_contractor and viewer.shearer_id != stored.owner { return none }
  stored.read(private_rows.read_as(stored.owner))
}

pub fn rates(db: State, viewer: Viewer, shearer_id: Str) -> Rates {
  stored = db.rates.get(shearer_id) else fail calls.not_found()
  open_private(viewer, stored) else fail calls.forbidden(not_your_pay)
}

// The rates that a day is paid at, which are today's until it's signed off. Returns none if they
// aren't the viewer's to see.
pub fn rates_on(db: State, viewer: Viewer, shearer_id: Str, day_id: Str) -> Rates? {
  stored = try if db.is_signed_off(day_id) {
    db.final_rates.get((day_id, shearer_id))
  } else {
    db.rates.get(shearer_id)
  }

  copy try open_private(viewer, stored)
}
