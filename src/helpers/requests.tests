// What people ask of the server, for any gang and any day.
import calls { Edit, ExportCall, Seen }
import time
import server/scenarios { TestClient }
import ../../share/cards { ClaimId, RecountId }
import ../../share/shed { Dollars, Flock, Rate, RunNumber }
import ../../share/stages { Move, RecountMove }
import ../claims
import ../days
import ../gang
import ../pay
import ../recounts { Count }
import ../runs
import ../sample
import ../sign_off { Summary }
import ../state { ShearerName }
import ../tally { Tally }
import ./accounts { contractor }

// ## The gang

// Hoggets and lambs are 10 and 20 cents cheaper than ewes.
pub fn hire(name: Str, ewes: Rate = 2.00) -> Text {
  details = gang.Details { name, ewes, hoggets: ewes - 0.10, lambs: ewes - 0.20 }
  contractor().send(Server.gang.add(details))
}

// The call that makes this edit to a shearer as they're saved now.
pub fn editing_shearer(
  staff: TestClient,
  name: Str,
  make_edit: fn(edit gang.Details),
) -> ExportCall<gang.Details> {
  member = staff.send(Server.gang.list()).first_where(it => it.name.raw == name)
    else panic("they're in the gang")
  gang.GangMember { id, ewes, hoggets, lambs, has_left, .. } = member
  saved = gang.Details { name, ewes, hoggets, lambs, has_left }
  var details = copy saved
  make_edit(edit details)
  Server.gang.update(id, Edit.of(saved, details))
}

pub fn rename(staff: TestClient, name: Str, to: ShearerName) {
  _ = staff.send(editing_shearer(staff, name, details => { details.name = to }))
}

pub fn set_rate(staff: TestClient, name: Str, rate: Rate, flock: Flock = :ewes) {
  _ = staff.send(editing_shearer(staff, name, details => match flock {
    :ewes => details.ewes = rate
    :hoggets => details.hoggets = rate
    :lambs => details.lambs = rate
  }))
}

// Loads the sample, and returns its shearers' ids by stand.
pub fn load_sample() -> List<Text> {
  jo = contractor()
  jo.send(Server.sample.load(at_glenmore().date))
  jo.send(Server.gang.list()).map(member => copy member.id)
}

// ## Days and runs

// A scene starts on Monday 2027-03-01.
pub fn at_glenmore(date: Str = "2027-03-01", flock: Flock = :ewes) -> days.Details {
  days.Details { date: time.Date.parse(date) else panic("that's a date"), farm: "Glenmore", flock }
}

pub fn at_farm(farm: Str) -> days.Details { days.Details { ..at_glenmore(), farm: "{farm}" } }

// Changes a day that's still as `at_glenmore()` gives it.
pub fn edit_day(jo: TestClient, day: Str, details: days.Details) {
  _ = jo.send(Server.days.update(day, Edit.of(at_glenmore(), details)))
}

pub fn tally_of(person: TestClient, day: Str) -> Tally {
  person.send(Server.tally.of_day(Text(day))) else panic("it has an id")
}

// A run's counts as they stand.
pub fn counts_of(person: TestClient, day: Str, run: RunNumber) -> List<Int> {
  found = tally_of(person, day).runs.first_where(it => it.number == run) else return []
  found.cells.map(cell => cell.count)
}

// What a claim names of the run that it's made from.
pub fn run_as_seen(person: TestClient, day: Str, run: RunNumber) -> Seen<Moment?> {
  Seen.of(tally_of(person, day).runs.first_where(it => it.number == run)?.written_at)
}

// The call that rubs out a run as it's written now. A test may send it later, or as someone else.
pub fn rubbing_out(person: TestClient, day: Str, run: RunNumber) -> ExportCall<()> {
  written_at = run_as_seen(person, day, run).value else panic("it's been written up")
  Server.runs.rub_out(day, run, Seen.of(written_at))
}

// ## Claims and recounts

pub fn answer(person: TestClient, id: ClaimId, move: Move) {
  person.send(Server.claims.answer(id, move, ""))
}

// Proposes a recount, with a farmer's count to match.
pub fn propose(person: TestClient, day: Str, run: RunNumber, counts: List<Count>) -> RecountId {
  seen = Seen.of(counts_of(person, day, run))
  person.send(Server.recounts.propose(day, run, seen, counts, counts.sum(), "Counted again."))
}

pub fn answer_recount(person: TestClient, id: RecountId, move: RecountMove) {
  person.send(Server.recounts.answer(id, move, ""))
}

// ## Pay

pub fn earned(shearer: TestClient) -> Dollars {
  shearer.send(Server.pay.sheet(none, none)).lines.sum(line => line.pay)
}

// The call that signs off a Monday at these totals, and at the pay that it has now.
pub fn signing_off(
  jo: TestClient,
  day: Str,
  totals: List<Int>,
  flock: Flock = :ewes,
) -> ExportCall<()> {
  seen = Summary { details: at_glenmore(flock: flock), totals, pay: tally_of(jo, day).pay }
  Server.sign_off.sign(day, Seen.of(seen))
}

pub fn sign_day(jo: TestClient, day: Str, totals: List<Int>, flock: Flock = :ewes) {
  jo.send(signing_off(jo, day, totals, flock: flock))
}
