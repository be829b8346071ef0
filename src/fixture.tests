// The shed that most scenes start from.
import calls { Seen }
import server/scenarios { TestClient }
import ../share/shed { Flock, RunNumber }
import ../share/stages { Move, RecountMove }
import ./account { contractor }
import ./claims { ClaimId }
import ./days { at_glenmore }
import ./dispute { Sheep, Stand }
import ./gang { hire }
import ./pay
import ./recounts { Count, RecountId }
import ./run { HeadCount }
import ./runs
import ./sign_ins { let_in_as }
import ./sign_off { Summary }
import ./tally { tally_of }

pub const meres_stand = 0
pub const toms_stand = 1
pub const anas_stand = 2

pub data Shed {
  jo: TestClient,
  mere: TestClient,
  tom: TestClient,
  ana: TestClient,
  shearer_ids: List<Text>,  // by stand
  day: Text,
}

// Ewes on Monday 2027-03-01, with two runs written up:
//
//     Mere  $2.00  40  44
//     Tom   $2.50  52  45
//     Ana   $1.75  31  30
pub fn monday() -> Shed {
  shed = after_first_run()
  shed.write_up(shed.day, 2, [44, 45, 30])
  shed
}

// The same day, before its second run.
pub fn after_first_run() -> Shed {
  ids: List<Text> = [hire("Mere", 2.00), hire("Tom", 2.50), hire("Ana", 1.75)]
  jo = contractor()
  shed = Shed {
    jo,
    mere: let_in_as("mere", ids[0]),
    tom: let_in_as("tom", ids[1]),
    ana: let_in_as("ana", ids[2]),
    shearer_ids: ids,
    day: jo.send(Server.days.start(ids, at_glenmore())),
  }

  shed.write_up(shed.day, 1, [40, 52, 31])
  shed
}

pub fn Shed.write_up(self, day: Str, run: RunNumber, counts: List<HeadCount>) {
  @jo.send(Server.runs.write_up(day, run, counts, counts.sum()))
}

pub fn Shed.rub_out(self, day: Str, run: RunNumber) {
  seen = tally_of(@jo, day).runs.first_where(it => it.number == run)?.written_at
  @jo.send(Server.runs.rub_out(day, run, Seen.of(seen else panic("it's been written up"))))
}

pub fn Shed.ask(
  self,
  claimant: TestClient,
  workmate: Stand,
  sheep: Sheep,
  run: RunNumber = 1,
) -> ClaimId {
  seen = Seen.of(tally_of(@jo, @day).runs.first_where(it => it.number == run)?.written_at)
  claimant.send(
    Server.claims.make(@day, run, seen, workmate, sheep, "They went down the wrong chute.")
  )
}

pub fn first_run_as_seen(person: TestClient, day: Str) -> Seen<Moment?> {
  Seen.of(some(tally_of(person, day).runs[0].written_at))
}

// Monday as the contractor sees it when she signs it off.
pub fn monday_as_seen(totals: List<Int>, flock: Flock = :ewes) -> Seen<Summary> {
  Seen.of(Summary { details: at_glenmore(flock: flock), totals })
}

// Signs off a Monday at these totals, and at the pay that it has now.
pub fn sign_day(jo: TestClient, day: Str, totals: List<Int>, flock: Flock = :ewes) {
  pay = Seen.of(tally_of(jo, day).pay)
  jo.send(Server.sign_off.sign(day, monday_as_seen(totals, flock: flock), pay))
}

pub fn answer(person: TestClient, id: ClaimId, move: Move) {
  person.send(Server.claims.answer(id, move, ""))
}

// A run's counts as they stand.
pub fn counts_of(person: TestClient, day: Str, run: RunNumber) -> List<Int> {
  found = tally_of(person, day).runs.first_where(it => it.number == run) else return []
  found.cells.map(cell => cell.count)
}

// Proposes a recount, with a farmer's count to match.
pub fn propose(person: TestClient, day: Str, run: RunNumber, counts: List<Count>) -> RecountId {
  seen = Seen.of(counts_of(person, day, run))
  person.send(Server.recounts.propose(day, run, seen, counts, counts.sum(), "Counted again."))
}

pub fn Shed.propose(self, run: RunNumber, counts: List<Count>) -> RecountId {
  propose(@jo, @day, run, counts)
}

pub fn answer_recount(person: TestClient, id: RecountId, move: RecountMove) {
  person.send(Server.recounts.answer(id, move, ""))
}

pub fn Shed.wages(self) -> List<Text> {
  @jo.send(Server.pay.wages(none)).rows.map(row => "{row.sheep} for {row.pay}")
}
