// The shed that most scenes start from.
import server/scenarios { TestClient }
import ../../share/cards { ClaimId, RecountId }
import ../../share/shed { RunNumber }
import ../claims
import ../days
import ../dispute { Sheep, Stand }
import ../pay
import ../recounts { Count }
import ../run { HeadCount }
import ../runs
import ./accounts { contractor, let_in_as }
import ./requests { answer, answer_recount, at_glenmore, hire, propose, rubbing_out, run_as_seen }

pub const meres_stand = 0
pub const toms_stand = 1
pub const anas_stand = 2

pub data Shed {
  jo: TestClient,
  mere: TestClient,
  tom: TestClient,
  ana: TestClient,
  shearer_ids: List<Text>,  // by stand
  day: Text,
}

// Ewes on Monday 2027-03-01, with two runs written up:
//
//     Mere  $2.00  40  44
//     Tom   $2.50  52  45
//     Ana   $1.75  31  30
pub fn monday() -> Shed {
  shed = after_first_run()
  shed.write_up(shed.day, 2, [44, 45, 30])
  shed
}

// The same day, before its second run.
pub fn after_first_run() -> Shed {
  ids: List<Text> = [hire("Mere", 2.00), hire("Tom", 2.50), hire("Ana", 1.75)]
  jo = contractor()
  shed = Shed {
    jo,
    mere: let_in_as("mere", ids[0]),
    tom: let_in_as("tom", ids[1]),
    ana: let_in_as("ana", ids[2]),
    shearer_ids: ids,
    day: jo.send(Server.days.start(ids, at_glenmore())),
  }

  shed.write_up(shed.day, 1, [40, 52, 31])
  shed
}

pub fn Shed.write_up(self, day: Str, run: RunNumber, counts: List<HeadCount>) {
  @jo.send(Server.runs.write_up(day, run, counts, counts.sum()))
}

pub fn Shed.rub_out(self, day: Str, run: RunNumber) { @jo.send(rubbing_out(@jo, day, run)) }

pub fn Shed.ask(
  self,
  claimant: TestClient,
  workmate: Stand,
  sheep: Sheep,
  run: RunNumber = 1,
) -> ClaimId {
  seen = run_as_seen(@jo, @day, run)
  claimant.send(
    Server.claims.make(@day, run, seen, workmate, sheep, "They went down the wrong chute.")
  )
}

// The workmate agrees, and then Jo approves.
pub fn Shed.agree_and_approve(self, workmate: TestClient, id: ClaimId) {
  answer(workmate, id, :agree)
  answer(@jo, id, :approve)
}

pub fn Shed.propose(self, run: RunNumber, counts: List<Count>) -> RecountId {
  propose(@jo, @day, run, counts)
}

// For a recount that only Tom loses by. He agrees, and then Jo approves.
pub fn Shed.agree_and_approve_recount(self, id: RecountId) {
  answer_recount(@tom, id, :agree(toms_stand))
  answer_recount(@jo, id, :approve)
}

pub fn Shed.wages(self) -> List<Text> {
  @jo.send(Server.pay.wages(none)).rows.map(row => "{row.sheep} for {row.pay}")
}
