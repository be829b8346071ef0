// The shed that most scenes start from.
import calls { Seen }
import server/scenarios { TestClient }
import ../../share/shed { RunNumber }
import ../claims { ClaimId }
import ../days
import ../dispute { Sheep, Stand }
import ../pay
import ../recounts { Count, RecountId }
import ../run { HeadCount }
import ../runs
import ./accounts { contractor, let_in_as }
import ./requests { at_glenmore, hire, propose, tally_of }

pub const meres_stand = 0
pub const toms_stand = 1
pub const anas_stand = 2

pub data Shed {
  jo: TestClient,
  mere: TestClient,
  tom: TestClient,
  ana: TestClient,
  shearer_ids: List<Text>,  // by stand
  day: Text,
}

// Ewes on Monday 2027-03-01, with two runs written up:
//
//     Mere  $2.00  40  44
//     Tom   $2.50  52  45
//     Ana   $1.75  31  30
pub fn monday() -> Shed {
  shed = after_first_run()
  shed.write_up(shed.day, 2, [44, 45, 30])
  shed
}

// The same day, before its second run.
pub fn after_first_run() -> Shed {
  ids: List<Text> = [hire("Mere", 2.00), hire("Tom", 2.50), hire("Ana", 1.75)]
  jo = contractor()
  shed = Shed {
    jo,
    mere: let_in_as("mere", ids[0]),
    tom: let_in_as("tom", ids[1]),
    ana: let_in_as("ana", ids[2]),
    shearer_ids: ids,
    day: jo.send(Server.days.start(ids, at_glenmore())),
  }

  shed.write_up(shed.day, 1, [40, 52, 31])
  shed
}

pub fn Shed.write_up(self, day: Str, run: RunNumber, counts: List<HeadCount>) {
  @jo.send(Server.runs.write_up(day, run, counts, counts.sum()))
}

pub fn Shed.rub_out(self, day: Str, run: RunNumber) {
  seen = tally_of(@jo, day).runs.first_where(it => it.number == run)?.written_at
  @jo.send(Server.runs.rub_out(day, run, Seen.of(seen else panic("it's been written up"))))
}

pub fn Shed.ask(
  self,
  claimant: TestClient,
  workmate: Stand,
  sheep: Sheep,
  run: RunNumber = 1,
) -> ClaimId {
  seen = Seen.of(tally_of(@jo, @day).runs.first_where(it => it.number == run)?.written_at)
  claimant.send(
    Server.claims.make(@day, run, seen, workmate, sheep, "They went down the wrong chute.")
  )
}

pub fn Shed.propose(self, run: RunNumber, counts: List<Count>) -> RecountId {
  propose(@jo, @day, run, counts)
}

pub fn Shed.wages(self) -> List<Text> {
  @jo.send(Server.pay.wages(none)).rows.map(row => "{row.sheep} for {row.pay}")
}
