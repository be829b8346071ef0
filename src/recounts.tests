import calls { Seen }
import tasks
import server/scenarios { anonymous }
import ./claims
import ./helpers/accounts { id_of, joined }
import ./helpers/fixture { Shed, anas_stand, meres_stand, monday, toms_stand }
import ./helpers/requests {
  answer_recount, counts_of, run_as_seen, sign_day, signing_off, tally_of,
}
import ./main { play }
import ./runs
import ./sign_ins

with scenarios

// The first run's counts, and then the farmer's.
fn first_run(shed: Shed) -> List<Int> {
  counts_of(shed.jo, shed.day, 1) + [tally_of(shed.jo, shed.day).runs[0].farmer_count]
}

test "a recount that isn't fair is refused, and saves nothing" {
  play(() => {
    shed = monday()
    (jo, seen, before) = (shed.jo, Seen.of<List<Int>>([40, 52, 31]), tally_of(shed.jo, shed.day))
    unfair: List<(List<Count>, FarmerCount, Str)> = [
      ([40, 50, 31], 123, "The stands add up to 121, but the farmer counted 123."),
      ([40, 52, 31], 123, "A recount has to change at least one stand's count."),
      ([301, 52, 31], 384, "A count can't be raised to more than 300."),
      ([40, 50], 90, "This run had 3 stands, and each needs a count."),
      ([40, 50, 31, 1], 122, "This run had 3 stands, and each needs a count."),
    ]

    for (counts, total, message) in unfair {
      expect jo.send(Server.recounts.propose(shed.day, 1, seen, counts, total, "A slip")) fails e
        and e.message == message
    }

    fair = Server.recounts.propose(shed.day, 1, seen, [40, 50, 31], 121, "A slip")
    expect shed.mere.send(fair) fails e and e.kind is :forbidden
    expect shed.propose(3, [1, 1, 1]) fails e and e.message == "Run 3 hasn't been written up."
    expect tally_of(jo, shed.day) == before

    id = jo.send(fair)
    expect jo.send(fair) fails e and e.message == "This run already has an open recount."
    answer_recount(jo, id, :withdraw)

    shed.agree_and_approve(shed.ana, shed.ask(shed.mere, anas_stand, 1))
    expect jo.send(fair) fails e and e.code == "changed_elsewhere"

    sign_day(jo, shed.day, [85, 97, 60])
    expect shed.propose(1, [41, 50, 30]) fails e and e.message.contains("signed off")
    expect first_run(shed) == [41, 52, 30, 123]
  })
}

test "nobody answers a recount for someone else" {
  play(() => {
    (shed, mal) = (monday(), joined("mal"))
    id = shed.propose(1, [42, 50, 31])
    for person in [shed.mere, shed.ana, shed.jo, mal] {
      for move in [RecountMove.agree(toms_stand), :refuse(toms_stand), :refuse(meres_stand)] {
        expect answer_recount(person, id, move) fails e and e.kind is :forbidden
      }
    }

    expect answer_recount(anonymous(), id, :agree(toms_stand)) fails e and e.kind is :signed_out
    answer_recount(shed.tom, id, :agree(toms_stand))
    for person in [shed.mere, shed.tom, shed.ana, mal] {
      expect answer_recount(person, id, each(:approve, :withdraw)) fails e and e.kind is :forbidden
    }
  })
}

test "a count that claims took past 300 can be kept by a recount, but not raised" {
  play(() => {
    shed = monday()
    shed.write_up(shed.day, 3, [300, 10, 0])
    shed.agree_and_approve(shed.tom, shed.ask(shed.mere, toms_stand, 5, run: 3))
    expect shed.propose(3, [306, 5, 0]) fails e and e.message.contains("more than 300")
    answer_recount(shed.jo, shed.propose(3, [305, 5, 2]), :approve)
    expect counts_of(shed.jo, shed.day, 3) == [305, 5, 2]
    expect tally_of(shed.jo, shed.day).runs[2].farmer_count == 312
    expect shed.wages() == ["389 for 778.00", "102 for 255.00", "63 for 110.25"]
  })
}

test "an open recount stops signing off, and any recount stops rubbing out" {
  play(() => {
    shed = monday()
    id = shed.propose(2, [44, 45, 32])
    signing = signing_off(shed.jo, shed.day, [84, 97, 61])
    expect shed.jo.send(signing) fails e and e.message.contains("open recount")
    answer_recount(shed.jo, id, :withdraw)
    expect tally_of(shed.jo, shed.day).runs.map(run => run.may_rub_out) == [true, false]
    expect shed.rub_out(shed.day, 2) fails e and e.message.contains("has had a recount")
    shed.jo.send(signing)
  })
}

// ## Races and crashes

fn agreed_to_by_tom(shed: Shed) -> RecountId {
  id = shed.propose(1, [40, 25, 31])
  answer_recount(shed.tom, id, :agree(toms_stand))
  id
}

test "an approval changes the run once, even if the server crashes or its disk fails" {
  play(() => {
    shed = monday()
    id = agreed_to_by_tom(shed)
    same_call = shed.jo.with_header("idempotency-key", "final-word")
    _ = simulate(() => same_call.post_call(Server.recounts.answer(id, :approve, "")))
    answer_recount(same_call, id, :approve)
    expect first_run(shed) == [40, 25, 31, 96]
  })
}

test "if an approval races withdrawing, or shutting Tom out, the run changes only if it won" {
  is_shut_out = each(false, true)
  play(() => {
    simulate(only: [], () => {
      shed = monday()
      id = agreed_to_by_tom(shed)
      as_tom = Seen.of(some(copy shed.shearer_ids[toms_stand]))
      rival = if is_shut_out {
        Server.sign_ins.shut_out(id_of(shed.jo, "tom"), as_tom)
      } else {
        Server.recounts.answer(id, :withdraw, "")
      }

      racing = [Server.recounts.answer(id, :approve, ""), rival]
      done = tasks.map_index(2, i => shed.jo.post_call(racing[i]).status() < 300)
      expect done[1] == (is_shut_out or not done[0])
      expect first_run(shed) == if done[0] { [40, 25, 31, 96] } else { [40, 52, 31, 123] }
    })
  })
}

test "if a recount and a claim race for the same sheep, only one gets to ask for them" {
  play(() => {
    simulate(only: [], () => {
      shed = monday()
      (counts, written_at) = (counts_of(shed.jo, shed.day, 1), run_as_seen(shed.jo, shed.day, 1))
      recount = Server.recounts.propose(shed.day, 1, Seen.of(counts), [40, 25, 31], 96, "A slip")
      asking = Server.claims.make(shed.day, 1, written_at, toms_stand, 30, "Mine")
      won = tasks.map_index(2, i => {
        (if i == 0 { shed.jo.post_call(recount) } else { shed.mere.post_call(asking) }).status()
          < 300
      })

      expect won[0] != won[1]
      expect tally_of(shed.jo, shed.day).runs[0].cells[toms_stand].losing
        == if won[0] { 27 } else { 30 }
    })
  })
}
