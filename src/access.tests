import calls { Seen }
import server/access_test { Customer }
import server/request_search
import server/scenarios { TestClient, anonymous }
import server/two_worlds
import ../share/shed { Flock }
import ../share/stages { Move }
import ./claims
import ./days
import ./helpers/accounts { contractor, invited, joined, let_in_as }
import ./helpers/fixture { monday, toms_stand }
import ./helpers/requests {
  answer, answer_recount, at_glenmore, edit_day, editing_shearer, hire, propose, rubbing_out,
  run_as_seen, set_rate, sign_day,
}
import ./main { play }
import ./people
import ./runs
import ./recounts

// This fails if a shearer can see another's pay or use what's only for the contractor, or if a
// newcomer can see anything. It finds each export by itself. The gang shares the tally and claims.
test "each route keeps users apart" with scenarios {
  set_time_limit(5m)
  access_test.run(play, set_up_users, [
    :shared("/_calls/account/join"),
    :shared("/_calls/reset/*"),
    :shared("/_calls/days/list"),
    :shared("/_calls/tally/*"),
    :shared("/_calls/inbox/*"),
    :shared("/_calls/claims/*"),
    :shared("/_calls/recounts/answer"),
  ])
}

// This and the next two play a scene twice, changing only a secret, and fail if any route then
// sends an outsider something different.
test "only the contractor can tell what someone's email address is" with scenarios {
  set_time_limit(5m)
  two_worlds.run(play, worlds => {
    (jo, (bo, _)) = (contractor(), invited("bo"))
    _ = worlds.secretly_either(
      owner: jo,
      outsiders: [bo, anonymous()],
      () => jo.post_call(Server.people.invite("Ann", "ann@example.com", :shearer)),
      () => jo.post_call(Server.people.invite("Ann", "amy@example.com", :shearer)),
    )

    // two_worlds can't make up arguments for this one.
    _ = bo.post_call(Server.recounts.propose("a day", 1, Seen.of<List<Int>>([1]), [2], 2, "A slip"))
  })
}

test "nothing that Mere reads or does tells her Tom's rate" with scenarios {
  set_time_limit(5m)
  two_worlds.run(play, worlds => {
    shed = monday()
    low = editing_shearer(shed.jo, "Tom", tom => { tom.ewes = 3.00 })
    high = editing_shearer(shed.jo, "Tom", tom => { tom.ewes = 4.00 })
    _ = worlds.secretly_either(
      owner: shed.jo,
      outsiders: [shed.mere, anonymous()],
      () => shed.jo.post_call(low),
      () => shed.jo.post_call(high),
    )

    shed.agree_and_approve(shed.tom, shed.ask(shed.mere, toms_stand, 4))
  })
}

test "nothing tells Mere the rates that were saved for Tom at signing off" with scenarios {
  set_time_limit(5m)
  flock = each(Flock.ewes, :hoggets, :lambs)
  two_worlds.run(play, worlds => {
    shed = monday()
    jo = shed.jo
    edit_day(jo, shed.day, at_glenmore(flock: flock))
    low = editing_shearer(jo, "Tom", tom => {
      (tom.ewes, tom.hoggets, tom.lambs) = (1.10, 1.20, 1.30)
    })

    high =
      editing_shearer(jo, "Tom", tom => { (tom.ewes, tom.hoggets, tom.lambs) = (4.10, 4.20, 4.30) })

    _ = worlds.secretly_either(
      owner: jo,
      outsiders: [shed.mere, anonymous()],
      () => jo.post_call(low),
      () => jo.post_call(high),
    )

    shed.agree_and_approve(shed.tom, shed.ask(shed.mere, toms_stand, 4))
    sign_day(jo, shed.day, [88, 93, 61], flock: flock)
  })
}

// This sends generated requests as each person, and fails if one breaks a rule or panics.
test "no request breaks a rule" (seed: request_search.Seed) with scenarios {
  set_time_limit(5m)
  request_search.run(play, seed, set_up_users)
}

const only_for_contractors: List<Text> = [
  "/_calls/people/*", "/_calls/gang/*", "/_calls/sign_ins/*", "/_calls/runs/*", "/_calls/pay/wages",
  "/_calls/days/lineup", "/_calls/days/start", "/_calls/days/update", "/_calls/days/add_stand",
  "/_calls/days/remove", "/_calls/sign_off/*", "/_calls/sample/*", "/_calls/recounts/propose",
]

const not_for_newcomers = """
  /_calls/* except /_calls/account/* /_calls/reset/* /_calls/session /_calls/sign_out /_calls/live
  /_calls/inbox/count
  """

// Generated requests can't guess what the contractor has seen, so they need these to copy.
fn make_each_decision(jo: TestClient, stands: [Text]) {
  day = jo.send(Server.days.start(stands, at_glenmore()))
  jo.send(Server.runs.write_up(day, 1, [2, 3], 5))
  answer_recount(jo, propose(jo, day, 1, [2, 4]), :approve)
  sign_day(jo, day, [2, 4])

  mistake = jo.send(Server.days.start(stands, at_glenmore()))
  jo.send(Server.runs.write_up(mistake, 1, [2, 3], 5))
  jo.send(rubbing_out(jo, mistake, 1))
  edit_day(jo, mistake, at_glenmore(flock: :lambs))

  empty = jo.send(Server.days.start(stands, at_glenmore()))
  jo.send(Server.days.remove(empty, Seen.of(at_glenmore())))
}

// This is called for each of two shearers, on one server.
fn set_up_users(name: Str) -> Customer {
  (newcomer, signed_out, jo) = (joined("new-{name}"), joined("old-{name}"), contractor())
  expect signed_out.post("/_calls/sign_out", "").status() == 204
  (leaver, leaver_id) = invited("left-{name}", :contractor)

  stands: List<Text> = [hire(name), hire("mate of {name}")]
  (shearer, mate) = (let_in_as(name, stands[0]), let_in_as("mate-{name}", stands[1]))
  make_each_decision(jo, stands)
  set_rate(jo, name, 2.10)
  day = jo.send(Server.days.start(stands, at_glenmore()))
  jo.send(Server.runs.write_up(day, 1, [2, 3], 5))
  asking = Server.claims.make(day, 1, run_as_seen(shearer, day, 1), 1, 1, "Mine")
  answer(shearer, shearer.send(asking), :withdraw)
  for verdict in [Move.approve, :turn_down] {
    id = shearer.send(asking)
    answer(mate, id, :agree)
    answer(jo, id, verdict)
  }

  answer(mate, shearer.send(asking), :refuse)
  _ = shearer.send(asking)
  recount = propose(jo, day, 1, [3, 1])
  answer_recount(mate, recount, :agree(1))
  answer_recount(jo, recount, :approve)
  answer_recount(shearer, propose(jo, day, 1, [2, 1]), :refuse(0))
  answer_recount(jo, propose(jo, day, 1, [2, 1]), :withdraw)
  _ = propose(jo, day, 1, [2, 1])
  Customer {
    people: [shearer],
    staff: [copy jo],
    staff_only: only_for_contractors,
    refused: [(signed_out, "/_calls/account/me"), (newcomer, not_for_newcomers)],
    leavers: [(leaver, jo.new_call(Server.people.set_disabled(leaver_id, true)))],
  }
}
