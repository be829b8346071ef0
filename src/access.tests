import server/access_test { Customer }
import server/scenarios { anonymous }
import server/two_worlds
import ./account { contractor, joined }
import ./gang { hire }
import ./main { play }
import ./people { invited }
import ./sign_ins { let_in_as }

// This fails if a user can use what's only for the contractor. It finds each export by itself.
test "each route keeps users apart" with scenarios {
  set_time_limit(5m)
  access_test.run(play, set_up_users, [
    :shared("/_calls/account/join"), :shared("/_calls/reset/*"), :shared("/_calls/days/list"),
    :shared("/_calls/tally/*"), :shared("/_calls/inbox/*"),
  ])
}

// This plays a scene twice, changing only a secret, and fails if any route then sends an outsider
// something different.
test "only the contractor can tell what someone's email address is" with scenarios {
  set_time_limit(5m)
  two_worlds.run(play, worlds => {
    (jo, (bo, _)) = (contractor(), invited("bo"))
    _ = worlds.secretly_either(
      owner: jo,
      outsiders: [bo, anonymous()],
      () => jo.post_call(Server.people.invite("Ann", "ann@example.com", :shearer)),
      () => jo.post_call(Server.people.invite("Ann", "amy@example.com", :shearer)),
    )
  })
}

const only_for_contractors: List<Text> = [
  "/_calls/people/*", "/_calls/gang/*", "/_calls/sign_ins/*", "/_calls/runs/*",
  "/_calls/days/lineup", "/_calls/days/start", "/_calls/days/update", "/_calls/days/add_stand",
  "/_calls/days/remove",
]

const not_for_newcomers = """
  /_calls/* except /_calls/account/* /_calls/reset/* /_calls/session /_calls/sign_out /_calls/live
  /_calls/inbox/count
  """

// This is called for each of two users, on one server.
fn set_up_users(name: Str) -> Customer {
  (user, signed_out, jo) = (let_in_as(name, hire(name)), joined("old-{name}"), contractor())
  expect signed_out.post("/_calls/sign_out", "").status() == 204
  (leaver, leaver_id) = invited("left-{name}", :contractor)
  Customer {
    people: [user],
    staff: [copy jo],
    staff_only: only_for_contractors,
    refused: [(signed_out, "/_calls/account/me"), (joined("new-{name}"), not_for_newcomers)],
    leavers: [(leaver, jo.new_call(Server.people.set_disabled(leaver_id, true)))],
  }
}
