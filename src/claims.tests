import tasks
import server/scenarios { anonymous, wait }
import ./account { joined }
import ./fixture { anas_stand, answer, meres_stand, monday, toms_stand }
import ./gang { hire }
import ./main { play }
import ./sign_ins { let_in_as }
import ./days

with scenarios

test "nobody can answer out of turn, or for someone else" {
  play(() => {
    shed = monday()
    id = shed.ask(shed.mere, toms_stand, 4)
    expect answer(shed.jo, id, :approve) fails e and e.message.contains("workmate has to agree")
    for person in [shed.mere, shed.ana, shed.jo] {
      expect answer(person, id, :agree) fails e and e.kind is :forbidden
      expect answer(person, id, :refuse) fails e and e.kind is :forbidden
    }

    answer(shed.tom, id, :agree)
    for person in [shed.mere, shed.tom, shed.ana] {
      expect answer(person, id, :approve) fails e and e.kind is :forbidden
      expect answer(person, id, :turn_down) fails e and e.kind is :forbidden
    }

    expect answer(shed.tom, id, :withdraw) fails e and e.kind is :forbidden
    expect answer(shed.tom, id, :refuse) fails e and e.message.contains("now with the contractor")
  })
}

test "a claim needs a stand, a workmate and a run that's been written up" {
  play(() => {
    shed = monday()
    expect shed.ask(shed.tom, toms_stand, 1) fails e and e.message.contains("already on your count")
    expect shed.ask(shed.tom, 7, 1) fails e and e.message == "They weren't on a stand in that run."
    expect shed.tom.send(Server.claims.make(shed.day, 3, meres_stand, 1, "Mine")) fails e
      and e.message == "Run 3 hasn't been written up."

    late_id = hire("Wiri")
    late = let_in_as("wiri", late_id)
    for person in [shed.jo, late] {
      expect shed.ask(person, toms_stand, 1) fails e and e.message.contains("had a stand that day")
    }

    shed.jo.send(Server.days.add_stand(shed.day, late_id))
    expect shed.ask(late, toms_stand, 1) fails e and e.message.contains("You weren't on a stand")
  })
}

test "a stranger can neither claim nor answer" {
  play(() => {
    (shed, mal) = (monday(), joined("mal"))
    id = shed.ask(shed.mere, toms_stand, 4)
    expect shed.ask(mal, toms_stand, 1) fails e and e.kind is :forbidden
    expect answer(mal, id, :agree) fails e and e.kind is :forbidden
    expect answer(anonymous(), id, :agree) fails e and e.kind is :signed_out
  })
}

test "the contractor can strike out a claim only once it's been ignored for 48 hours" {
  play(() => {
    shed = monday()
    id = shed.ask(shed.mere, toms_stand, 4)
    wait(47h)
    expect answer(shed.jo, id, :strike_out) fails e and e.message.contains("48 hours")
    wait(1h)
    answer(shed.jo, id, :strike_out)
    expect answer(shed.tom, id, :agree) fails e and e.message == "This claim has been struck out."
  })
}

test "of two shearers who race for the same sheep, only one gets to claim them" {
  play(() => {
    shed = monday()
    (rivals, asking) =
      ([shed.mere, shed.tom], Server.claims.make(shed.day, 1, anas_stand, 20, "Mine"))
    replies = tasks.map_index(2, i => rivals[i].post_call(asking))
    expect replies.count(reply => reply.status() == 200) == 1
    expect replies.count(reply => reply.contains("only 11 that nobody is claiming")) == 1
  })
}
