import test_tabs { BrowserTab, css }
import server/scenarios { wait }
import ./days
import ./helpers/accounts { joined }
import ./helpers/fixture { anas_stand, meres_stand, monday, toms_stand }
import ./helpers/requests { answer, answer_recount, at_glenmore }
import ./helpers/screens { answer_by_form }
import ./main { play }

with scenarios

fn titles(tab: BrowserTab, section: Str) -> List<Text> {
  tab.texts(css("section[aria-label='{section}'] h3"))
}

test "each person sees which claims are theirs to answer" with test_tabs {
  play(() => {
    shed = monday()
    _ = (shed.ask(shed.mere, toms_stand, 1), shed.ask(shed.ana, toms_stand, 2))
    answer(shed.ana, shed.ask(shed.tom, anas_stand, 3), :agree)
    answer(shed.mere, shed.ask(shed.tom, meres_stand, 4), :refuse)

    tom = shed.tom.open_tab("/claims")
    expect titles(tom, "Your turn") == ["Mere claims 1 from Tom", "Ana claims 2 from Tom"]
    expect titles(tom, "Waiting for others") == ["Tom claims 3 from Ana"]
    expect tom.is_visible("2 claims are waiting for you") and tom.texts(css(".waiting")) == ["2"]
    answer_by_form(tom, "Refuse", "Mere claims 1 from Tom")
    expect titles(tom, "Settled lately") == ["Mere claimed 1 from Tom", "Tom claimed 4 from Mere"]
    expect tom.texts(css(".waiting")) == ["1"]

    expect titles(shed.jo.open_tab("/claims"), "Your turn") == ["Tom claims 3 from Ana"]
    mere = shed.mere.open_tab("/claims")
    expect mere.is_visible("Nothing is waiting for you") and mere.count(css(".waiting")) == 0
  })
}

test "an open claim is listed however old its day is, and can then be struck out" with test_tabs {
  play(() => {
    shed = monday()
    _ = shed.ask(shed.mere, toms_stand, 4)
    wait(240h)
    for date in 2..=9 {
      _ = shed.jo.send(Server.days.start(shed.shearer_ids, at_glenmore("2027-03-0{date}")))
    }

    tab = shed.jo.open_tab("/claims")
    expect tab.texts(css("article button")) == ["Strike out"]
    answer_by_form(tab, "Strike out", "Mere claims 4 from Tom")
    expect shed.tom.send(Server.inbox.count()) == 0
  })
}

test "settled cards are listed newest first, until seven more days have started" with test_tabs {
  play(() => {
    shed = monday()
    (claimed, recount) = (shed.ask(shed.mere, toms_stand, 4), shed.propose(2, [44, 40, 30]))
    answer_recount(shed.tom, recount, :refuse(toms_stand))
    wait(1m)
    answer(shed.tom, claimed, :refuse)
    for _ in 0..6 {
      _ = shed.jo.send(Server.days.start(shed.shearer_ids, at_glenmore()))
    }

    both: List<Text> = ["Mere claimed 4 from Tom", "Recount of run 2"]
    tab = shed.mere.open_tab("/claims")
    expect titles(tab, "Settled lately") == both

    _ = shed.jo.send(Server.days.start(shed.shearer_ids, at_glenmore()))
    wait(5s)
    expect titles(tab, "Settled lately").is_empty()
    tab.visit("/days/{shed.day}")
    expect titles(tab, "Settled") == both
  })
}

test "a newcomer learns nothing of the claims" {
  play(() => {
    (shed, mal) = (monday(), joined("mal"))
    _ = shed.ask(shed.mere, toms_stand, 4)
    expect mal.send(Server.inbox.count()) == 0
    expect mal.send(Server.inbox.list()) fails e and e.kind is :forbidden
  })
}
