import test_tabs { css }
import server/scenarios { wait }
import ./helpers/accounts { contractor, joined }
import ./helpers/fixture { monday, toms_stand }
import ./helpers/requests { answer, answer_recount, at_glenmore, editing_shearer, hire }
import ./helpers/screens { table_rows }
import ./main { play }

with scenarios

test "a new day offers the last day's stands, and then the rest of the gang" {
  play(() => {
    (jo, mere, tom, _) = (contractor(), hire("Mere"), hire("Tom"), hire("Ana"))
    expect jo.send(Server.days.lineup()).all(choice => choice.is_on_board)
    _ = jo.send(Server.days.start([tom, mere], at_glenmore()))
    _ = jo.send(Server.days.start([mere], at_glenmore("2027-02-01")))
    expect jo.send(Server.days.lineup()).map(choice => (choice.name.raw, choice.is_on_board))
      == [("Tom", true), ("Mere", true), ("Ana", false)]
  })
}

test "a day needs real shearers, each on one stand, and a date that has come" {
  play(() => {
    (jo, mere) = (contractor(), hire("Mere"))
    expect jo.send(Server.days.start([], at_glenmore())) fails e and e.message.contains("at least")
    expect jo.send(Server.days.start(["x"], at_glenmore())) fails e and e.kind is :invalid
    expect jo.send(Server.days.start([mere], at_glenmore("2027-03-02"))) fails e
      and e.message == "That day hasn't come yet."

    id = jo.send(Server.days.start([mere], at_glenmore()))
    expect jo.send(Server.days.add_stand(id, mere)) fails e
      and e.message == "Mere already has a stand."
  })
}

test "someone who hasn't been let in can't list the days" {
  play(() => {
    expect joined("mal").send(Server.days.list()) fails e and e.message.contains("let you in")
  })
}

test "the contractor starts a day with the shearers that she ticks, in her order" with test_tabs {
  play(() => {
    (jo, _, _, _) = (contractor(), hire("Mere"), hire("Tom"), hire("Ana"))
    tab = jo.open_tab("/days")
    tab.click("Start a day")
    tab.type("Farm", "Glenmore")
    tab.type("Sheep", "Lambs")
    tab.click("Tom")
    expect tab.texts(css(".lineup small")) == ["Stand 1", "Away", "Stand 2"]
    tab.drag(css(".lineup li:nth-child(3) button"), css(".lineup li:nth-child(1)"))
    tab.click("Start")
    expect tab.texts(css("h1")) == ["Lambs to shear at Glenmore"]
    expect tab.texts(css(".stand .who b")) == ["Ana", "Mere"]
  })
}

test "the days are listed newest first, with their totals and open claims" with test_tabs {
  play(() => {
    shed = monday()
    _ = shed.jo.send(Server.days.start(shed.shearer_ids, at_glenmore("2027-02-26", :lambs)))
    _ = shed.ask(shed.mere, toms_stand, 4)
    answer(shed.tom, shed.ask(shed.ana, toms_stand, 1), :refuse)
    expect table_rows(shed.ana.open_tab("/days")) == [
      "Mon, Mar 1, 2027 | Glenmore | Ewes | 242 | 1 open claim",
      "Fri, Feb 26, 2027 | Glenmore | Lambs | 0 | Not signed off",
    ]
  })
}

test "the list of days can be sorted and searched" with test_tabs {
  play(() => {
    shed = monday()
    _ = shed.jo.send(Server.days.start(shed.shearer_ids, at_glenmore("2027-02-26", :lambs)))
    tab = shed.jo.open_tab("/days")
    tab.click(each("Day", "Shorn"))
    expect table_rows(tab, ["Sort"]) == ["Lambs", "Ewes"]
    tab.type(css("input[type=search]"), "ewes")
    wait(1s)
    expect table_rows(tab, ["Shorn"]) == ["242"]
  })
}

test "the list of days flags an open recount as it does an open claim" with test_tabs {
  play(() => {
    shed = monday()
    first = shed.propose(1, [40, 25, 31])
    tab = shed.ana.open_tab("/days")
    expect tab.texts(css("td .raddle")) == ["1 open recount"]

    _ = (shed.ask(shed.mere, toms_stand, 4), shed.ask(shed.ana, toms_stand, 1))
    wait(5s)
    expect tab.texts(css("td .raddle")) == ["2 open claims and 1 open recount"]

    second = shed.propose(2, [44, 47, 30])
    wait(5s)
    expect tab.texts(css("td .raddle")) == ["2 open claims and 2 open recounts"]

    answer_recount(shed.tom, first, :refuse(toms_stand))
    answer_recount(shed.jo, second, :approve)
    wait(5s)
    expect tab.texts(css("td .raddle")) == ["2 open claims"]
  })
}

test "a shearer who arrives late gets a stand, with nothing in the earlier runs" with test_tabs {
  play(() => {
    (shed, _) = (monday(), hire("Wiri"))
    tab = shed.jo.open_tab("/")
    tab.click("More for this day")
    tab.click("Add a stand")
    expect tab.texts(css("dialog option")) == ["Wiri"]
    tab.click("Add the stand")
    shed.write_up(shed.day, 3, [1, 2, 3, 20])
    wait(5s)
    expect tab.texts(css(".stand .total")) == ["85", "99", "64", "20"]
  })
}

test "a stand is only offered to a spare shearer, and a thirteenth is refused" with test_tabs {
  play(() => {
    shed = monday()
    for stand in 4..=12 {
      shed.jo.send(Server.days.add_stand(shed.day, hire("Shearer {stand}")))
    }

    _ = (hire("Wiri"), hire("Lou"))
    _ = shed.jo.send(editing_shearer(shed.jo, "Lou", lou => { lou.has_left = true }))
    tab = shed.jo.open_tab("/")
    tab.click("More for this day")
    tab.click("Add a stand")
    expect tab.texts(css("dialog option")) == ["Wiri"]
    tab.click("Add the stand")
    expect tab.is_visible("A shed can have up to 12 stands.")
  })
}

test "the contractor corrects a day's farm, and removes a day that has no counts" with test_tabs {
  play(() => {
    (jo, mere) = (contractor(), hire("Mere"))
    tab = jo.open_tab("/days/{jo.send(Server.days.start([mere], at_glenmore()))}")
    tab.click("More for this day")
    tab.click("Edit the day")
    tab.type("Farm", "Ben Nevis")
    tab.click("Save")
    expect tab.texts(css("h1")) == ["Ewes to shear at Ben Nevis"]
    tab.click("More for this day")
    tab.click("Remove the day")
    tab.click("Remove")
    expect tab.address() == "/days" and jo.send(Server.days.list()).is_empty()
  })
}
