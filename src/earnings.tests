import test_tabs { BrowserTab, css }
import time
import server/scenarios { TestClient, kill, start, wait }
import ../share/shed { Dollars }
import ./days
import ./helpers/accounts { contractor, id_of }
import ./helpers/fixture { monday, toms_stand }
import ./helpers/requests {
  answer, at_glenmore, edit_day, hire, load_sample, set_rate, sign_day, tally_of,
}
import ./helpers/screens { at_stake, table_rows }
import ./main { play }
import ./pay
import ./people

with scenarios, test_tabs

// These three wait for the screen to catch up.
fn rows(tab: BrowserTab) -> List<Text> {
  wait(5s)
  table_rows(tab, ["Shorn", "Earned", "Standing"])
}

fn column(tab: BrowserTab) -> List<Text> {
  wait(5s)
  table_rows(tab, ["Earned"])
}

fn sentence(tab: BrowserTab) -> List<Text> {
  wait(5s)
  tab.texts(css(".earned"))
}

test "the figure on an open tally follows a claim once it's approved" {
  play(() => {
    shed = monday()
    (list, tally) = (shed.jo.open_tab("/days"), shed.jo.open_tab("/"))
    expect rows(list) == ["242 | $517.25 | Not signed off"]
    expect sentence(tally) == ["The gang has earned $517.25 so far."]

    id = shed.ask(shed.mere, toms_stand, 4)
    answer(shed.tom, id, :agree)
    expect sentence(tally) == ["The gang has earned $517.25 so far."]

    answer(shed.jo, id, :approve)
    expect sentence(tally) == ["The gang has earned $515.25 so far."]
    expect tally.texts(css("h1")) == ["242 ewes shorn at Glenmore"]
    expect rows(list) == ["242 | $515.25 | Not signed off"]
  })
}

test "open claims and recounts don't alter the figure, and approved ones do" {
  play(() => {
    shed = monday()
    tab = shed.jo.open_tab("/days")
    expect tab.texts(css("th")) == ["Day", "Farm", "Sort", "Shorn", "Earned", "Standing"]
    recount = shed.propose(1, [40, 25, 31])
    expect rows(tab) == ["242 | $517.25 | 1 open recount"]
    expect at_stake(shed.tom) == ["Open recounts could take $67.50"]

    id = shed.ask(shed.mere, toms_stand, 4)
    expect rows(tab) == ["242 | $517.25 | 1 open claim and 1 open recount"]
    expect at_stake(shed.tom) == ["Open claims and recounts could take $77.50"]
    expect at_stake(shed.mere) == ["Open claims could add $8.00"]

    shed.agree_and_approve_recount(recount)
    expect rows(tab) == ["215 | $449.75 | 1 open claim"]

    shed.agree_and_approve(shed.tom, id)
    expect rows(tab) == ["215 | $447.75 | Not signed off"]
  })
}

test "the figure follows a new rate until the day is signed off, and then stays" {
  play(() => {
    shed = monday()
    tab = shed.jo.open_tab("/days/{shed.day}")
    set_rate(shed.jo, "Tom", 3.00)
    expect sentence(tab) == ["The gang has earned $565.75 so far."]
    sign_day(shed.jo, shed.day, [84, 97, 61])
    expect sentence(tab) == ["The gang earned $565.75."]
    set_rate(shed.jo, "Tom", 3.50)
    expect sentence(tab) == ["The gang earned $565.75."]
    kill()
    start([])
    tab.reload()
    expect sentence(tab) == ["The gang earned $565.75."]

    lambs = shed.jo.send(Server.days.start(shed.shearer_ids, at_glenmore(flock: :lambs)))
    shed.write_up(lambs, 1, [60, 70, 50])
    tab.visit("/days")
    expect column(tab) == ["$346.50", "$565.75"]
    tab.visit("/wages")
    expect tab.texts(css(".stats dd"))[0] == "$912.25"
  })
}

test "a day with no sheep has $0.00 in the list, and no sentence" {
  play(() => {
    shed = monday()
    day = shed.jo.send(Server.days.start(shed.shearer_ids, at_glenmore()))
    (list, tally) = (shed.jo.open_tab("/days"), shed.jo.open_tab("/days/{day}"))
    expect column(list) == ["$0.00", "$517.25"] and sentence(tally).is_empty()
    shed.write_up(day, 1, [40, 52, 31])
    expect column(list) == ["$264.25", "$517.25"]
    expect sentence(tally) == ["The gang has earned $264.25 so far."]
    shed.rub_out(day, 1)
    expect column(list) == ["$0.00", "$517.25"] and sentence(tally).is_empty()
    shed.write_up(day, 1, [0, 0, 0])
    expect column(list) == ["$0.00", "$517.25"] and sentence(tally).is_empty()
  })
}

test "the figure follows a late stand, a run that's rubbed out and a change of sheep" {
  play(() => {
    shed = monday()
    tab = shed.jo.open_tab("/days")
    shed.jo.send(Server.days.add_stand(shed.day, hire("Kim", 2.20)))
    expect column(tab) == ["$517.25"]
    shed.write_up(shed.day, 3, [10, 10, 10, 20])
    expect column(tab) == ["$623.75"]
    shed.rub_out(shed.day, 3)
    expect column(tab) == ["$517.25"]
    edit_day(shed.jo, shed.day, at_glenmore(flock: :lambs))
    expect column(tab) == ["$468.85"]
  })
}

test "the list of days sorts by the amount earned, and not by how it's written" {
  play(() => {
    shed = monday()
    _ = shed.jo.send(Server.days.start(shed.shearer_ids, at_glenmore()))
    big = shed.jo.send(Server.days.start(shed.shearer_ids, at_glenmore()))
    shed.write_up(big, 1, [168, 194, 122])
    tab = shed.jo.open_tab("/days")
    tab.click("Earned")
    expect column(tab) == ["$0.00", "$517.25", "$1,034.50"]
    tab.click("Earned")
    expect column(tab) == ["$1,034.50", "$517.25", "$0.00"]
  })
}

fn to_pay(jo: TestClient, week_of: time.Date) -> Dollars {
  jo.send(Server.pay.wages(week_of)).rows.sum(row => row.pay)
}

test "the sample's days add up to their weeks' wages, until a real day leaves them a dash" {
  play(() => {
    (ids, jo) = (load_sample(), contractor())
    sample = jo.send(Server.days.list())
    expect sample.any(day => day.is_signed_off) and sample.any(day => not day.is_signed_off)
    expect Set.of(sample.map(day => day.date.monday())).size == 2
    for day in sample {
      week = sample.filter(it => it.date.monday() == day.date.monday())
      expect week.sum(it => it.earned else panic("each has a figure"))
        == to_pay(jo, day.date)
        > 0.00
    }

    tab = jo.open_tab("/")
    expect sentence(tab).size == 1
    _ = jo.send(Server.days.start(ids, at_glenmore()))
    for day in sample {
      tab.visit("/days/{day.id}")
      expect tab.has_text(css("h1"), day.farm.raw) and sentence(tab).is_empty()
    }

    tab.visit("/days")
    dashes: List<Text> = List.filled(sample.size, "—")
    tab.click("Earned")
    expect column(tab) == dashes + ["$0.00"]
    tab.click("Earned")
    expect column(tab) == ["$0.00"] + dashes
  })
}

test "a shearer isn't sent the figure, unless they're made a contractor" {
  play(() => {
    shed = monday()
    expect shed.mere.send(Server.days.list()).map(day => day.earned) == [none]
    expect tally_of(shed.mere, shed.day).pay is none
    tab = shed.mere.open_tab("/")
    expect tab.texts(css("h1")) == ["242 ewes shorn at Glenmore"] and sentence(tab).is_empty()
    tab.visit("/days")
    expect tab.texts(css("th")) == ["Day", "Farm", "Sort", "Shorn", "Standing"]

    shed.jo.send(Server.people.set_role(id_of(shed.jo, "mere"), :contractor))
    tab.reload()
    expect column(tab) == ["$517.25"]
  })
}
