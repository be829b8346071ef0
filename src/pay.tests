import test_tabs { css }
import server/scenarios { wait }
import ./days
import ./helpers/accounts { joined }
import ./helpers/fixture { meres_stand, monday, toms_stand }
import ./helpers/requests { answer, answer_recount, at_glenmore, earned, propose }
import ./helpers/screens { at_stake, table_rows }
import ./main { play }

with scenarios

test "pay follows the sheep at each shearer's own rate, once a claim is approved" {
  play(() => {
    shed = monday()
    id = shed.ask(shed.mere, toms_stand, 4)
    answer(shed.tom, id, :agree)
    expect earned(shed.mere) == 168.00 and earned(shed.tom) == 242.50
    answer(shed.jo, id, :approve)
    expect earned(shed.mere) == 176.00 and earned(shed.tom) == 232.50 and earned(shed.ana) == 106.75
  })
}

test "a week's lines are in order of date, with one for each flock on a date" {
  play(() => {
    shed = monday()
    wait(72h)
    for (date, flock) in [
      ("2027-03-03", Flock.lambs),
      ("2027-03-02", :hoggets),
      ("2027-03-03", :ewes),
    ] {
      day = shed.jo.send(Server.days.start(shed.shearer_ids.reversed(), at_glenmore(date, flock)))
      shed.write_up(day, 4, [1, 2, 10])
    }

    paid = shed.mere.send(Server.pay.sheet(none, none)).lines.map(it => "{it.date.day}: {it.pay}")
    expect paid == ["1: 168.00", "2: 19.00", "3: 18.00", "3: 20.00"]
  })
}

test "a shearer can't get a workmate's pay, even for a week with nothing in it" {
  play(() => {
    shed = monday()
    toms = Server.pay.sheet(shed.shearer_ids[toms_stand], each(none, time.Date.of(2020, 1, 1)))
    expect shed.mere.send(toms) fails e and e.message == "You can only see your own pay."
    expect joined("mal").send(toms) fails e and e.kind is :forbidden
    expect shed.mere.send(Server.pay.wages(none)) fails e and e.kind is :forbidden
    expect shed.jo.send(toms).name.raw == "Tom" and shed.tom.send(toms).name.raw == "Tom"
  })
}

test "a shearer sees their week, and what the open claims could do to it" with test_tabs {
  play(() => {
    shed = monday()
    _ = (shed.ask(shed.mere, toms_stand, 4), shed.ask(shed.tom, meres_stand, 1))
    wait(168h)
    for (date, flock) in [
      ("2027-02-28", Flock.hoggets),
      ("2027-03-07", :lambs),
      ("2027-03-08", :ewes),
    ] {
      day = shed.jo.send(
        Server.days.start([shed.shearer_ids[toms_stand]], at_glenmore(date, flock))
      )
      shed.write_up(day, 1, [10])
    }

    tab = shed.tom.open_tab("/pay")
    expect tab.texts(css(".stats dd")) == ["$25.00", "10"]
    tab.click("Earlier")
    expect tab.texts(css(".stats dd")) == ["$265.50", "107", "$2.50", "$10.00"]
    expect table_rows(tab) == [
      "Mon, Mar 1, 2027 | Glenmore | 97 ewes | $2.50 | $242.50 | 5 in dispute",
      "Sun, Mar 7, 2027 | Glenmore | 10 lambs | $2.30 | $23.00 | May still change",
    ]
    tab.click("Earlier")
    expect tab.texts(css(".stats dd")) == ["$24.00", "10"] and not tab.is_visible("Earlier")
  })
}

test "the pay sheet treats an open recount as it does an open claim" with test_tabs {
  play(() => {
    shed = monday()
    _ = (shed.propose(1, [40, 25, 31]), shed.propose(2, [44, 47, 30]))
    tab = shed.tom.open_tab("/pay")
    expect tab.texts(css(".stats dd")) == ["$242.50", "97", "$5.00", "$67.50"]
    expect table_rows(tab)
      == ["Mon, Mar 1, 2027 | Glenmore | 97 ewes | $2.50 | $242.50 | 29 in dispute"]
  })
}

test "each of a pay sheet's labels names what's behind its own amount" with test_tabs {
  play(() => {
    shed = monday()
    (cut, _) = (shed.propose(1, [43, 25, 31]), shed.ask(shed.tom, meres_stand, 1))
    expect at_stake(shed.tom) == ["Open claims could add $2.50", "Open recounts could take $67.50"]
    expect at_stake(shed.mere) == ["Open recounts could add $6.00", "Open claims could take $2.00"]
    expect at_stake(shed.ana).is_empty()

    _ = shed.ask(shed.mere, toms_stand, 4, run: 2)
    expect at_stake(shed.tom)[1] == "Open claims and recounts could take $77.50"
    expect at_stake(shed.mere)[0] == "Open claims and recounts could add $14.00"

    answer_recount(shed.tom, cut, :refuse(toms_stand))
    expect at_stake(shed.tom) == ["Open claims could add $2.50", "Open claims could take $10.00"]
  })
}

test "a pay sheet's label covers every day of the week" with test_tabs {
  play(() => {
    shed = monday()
    lambs = shed.jo.send(Server.days.start(shed.shearer_ids, at_glenmore(flock: :lambs)))
    shed.write_up(lambs, 1, [60, 70, 50])
    _ = (shed.ask(shed.mere, toms_stand, 4), propose(shed.jo, lambs, 1, [60, 60, 50]))
    expect at_stake(shed.tom) == ["Open claims and recounts could take $33.00"]
  })
}

test "the contractor sees the whole gang's wages, and each shearer's days" with test_tabs {
  play(() => {
    tab = monday().jo.open_tab("/wages")
    expect tab.texts(css(".stats dd")) == ["$517.25", "242"]
    expect table_rows(tab) == [
      "Mere | 1 | 84 | $168.00 | May still change",
      "Tom | 1 | 97 | $242.50 | May still change",
      "Ana | 1 | 61 | $106.75 | May still change",
    ]
    tab.click("Ana")
    expect tab.is_visible("Ana's pay") and tab.texts(css(".stats dd")) == ["$106.75", "61"]
  })
}
