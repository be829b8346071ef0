import test_tabs { css }
import server/scenarios { becomes_true }
import ./days
import ./helpers/accounts { joined }
import ./helpers/fixture { meres_stand, monday, toms_stand }
import ./helpers/requests { answer, at_glenmore, hire, tally_of }
import ./helpers/screens { in_cell }
import ./main { play }

with scenarios

test "usual pace goes by a shearer's own earlier runs on the same sort of sheep" {
  play(() => {
    shed = monday()
    (mere, tom) = (shed.shearer_ids[0], shed.shearer_ids[1])
    friday = shed.jo.send(Server.days.start([tom, mere], at_glenmore("2027-02-26")))
    shed.write_up(friday, 1, [47, 0])
    shed.write_up(friday, 2, [49, 42])
    shed.write_up(friday, 3, [9, 0])
    lambs = shed.jo.send(Server.days.start([mere, tom], at_glenmore("2027-02-27", :lambs)))
    shed.write_up(lambs, 1, [70, 80])

    expect tally_of(shed.ana, shed.day).shearers.map(it => it.usual) == [some(42), some(47), none]
    expect tally_of(shed.ana, friday).shearers.all(it => it.usual is none)
  })
}

test "usual pace forgets all but the last 20 runs" {
  play(() => {
    shed = monday()
    for date in 10..=21 {
      day = shed.jo.send(Server.days.start([shed.shearer_ids[0]], at_glenmore("2027-02-{date}")))
      for run in 1..=4 { shed.write_up(day, run, [date]) }
    }

    expect tally_of(shed.ana, shed.day).shearers[0].usual == 19
  })
}

test "the latest day goes by its date, and a newcomer can't see it" {
  play(() => {
    shed = monday()
    friday = shed.jo.send(Server.days.start(shed.shearer_ids, at_glenmore("2027-02-26")))
    latest = shed.tom.send(Server.tally.of_day(none)) else never
    expect latest.id == shed.day and latest.earlier_id == friday and latest.later_id is none
    expect joined("mal").send(Server.tally.of_day(none)) fails e and e.kind is :forbidden
  })
}

// ## Through the page

test "the graphic has a mark for each sheep, and totals that match the farmer's" with test_tabs {
  play(() => {
    tab = monday().ana.open_tab("/")
    expect tab.texts(css("h1")) == ["242 ewes shorn at Glenmore"]
    expect tab.is_visible("After 2 runs, Tom has the top tally, 97.")
    expect tab.texts(css(".stand .who b")) == ["Mere", "Tom", "Ana (you)"]
    expect tab.texts(css(".count b")) == ["40", "44", "52", "45", "31", "30"]
    expect tab.texts(css(".stand .total")) == ["84", "97", "61"]
    expect tab.texts(css(".farmer [role=cell]"))
      == ["123", "119", "Not counted", "Not counted", "242"]
    expect tab.count(in_cell(toms_stand, 1, ".counted")) == 52
    expect tab.count(css(".board .counted")) == 242 and tab.count(css(".board .disputed")) == 0
  })
}

test "disputed sheep are marked, with a note of who must answer next" with test_tabs {
  play(() => {
    shed = monday()
    (id, refused) = (shed.ask(shed.mere, toms_stand, 4), shed.ask(shed.ana, toms_stand, 9))
    answer(shed.tom, refused, :refuse)
    tab = shed.ana.open_tab("/")
    expect tab.texts(css("h1")) == ["242 ewes shorn at Glenmore, 4 in dispute"]
    expect tab.count(in_cell(toms_stand, 1, ".counted")) == 48
    expect tab.count(in_cell(toms_stand, 1, ".disputed")) == 4
    expect tab.count(in_cell(meres_stand, 1, ".sought")) == 4
    expect tab.count(css(".board .disputed, .board .sought")) == 8
    expect tab.texts(css(".notes a")) == ["Asks Tom for 4.", "Mere claims 4. Tom to answer."]
    expect shed.tom.open_tab("/").is_visible("Yours to answer.")

    answer(shed.tom, id, :agree)
    expect becomes_true(15s, () => tab.is_visible("Agreed. Contractor to decide."))
    answer(shed.jo, id, :approve)
    expect becomes_true(15s, () => tab.count(css(".notes")) == 0)
    expect tab.texts(in_cell(toms_stand, 1, ".count > :not(button)")) == ["48", "written as 52"]
    expect tab.texts(css(".stand .total")) == ["88", "93", "61"]
    expect tab.count(css(".board .counted")) == 242
  })
}

test "the usual pace covers as many places as the shearer usually fills" with test_tabs {
  play(() => {
    shed = monday()
    friday = shed.jo.send(Server.days.start(shed.shearer_ids[..2], at_glenmore("2027-02-26")))
    shed.write_up(friday, 1, [47, 47])
    tab = shed.ana.open_tab("/")
    expect tab.texts(css(".who small")) == ["usually 47", "usually 47", "no usual pace yet"]

    // That's nine full columns of five, and two places of the tenth.
    expect tab.attribute(in_cell(toms_stand, 2, ".pace"), "d") == "M0 0H160V26H144V65H0Z"
    expect tab.count(css(".board .pace")) == 4

    _ = shed.ask(shed.ana, toms_stand, 35)
    expect becomes_true(15s, () => tab.count(css("article")) == 1)
    expect tab.texts(css("article .comparison small")) == ["no usual pace yet", "usually 47"]
    expect tab.attribute(css("article .pace"), "d") == "M0 0H160V26H144V65H0Z"

    // Ana's 31 and the 35 that she asks for need 14 columns, in everyone's row.
    expect tab.attribute(in_cell(meres_stand, 2, "svg"), "viewBox") == "0 0 224 65"

    tab.click("Day before")
    expect tab.is_visible("After 1 run, Mere and Tom share the top tally, 47.")
  })
}

test "the line under the headline counts this day's claims that are yours" with test_tabs {
  play(() => {
    shed = monday()
    friday = shed.jo.send(Server.days.start(shed.shearer_ids, at_glenmore("2027-02-26")))
    (agreed, _) = (shed.ask(shed.mere, toms_stand, 1), shed.ask(shed.mere, toms_stand, 2))
    _ = shed.ask(shed.ana, toms_stand, 3)
    answer(shed.tom, agreed, :agree)
    (tom, jo, line) = (shed.tom.open_tab("/"), shed.jo.open_tab("/"), css(".your-turn a"))
    expect tom.texts(line) == ["2 claims are yours to answer"]
      and tom.attribute(line, "href") == "#claim-1-1"
    expect jo.texts(line) == ["1 claim is yours to answer"]
      and jo.attribute(line, "href") == "#claim-1-0"
    expect shed.mere.open_tab("/").count(line) == 0
    expect shed.tom.open_tab("/days/{friday}").count(line) == 0
  })
}

test "totals and the farmer's counts have a thousands comma" with test_tabs {
  play(() => {
    shed = monday()
    day = shed.jo.send(Server.days.start(shed.shearer_ids + [hire("Kim")], at_glenmore()))
    for run in 1..=4 { shed.write_up(day, run, [300, 300, 300, 300]) }
    tab = shed.jo.open_tab("/days/{day}")
    expect tab.texts(css(".stand .total")) == ["1,200", "1,200", "1,200", "1,200"]
    expect tab.texts(css(".farmer [role=cell]")) == ["1,200", "1,200", "1,200", "1,200", "4,800"]
    expect tab.has_text(css(".summary"), "share the top tally, 1,200.")
    tab.click("Sign off")
    expect tab.is_visible("Sign off 4,800 ewes at Glenmore on Mon, Mar 1, 2027?")
    expect shed.tom.open_tab("/pay").is_visible("1,200 ewes")
  })
}
